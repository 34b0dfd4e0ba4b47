// Shows that a stamp stands for the same flags when it comes back as when it was sent, whatever has
// been published or edited in between.
part of flags

pub proof fn later_editions_change_no_flags(
  earlier: State,
  later: State,
  seen: Bookmark,
  changed: Bookmark,
) {
  require lineage.have_same_editions(earlier, later, max(seen.edition, changed.edition))
  claim if unread(earlier, seen, changed) returns then
      and unread(later, seen, changed) returns now {
    then == now
  }

  lineage.traces_stay(earlier, later, seen.edition, changed.edition)
}
