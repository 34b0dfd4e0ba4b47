// Shows that a stamp stands for the same flags when it comes back as when it was sent, whatever has
// been published or edited in between.
part of stamps

pub proof fn later_editions_change_no_flags(
  earlier: State,
  later: State,
  last_read: Version,
  changed: Version,
) {
  require lineage.have_same_editions(earlier, later, max(last_read.edition, changed.edition))
  claim if flags.unread(earlier, last_read, changed) returns then
      and flags.unread(later, last_read, changed) returns now {
    then == now
  }

  lineage.lineages_stay(earlier, later, last_read.edition, changed.edition)
}
