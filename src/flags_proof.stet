// Shows that a stamp stands for the same flags when it comes back as when it was sent, whatever has
// been published or edited in between.
part of flags

pub proof fn later_editions_change_no_flags(
  earlier: State,
  later: State,
  seen: Bookmark,
  changed: Bookmark,
) {
  require have_same_editions(earlier, later, max(seen.edition, changed.edition))
  claim if unread(earlier, seen, changed) returns then
      and unread(later, seen, changed) returns now {
    then == now
  }

  if version_at(earlier, seen) returns sections {
    traces_stay(earlier, later, sections, seen.edition, changed.edition)
  }
}

spec fn have_same_editions(earlier: State, later: State, last: Int) -> Bool {
  every number: Int {
    number > last or identical(earlier.editions.row(number), later.editions.row(number))
  }
}

spec fn traces_at(db: State, sections: [Section], first: Int, last: Int) -> List<Trace> {
  decreases max(0, last - first)

  if last <= first { return traces.start(sections) }
  var followed = traces_at(db, sections, first, last - 1)
  follow_into(db, last, edit followed)
  followed
}

proof fn traces_stay(earlier: State, later: State, sections: [Section], first: Int, last: Int) {
  require have_same_editions(earlier, later, last)
  decreases max(0, last - first)
  claim identical(
    traces_at(earlier, sections, first, last),
    traces_at(later, sections, first, last),
  )

  if last > first { traces_stay(earlier, later, sections, first, last - 1) }
}
