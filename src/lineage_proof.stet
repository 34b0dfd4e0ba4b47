// Shows that how a topic is followed up to one edition doesn't depend on any later one.
part of lineage

pub spec fn have_same_editions(earlier: State, later: State, last: Int) -> Bool {
  every number: Int {
    number > last or identical(earlier.editions.row(number), later.editions.row(number))
  }
}

pub spec fn traces_at(db: State, first: Int, last: Int) -> List<Trace> {
  decreases max(0, last - first)

  if last <= first { return start_at(db, first) }
  var followed = traces_at(db, first, last - 1)
  follow_into(db, last, edit followed)
  followed
}

pub proof fn traces_stay(earlier: State, later: State, first: Int, last: Int) {
  require have_same_editions(earlier, later, max(first, last))
  decreases max(0, last - first)
  claim identical(traces_at(earlier, first, last), traces_at(later, first, last))

  if last > first { traces_stay(earlier, later, first, last - 1) }
}
