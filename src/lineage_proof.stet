// Shows that how a topic is followed up to one edition doesn't depend on any later one.
part of lineage

pub spec fn have_same_editions(earlier: State, later: State, last: Int) -> Bool {
  every number: Int {
    number > last or identical(earlier.editions.row(number), later.editions.row(number))
  }
}

spec fn lineages_at(db: State, first: Int, last: Int) -> List<Lineage>? {
  decreases max(0, last - first)
  claim if result is some(found) { found.size <= Size.max_items() }

  if last <= first { return start_at(db, first) }
  followed_into(db, last, try lineages_at(db, first, last - 1))
}

// To a proof, this is none if it doesn't return, as when memory runs out.
fn followed_into(db: State, edition: Int, take followed: List<Lineage>) -> List<Lineage>? {
  follow_into(db, edition, edit followed)
  followed
}

pub proof fn lineages_stay(earlier: State, later: State, first: Int, last: Int) {
  require have_same_editions(earlier, later, max(first, last))
  decreases max(0, last - first)
  claim if lineages_at(earlier, first, last) is some(then)
      and lineages_at(later, first, last) is some(now) {
    identical(then, now)
  }

  if last > first { lineages_stay(earlier, later, first, last - 1) }
}
