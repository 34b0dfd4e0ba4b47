// What the proofs in problems.stet need along the way.
part of problems

// People keep their passages until the next band starts.
proof fn holds_through_band(
  topic: Topic,
  places: [Int],
  location: Str,
  contract: Str,
  start: Int,
  years: Int,
) {
  require start <= years and topic.gives(places, location, contract, start)
  require every between: Int {
    not (start < between <= years and coverage.starts_band(topic, between))
  }

  decreases years - start
  claim topic.gives(places, location, contract, years)

  if start < years {
    holds_through_band(topic, places, location, contract, start, years - 1)
    prove not coverage.starts_band(topic, years)
    prove every passage in topic.passages {
      passage.conditions.includes(location, contract, years)
        == passage.conditions.includes(location, contract, years - 1)
    }
  }
}

// Each faulty year on this contract is in `faults`.
spec fn has_faults_of(
  faults: Map<Stretch, List<Category>>,
  topic: Topic,
  location: Str,
  contract: Category,
) -> Bool {
  every years: Int {
    years < 0
      or topic.count_for(location, contract.id, years) == 1
      or any stretch, group in faults { group.has(contract) and stretch.service.includes(years) }
  }
}

// Each faulty year in this location is in `groups`.
spec fn has_problems_of(
  groups: Groups,
  topic: Topic,
  location: Category,
  contracts: [Category],
) -> Bool {
  every contract in contracts {
    every years: Int {
      years < 0
        or topic.count_for(location.id, contract.id, years) == 1
        or any fault, locations in groups {
          locations.has(location) and fault.1.has(contract) and fault.0.service.includes(years)
        }
    }
  }
}

spec fn has_only_real(groups: Groups, topic: Topic, company: Company) -> Bool {
  every fault, locations in groups {
    is_real(Problem { locations, contracts: fault.1, stretch: fault.0 }, topic, company)
  }
}
