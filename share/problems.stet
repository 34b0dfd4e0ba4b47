// Finds the groups who would get no passage on a topic, or more than one.
import ./company { Category, Company }
import ./coverage
import ./handbook { Audience, Topic }

part problems_proof

// Whole years of service, from `from` up to but not including `under`.
pub data Service { from: Int, under: Int? }

pub fn Service.includes(self, years: Int) -> Bool {
  @from <= years and (@under is not some(end) or years < end)
}

// A part of a career in which someone gets the same passages. They go by their place in the topic.
pub data Stretch { service: Service, passages: List<Int> }

pub type Verdict = gap | covered | contradiction

pub fn Stretch.verdict(self) -> Verdict {
  match @passages.size {
    0 => :gap
    1 => :covered
    else => :contradiction
  }
}

// The stretch has at least one year, and in each of them these people get just its passages.
spec fn is_true_of(stretch: Stretch, topic: Topic, location: Str, contract: Str) -> Bool {
  stretch.service.from >= 0
    and stretch.service.includes(stretch.service.from)
    and every years: Int {
      if stretch.service.includes(years) {
        topic.gives(stretch.passages, location, contract, years)
      }
    }
}

// Divides the career of someone with this location and contract wherever their passages change.
pub fn career(topic: Topic, location: Str, contract: Str) -> List<Stretch> {
  career_in_bands(topic, coverage.band_starts(topic), location, contract)
}

fn career_in_bands(topic: Topic, starts: [Int], location: Str, contract: Str) -> List<Stretch> {
  proved require coverage.are_band_starts(starts, topic)
  claim every stretch in result { is_true_of(stretch, topic, location, contract) }
  claim every years: Int {
    years < 0 or any stretch in result { stretch.service.includes(years) }
  }

  prove starts.has(0)  // So the loop runs at least once.
  var stretches = List<Stretch>()
  for at, years in starts {
    invariant stretches.is_empty() == (at == 0)
    invariant every i in 0..stretches.size - 1 {
      is_true_of(stretches[i], topic, location, contract)
    }

    invariant every later: Int {
      at == 0 or later < 0 or any stretch in stretches { stretch.service.includes(later) }
    }

    // The last stretch has no end yet, and is right as far as the next band.
    invariant if stretches.last() is some(open) {
      open.service.under is none and 0 <= open.service.from <= starts[at - 1] and every later: Int {
        if open.service.from <= later and (at == starts.size or later < starts[at]) {
          topic.gives(open.passages, location, contract, later)
        }
      }
    }

    passages = topic.places_for(location, contract, years)
    prove every later: Int {
      if years <= later and (at + 1 == starts.size or later < starts[at + 1]) {
        topic.gives(passages, location, contract, later)
      }
    } by {
      holds_through_band(topic, passages, location, contract, years, later)
    }

    if edit stretches.last() is some(previous) {
      if previous.passages == passages { continue }
      previous.service.under = years
    }

    stretches.push(Stretch { service: Service { from: years, under: none }, passages })
  }

  stretches
}

// Everyone in any of these locations, on any of these contracts, goes through this stretch.
pub data Problem { locations: List<Category>, contracts: List<Category>, stretch: Stretch }

pub fn Problem.example(self) -> Audience {
  Audience { location: @locations[0].id, contract: @contracts[0].id, years: @stretch.service.from }
}

spec fn Problem.includes(self, location: Category, contract: Category, years: Int) -> Bool {
  @locations.has(location) and @contracts.has(contract) and @stretch.service.includes(years)
}

// The group has someone in it, and all who are in it get its passages, which aren't exactly one.
spec fn is_real(problem: Problem, topic: Topic, company: Company) -> Bool {
  problem.stretch.passages.size != 1
    and problem.locations.size > 0
    and problem.contracts.size > 0
    and every location in problem.locations {
      every contract in problem.contracts {
        company.locations.has(location)
          and company.contracts.has(contract)
          and is_true_of(problem.stretch, topic, location.id, contract.id)
      }
    }
}

spec fn has_true_example(problem: Problem, topic: Topic) -> Bool {
  Audience { location, contract, years } = problem.example()
  (any it in problem.locations { it.id == location })
    and (any it in problem.contracts { it.id == contract })
    and problem.stretch.service.includes(years)
    and topic.gives(problem.stretch.passages, location, contract, years)
}

// For each faulty stretch and the contracts that have it, the locations where that is so.
type Groups = Map<(Stretch, List<Category>), List<Category>>

// Locations with the same problem on the same contracts share a group. That nobody is in two groups
// is only tested.
pub fn find(topic: Topic, company: Company) -> List<Problem> {
  // Everyone who would get no passage, or several, is reported, however long they've served.
  claim every location in company.locations {
    every contract in company.contracts {
      every years: Int {
        years < 0
          or topic.count_for(location.id, contract.id, years) == 1
          or any problem in result { problem.includes(location, contract, years) }
      }
    }
  }

  // Nobody else is.
  claim every problem in result { is_real(problem, topic, company) }

  // Each example is someone in the group, who has its problem.
  claim every problem in result { has_true_example(problem, topic) }

  starts = coverage.band_starts(topic)
  var locations_with = Groups()
  for at, location in company.locations {
    invariant every done in company.locations[..at] {
      has_problems_of(locations_with, topic, done, company.contracts)
    }

    invariant has_only_real(locations_with, topic, company)

    faults = faults_in(topic, starts, location.id, company.contracts)
    for stretch, contracts in faults {
      invariant has_only_real(locations_with, topic, company)
      invariant every done in company.locations[..at] {
        has_problems_of(locations_with, topic, done, company.contracts)
      }

      invariant every done, group in faults {
        _rest.has(done)
          or (locations_with.get((done, group)) is some(locations) and locations.has(location))
      }

      locations_with.get_or_insert((copy stretch, copy contracts), []).push(location)
    }
  }

  locations_with.map(((stretch, contracts), locations) => Problem { locations, contracts, stretch })
}

// Each faulty stretch in one location, with the contracts that have it.
fn faults_in(
  topic: Topic,
  starts: [Int],
  location: Str,
  contracts: [Category],
) -> Map<Stretch, List<Category>> {
  proved require coverage.are_band_starts(starts, topic)
  claim every stretch, group in result {
    stretch.passages.size != 1 and group.size > 0 and every contract in group {
      contracts.has(contract) and is_true_of(stretch, topic, location, contract.id)
    }
  }

  claim every contract in contracts { has_faults_of(result, topic, location, contract) }

  var faults = Map<Stretch, List<Category>>()
  for at, contract in contracts {
    invariant every done in contracts[..at] { has_faults_of(faults, topic, location, done) }

    stretches = career_in_bands(topic, starts, location, contract.id)
    for place, stretch in stretches {
      invariant every done in contracts[..at] { has_faults_of(faults, topic, location, done) }
      invariant every done in stretches[..place] {
        done.passages.size == 1 or (faults.get(done) is some(group) and group.has(contract))
      }

      if stretch.verdict() is not :covered { faults.get_or_insert(stretch, []).push(contract) }
    }
  }

  faults
}
