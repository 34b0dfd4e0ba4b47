// Finds the groups who would get no passage on a topic, or more than one.
import ./company { Category, Company }
import ./coverage
import ./handbook { Audience, Topic }

// Whole years of service, from `from` up to but not including `under`.
pub data Service { from: Int, under: Int? }

pub fn Service.includes(self, years: Int) -> Bool {
  @from <= years and (@under is not some(end) or years < end)
}

// A part of a career in which someone gets the same passages. They go by their place in the topic.
pub data Stretch { service: Service, passages: List<Int> }

pub type Verdict = gap | covered | contradiction

pub fn Stretch.verdict(self) -> Verdict {
  match @passages.size {
    0 => :gap
    1 => :covered
    else => :contradiction
  }
}

// Divides the career of someone with this location and contract wherever their passages change.
// `starts` is the topic's `coverage.band_starts`.
pub fn career(topic: Topic, starts: [Int], location: Str, contract: Str) -> List<Stretch> {
  var stretches = List<Stretch>()
  for years in starts {
    passages = topic.places_for(location, contract, years)
    if edit stretches.last() is some(previous) {
      if previous.passages == passages { continue }
      previous.service.under = years
    }

    stretches.push(Stretch { service: Service { from: years, under: none }, passages })
  }

  stretches
}

// Everyone in any of these locations, on any of these contracts, goes through this stretch.
pub data Problem { locations: List<Category>, contracts: List<Category>, stretch: Stretch }

pub fn Problem.example(self) -> Audience {
  Audience { location: @locations[0].id, contract: @contracts[0].id, years: @stretch.service.from }
}

// Nobody is in two of these. Locations with the same problem on the same contracts share one.
pub fn find(topic: Topic, company: Company) -> List<Problem> {
  starts = coverage.band_starts(topic)
  var locations_with = Map<(Stretch, List<Category>), List<Category>>()
  for location in company.locations {
    for stretch, contracts in faults_in(topic, starts, location.id, company.contracts) {
      locations_with.get_or_insert((stretch, contracts), []).push(location)
    }
  }

  locations_with.map(((stretch, contracts), locations) => Problem { locations, contracts, stretch })
}

// Each faulty stretch in one location, with the contracts that have it.
fn faults_in(
  topic: Topic,
  starts: [Int],
  location: Str,
  contracts: [Category],
) -> Map<Stretch, List<Category>> {
  var faults = Map<Stretch, List<Category>>()
  for contract in contracts {
    for stretch in career(topic, starts, location, contract.id) {
      if stretch.verdict() is not :covered { faults.get_or_insert(stretch, []).push(contract) }
    }
  }

  faults
}
