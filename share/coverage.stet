// Decides whether a handbook gives everyone exactly one passage on each topic. Service has no upper
// limit, so this tries one year from each band, and it's proved that this answers for every year.
import ./company { Company }
import ./handbook { Handbook, Topic, max_years }

// A band is a stretch of service in which none of a topic's passages begins or ends.
pub fn starts_band(topic: Topic, years: Int) -> Bool {
  years == 0
    or topic.passages.any(
      it => it.conditions.min_years == years or it.conditions.under_years == years
    )
}

// The first year of each band, in order.
pub fn band_starts(topic: Topic) -> List<Int> {
  claim are_band_starts(result, topic)

  var starts = List<Int>()
  for years in 0..=max_years {
    if starts_band(topic, years) { starts.push(years) }
  }

  starts
}

pub spec fn are_band_starts(starts: [Int], topic: Topic) -> Bool {
  (every years: Int { starts.has(years) == starts_band(topic, years) })
    and every later in 0..starts.size {
      every earlier in 0..later { starts[earlier] < starts[later] }
    }
}

// The brief's rule, for one topic.
pub spec fn gives_everyone_one(topic: Topic, company: Company) -> Bool {
  every location in company.locations {
    every contract in company.contracts {
      every years: Int {
        years < 0
          or topic.passages.count(it => it.conditions.includes(location.id, contract.id, years))
            == 1
      }
    }
  }
}

pub fn is_covered(topic: Topic, company: Company) -> Bool {
  claim result == gives_everyone_one(topic, company)

  starts = band_starts(topic)
  company.locations.all(location => {
    company.contracts.all(contract => covers_career(topic, location.id, contract.id, starts))
  })
}

fn covers_career(topic: Topic, location: Str, contract: Str, starts: [Int]) -> Bool {
  proved require every years: Int { starts.has(years) == starts_band(topic, years) }
  claim result == every years: Int { years < 0 or topic.count_for(location, contract, years) == 1 }

  if starts.any(years => topic.count_for(location, contract, years) != 1) { return false }
  prove every years: Int { years < 0 or topic.count_for(location, contract, years) == 1 } by {
    if years >= 0 { band_start_decides(topic, location, contract, years) }
  }

  true
}

// A year that doesn't start a band gets the same passages as the year before it.
proof fn band_start_decides(topic: Topic, location: Str, contract: Str, years: Int) {
  require years >= 0
  require every start: Int {
    not starts_band(topic, start) or topic.count_for(location, contract, start) == 1
  }

  decreases years
  claim topic.count_for(location, contract, years) == 1

  if not starts_band(topic, years) { band_start_decides(topic, location, contract, years - 1) }
}

// A handbook that's for nobody, or says nothing, would pass the brief's rule, so it's refused too.
pub fn is_publishable(draft: Handbook) -> Bool {
  claim result
    == (draft.topics.size > 0
      and draft.company.locations.size > 0
      and draft.company.contracts.size > 0
      and every topic in draft.topics { gives_everyone_one(topic, draft.company) })

  not draft.lacks_basics() and draft.topics.all(topic => is_covered(topic, draft.company))
}
