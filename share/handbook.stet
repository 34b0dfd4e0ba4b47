// What a handbook is made of, and who each passage is for.
import json { Json }
import ./company { Company, Kind }

// The most service that a condition can name. People may serve for longer.
pub const max_years = 60

pub type Years = Int where 0 <= it <= max_years, "Enter a whole number of years, from 0 to 60."

pub type Title = Text
  where not it.is_blank() and it.char_count() <= 80, "Enter a title of up to 80 characters."

pub type WrittenText = Text where not it.is_blank(), "Write the passage's text."
pub type PassageText = WrittenText where it.char_count() <= 10_000, "Write up to 10,000 characters."

// All that decides which passages someone gets. `location` and `contract` are ids, and `years` is
// their whole years of service.
pub data Audience { location: Text, contract: Text, years: Int }

pub type Mode = any | only | except

// The locations, or the contract types, that a passage is for.
pub data Scope { mode: Mode = :any, ids: List<Text> = [] }

pub data Conditions {
  locations: Scope = Scope {},
  contracts: Scope = Scope {},
  min_years: Years = 0,
  under_years: Years? = none,
}

pub data Passage { key id: Text, conditions: Conditions, text: PassageText }

// Its passages are alternatives, of which each person should get one.
pub data Topic { key id: Text, title: Title, passages: List<Passage> = [] }

pub data Handbook { company: Company, topics: List<Topic> }

pub Mode is Json
pub Scope is Json
pub Conditions is Json
pub Passage is Json
pub Topic is Json

pub fn Scope.includes(self, id: Str) -> Bool {
  match @mode {
    :any => true
    :only => @ids.has(id)
    :except => not @ids.has(id)
  }
}

pub fn Conditions.includes(self, location: Str, contract: Str, years: Int) -> Bool {
  // The proofs about coverage and reading all call this, so only this claim would notice a slip.
  claim result
    == (is_in_scope(location, @locations)
      and is_in_scope(contract, @contracts)
      and years >= @min_years
      and not (@under_years is some(limit) and years >= limit))

  has_service = @min_years <= years and (@under_years is not some(end) or years < end)
  has_service and @locations.includes(location) and @contracts.includes(contract)
}

spec fn is_in_scope(id: Str, scope: Scope) -> Bool {
  scope.mode is :any or (any named in scope.ids { named == id }) == (scope.mode is :only)
}

// How many of the topic's passages are for these people.
pub fn Topic.count_for(self, location: Str, contract: Str, years: Int) -> Int {
  @passages.count(passage => passage.conditions.includes(location, contract, years))
}

// Where those passages are in the topic.
pub fn Topic.places_for(self, location: Str, contract: Str, years: Int) -> List<Int> {
  claim @gives(result, location, contract, years)

  var places = List<Int>()
  for place, passage in @passages {
    if passage.conditions.includes(location, contract, years) { places.push(place) }
  }

  places
}

// Whether these people get the passages at `places`, and no others.
pub spec fn Topic.gives(self, places: [Int], location: Str, contract: Str, years: Int) -> Bool {
  places.size == @passages.count(it => it.conditions.includes(location, contract, years))
    and (every place in places { 0 <= place < @passages.size })
    and every place, passage in @passages {
      places.has(place) == passage.conditions.includes(location, contract, years)
    }
}

// The ids of the locations or the contract types that its passages name.
pub fn Topic.named(self, kind: Kind) -> List<Text> {
  @passages.flat_map(passage => match kind {
    :location => copy passage.conditions.locations.ids
    :contract => copy passage.conditions.contracts.ids
  })
}

pub fn Handbook.lacks_basics(self) -> Bool { @topics.is_empty() or @company.has_nobody() }

// Whether nobody has begun on it.
pub fn Handbook.is_blank(self) -> Bool { @topics.is_empty() and @company == Company {} }

pub fn Handbook.topic(self, id: Str) -> read Topic? {
  from self

  @topics.first_where(it => it.id == id)
}

// Puts this topic in place of the one that has its id.
pub fn Handbook.with_topic(self, topic: Topic) -> Handbook {
  Handbook {
    company: @company,
    topics: @topics.map(it => if it.id == topic.id { copy topic } else { copy it }),
  }
}
