// Puts conditions, groups and examples into words.
import ./company
import ./company { Category, Company }
import ./handbook { Audience, Conditions, Scope }
import ./problems { Problem, Service }

// Writers know a passage by its place in its topic: A to Z, then AA, AB and so on.
pub fn letter(place: Int) -> Text {
  var letters = "", left = place
  while left >= 0 {
    letters = "{Char(u8(65 + left % 26))}{letters}"
    left = left / 26 - 1
  }

  letters
}

// Gives "A", "A and B" or "A, B and C".
pub fn listed(words: [Text], joiner: Str = "and") -> Text {
  if words.size <= 1 { return words.join("") }
  "{words[..words.size - 1].join(", ")} {joiner} {words[words.size - 1]}"
}

pub fn years(count: Int) -> Text { count.with_noun("year", "years") }

// How long one person has served.
pub fn tenure(count: Int) -> Text {
  if count == 0 { "First year" } else { "{years(count)} of service" }
}

pub fn service(span: Service) -> Text {
  match (span.from, span.under) {
    (0, none) => "Any service"
    (from, none) => "{years(from)} or more"
    (0, some(under)) => "Under {years(under)}"
    (from, some(under)) => "{from} to under {years(under)}"
  }
}

// Who a passage is for, as its location, its contract and its service.
pub fn conditions(given: Conditions, lists: Company) -> List<Text> {
  [
    scope(given.locations, lists.locations, "Everywhere"),
    scope(given.contracts, lists.contracts, "Any contract"),
    service(Service { from: given.min_years, under: given.under_years.map(it => Int(it)) }),
  ]
}

fn scope(given: Scope, categories: [Category], all: Str) -> Text {
  names = given.ids.map(id => company.name_in(categories, id))
  match given.mode {
    :any => all
    :only => listed(names, joiner: "or")
    :except => "{all} except {listed(names)}"
  }
}

// Who has a problem, in the same three parts.
pub fn group(problem: Problem, lists: Company) -> List<Text> {
  [
    some_of(problem.locations, lists.locations, "Everywhere"),
    some_of(problem.contracts, lists.contracts, "Any contract"),
    service(problem.stretch.service),
  ]
}

fn some_of(chosen: [Category], categories: [Category], all: Str) -> Text {
  if chosen.size > 1 and chosen.size == categories.size { return all }
  listed(chosen.map(it => Text(it.name)), joiner: "or")
}

// A sentence about one person who would have the problem.
pub fn example(problem: Problem, lists: Company) -> Text {
  outcome: Text = match problem.stretch.passages.map(place => letter(place)) {
    [] => "no passage"
    [first, second] => "both {first} and {second}"
    letters => "all of {listed(letters)}"
  }

  "For example, {someone(problem.example(), lists)} would get {outcome}."
}

fn someone(audience: Audience, lists: Company) -> Text {
  location = company.name_in(lists.locations, audience.location)
  contract = company.name_in(lists.contracts, audience.contract)
  served: Text = if audience.years == 0 {
    "in their first year"
  } else {
    "with {tenure(audience.years)}"
  }

  "someone in {location} ({contract}) {served}"
}
