// Small handbooks, for the tests of other files too. Each category's id is its name.
import ./company { Category }

pub fn small_company() -> Company {
  Company {
    locations: ["Berlin", "Leeds", "Oslo"].map(name => Category { id: name, name }),
    contracts: ["Full-time", "Part-time"].map(name => Category { id: name, name }),
  }
}

pub fn only(ids: [Text]) -> Scope { Scope { mode: :only, ids } }
pub fn all_but(ids: [Text]) -> Scope { Scope { mode: :except, ids } }

// Its passages say "0", "1" and so on.
pub fn topic_with(all_conditions: [Conditions]) -> Topic {
  var topic = Topic { id: "leave", title: "Leave" }
  for i, conditions in all_conditions {
    topic.passages.push(Passage { id: "{i}", conditions, text: "{i}" })
  }

  topic
}

test "service counts from the first year that's named, and stops short of the second" {
  conditions = Conditions { min_years: 2, under_years: 5 }
  expect [1, 2, 4, 5].map(years => conditions.includes("Oslo", "Full-time", years))
    == [false, true, true, false]
}

test "a scope can name who is in it, or who isn't" {
  expect only(["Oslo"]).includes("Oslo") and not only(["Oslo"]).includes("Leeds")
  expect all_but(["Oslo"]).includes("Leeds") and not all_but(["Oslo"]).includes("Oslo")
}
