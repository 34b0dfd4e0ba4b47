// Deleting a topic rests on these, since its fingerprint is all that the writer's page sends.
import ../share/handbook { Conditions, Passage, Topic }

type Offset = Int where 0 <= it <= 20_000

test "a change anywhere in a long text changes its fingerprint" (before: Offset, after: Offset) {
  (head, tail) = ("x".repeat(before), "x".repeat(after))
  expect of("{head}1{tail}") != of("{head}2{tail}")
}

test "so does one at either end or in the middle of a text that's larger than any request" {
  half = "x".repeat(2_000_000)
  texts: List<Text> = [
    "00{half}0{half}0",
    "01{half}0{half}0",
    "00{half}1{half}0",
    "00{half}0{half}1",
  ]
  expect Set.of(texts.map(it => of(it))).size == texts.size
}

test "so does a change to any part of a topic" (topic: Topic, passage: Passage, other: Passage) {
  changed = [
    Passage { ..passage, id: other.id },
    Passage { ..passage, text: other.text },
    Passage {
      ..passage,
      conditions: Conditions { ..passage.conditions, locations: other.conditions.locations },
    },
    Passage {
      ..passage,
      conditions: Conditions { ..passage.conditions, contracts: other.conditions.contracts },
    },
    Passage {
      ..passage,
      conditions: Conditions { ..passage.conditions, min_years: other.conditions.min_years },
    },
    Passage {
      ..passage,
      conditions: Conditions { ..passage.conditions, under_years: other.conditions.under_years },
    },
  ]
  seen = Topic { ..topic, passages: topic.passages + [passage] }
  later = changed.map(it => Topic { ..topic, passages: topic.passages + [it] })
    + [copy topic, Topic { ..seen, title: "Renamed" }]
  for now in later { expect (of(now) == of(seen)) == (now == seen) }
}
