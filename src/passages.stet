// The passages of the draft's topics. A gap or a contradiction doesn't stop a save, since a draft
// goes through both on its way to being right.
import calls { Edit, Seen }
import server/backend { Tx, User }
import ../share/company { Company, Kind }
import ../share/handbook { Conditions, Passage, PassageText, Scope, Topic }
import ../share/prose
import ./access
import ./state { State }
import ./topics

// What a writer can set.
pub data Content { conditions: Conditions, text: PassageText }

export mutation add(user: User, edit db: State, edit tx: Tx, topic_id: Text, content: Content) {
  var saved = access.draft_topic(db, user, topic_id)
  Content { conditions, text } = checked(content, db.company())
  saved.topic.passages.push(Passage { id: tx.new_id(), conditions, text })
  topics.save_edit(edit db, tx, saved)
}

export mutation update(
  user: User,
  edit db: State,
  edit tx: Tx,
  topic_id: Text,
  id: Text,
  change: Edit<Content>,
) -> Content {
  var saved = access.draft_topic(db, user, topic_id)
  place = place_in(saved.topic, id)
  previous = copy saved.topic.passages[place]
  typed = change.over(Content { conditions: previous.conditions, text: previous.text })
  var content = checked(typed, db.company())
  content.text = kept_if_alike(previous.text, content.text)
  saved.topic.passages[place] = Passage { id, conditions: content.conditions, text: content.text }
  topics.save_edit(edit db, tx, saved)
  content
}

export mutation remove(
  user: User,
  edit db: State,
  edit tx: Tx,
  topic_id: Text,
  seen: Seen<Passage>,
) {
  var saved = access.draft_topic(db, user, topic_id)
  seen.check_unchanged(saved.topic.passages.remove(place_in(saved.topic, seen.value.id)))
  topics.save_edit(edit db, tx, saved)
}

fn place_in(topic: Topic, id: Str) -> Int {
  topic.passages.find_where(it => it.id == id)
    else fail calls.not_found("That passage has been deleted.")
}

// Earlier releases saved no-break spaces and invisible characters. Tidying those away would flag
// the passage as revised.
fn kept_if_alike(saved: PassageText, tidied: PassageText) -> PassageText {
  if prose.tidy(saved) == tidied { saved } else { tidied }
}

expect kept_if_alike("25\u{a0}days", "25 days") == "25\u{a0}days"
expect kept_if_alike("25\u{a0}days", "26 days") == "26 days"
expect kept_if_alike("25 da\u{ad}ys", "25 days") == "25 da\u{ad}ys"
expect kept_if_alike("25 da\u{ad}ys", "26 days") == "26 days"

// Returns the content as it's to be saved, and refuses conditions that make no sense.
fn checked(typed: Content, lists: Company) -> Content {
  Conditions { locations, contracts, min_years, under_years } = typed.conditions
  if under_years is some(limit) and limit <= min_years {
    fail calls.invalid(
      "Nobody has at least {min_years} and under {limit} years of service.",
      field: "conditions.under_years",
    )
  }

  Content {
    conditions: Conditions {
      locations: checked_scope(locations, lists, :location),
      contracts: checked_scope(contracts, lists, :contract),
      min_years,
      under_years,
    },
    text: checked_text(typed.text),
  }
}

// Tidying can empty a text that the form accepted, or take it over the limit.
fn checked_text(typed: Str) -> PassageText {
  text = prose.tidy(typed)
  if text.is_blank() {
    fail calls.invalid("Write the passage's text.", field: "text")
  }

  length = text.char_count().with_commas()
  PassageText.of(text) else fail calls.invalid(
    "With a blank line between paragraphs, that's {length} characters. Write up to 10,000.",
    field: "text",
  )
}

// The ids are put in the company's order, so that two scopes which name the same ones are equal.
fn checked_scope(typed: Scope, lists: Company, kind: Kind) -> Scope {
  if typed.mode is :any { return Scope {} }
  if typed.ids.is_empty() { fail calls.invalid("Choose at least one {kind.noun}.") }
  known = lists.categories(kind).map(it => it.id)
  if not typed.ids.all(id => known.has(id)) {
    fail calls.invalid("One of those {kind.plural} has been removed.")
  }

  Scope { mode: typed.mode, ids: known.filter(id => typed.ids.has(id)) }
}
