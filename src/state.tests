// These tests break each rule in state_rules.stet on purpose. The mutations never do, so nothing
// else would notice if a rule were weakened or removed.
import time
import ../share/handbook { Conditions, Passage, PassageText, Title, only, topic_with }

// Ann has served for two years by then.
const now = Moment.epoch() + 24h * 800

fn sample_state() -> State {
  var sample = State {}
  sample.locations.put("berlin", "Berlin")
  sample.contracts.put("full", "Full-time")
  sample.locations.put("oslo", "Oslo")
  sample.draft.put("leave", draft_topic(Conditions { locations: only(["berlin"]) }))
  sample.employees.put("ann", employee_in("berlin"))
  sample.editions.put(1, edition_of(sample.company(), [Conditions {}]))
  sample.bookmarks.put("ann", bookmark_at(1))
  sample
}

fn bookmark_at(years: Int) -> Private<Bookmark> {
  Private("ann", Bookmark {
    edition: 1,
    audience: Audience { location: "berlin", contract: "full", years },
  })
}

fn edition_of(lists: Company, all_conditions: [Conditions]) -> Edition {
  book = Handbook { company: lists, topics: [topic_with(all_conditions)] }
  Edition { handbook: book, note: "", publisher_id: "", published_at: Moment.epoch() }
}

fn employee_in(location: Str) -> Private<Employee> {
  employment = Employment { location, contract: "full", started_on: time.date(Moment.epoch()) }
  Private("ann", Employee { employment })
}

fn draft_topic(conditions: Conditions) -> Private<DraftTopic> {
  topic = topic_with([conditions])
  Private("writers", DraftTopic { topic, position: 0, editor_id: "", edited_at: Moment.epoch() })
}

// Returns whether the rules let someone make this edit to the sample.
fn is_allowed(role: Role, user_id: Str = "someone", make_edit: fn(edit State)) -> Bool {
  rule_broken_by(role, user_id, make_edit) is none
}

fn rule_broken_by(role: Role, user_id: Str, make_edit: fn(edit State)) -> Text? {
  rule_broken_in(sample_state(), role, user_id, make_edit)
}

fn rule_broken_in(before: State, role: Role, user_id: Str, make_edit: fn(edit State)) -> Text? {
  var after = copy before, tx = saved_state.fake_tx(user_id, now, role.rank())
  make_edit(edit after)
  saved_state.run_rules(before, after, edit tx)
  tx.broken_rule.map(name => "{name}")
}

test "only an owner can set someone else's name" {
  expect is_allowed(:employee, "ann", db => db.names.put("ann", "Ann"))
  expect not is_allowed(:writer, "bo", db => db.names.put("ann", "Ann"))
  expect is_allowed(:owner, "bo", db => db.names.put("ann", "Ann"))
}

test "only an owner changes the locations and contract types" {
  role = each(Role.employee, Role.writer, Role.owner)
  expect is_allowed(role, db => db.locations.put("x", "X")) == (role is :owner)
  expect is_allowed(role, db => db.contracts.put("x", "X")) == (role is :owner)
}

test "only a writer or an owner changes the draft" {
  role = each(Role.employee, Role.writer, Role.owner)
  expect is_allowed(role, db => db.draft.put("leave", draft_topic(Conditions {})))
    == (role is not :employee)
}

test "the draft names only locations and contract types that exist" {
  expect is_allowed(:owner, db => db.locations.remove("oslo"))
  expect rule_broken_by(:owner, "someone", db => {
    db.employees.remove("ann")
    db.bookmarks.remove("ann")
    db.locations.remove("berlin")
  }) == "the draft names only locations and contract types that exist"

  unknown = draft_topic(Conditions { contracts: only(["unknown"]) })
  expect not is_allowed(:writer, db => db.draft.put("leave", unknown))
}

test "only an owner changes someone's details" {
  role = each(Role.employee, Role.writer, Role.owner)
  expect is_allowed(role, "ann", db => db.employees.put("ann", employee_in("oslo")))
    == (role is :owner)
}

test "everyone's location and contract type exist" {
  expect not is_allowed(:owner, db => db.contracts.remove("full"))
  expect not is_allowed(:owner, db => db.employees.put("ann", employee_in("unknown")))
}

// The sample, with a draft that has just these topics. They're saved in the opposite order.
fn drafted(topics: [Topic]) -> State {
  var db = sample_state()
  db.draft.remove("leave")
  for position, topic in topics {
    saved = DraftTopic { topic, position, editor_id: "", edited_at: Moment.epoch() }
    db.draft.put("{9 - position}", Private("writers", saved))
  }

  db
}

fn edition_with(topics: [Topic]) -> Edition {
  book = Handbook { company: sample_state().company(), topics }
  Edition { handbook: book, note: "Another", publisher_id: "", published_at: Moment.epoch() }
}

fn rule_broken_by_adding(
  edition: Edition,
  draft: [Topic],
  number: Int = 2,
  role: Role = :owner,
) -> Text? {
  rule_broken_in(drafted(draft), role, "someone", db => db.editions.put(number, edition))
}

test "only an owner publishes, and an edition never changes" {
  rule = "only an owner publishes, and an edition never changes"
  topics = [topic_with([Conditions {}])]
  sound = edition_with(topics)
  expect rule_broken_by_adding(sound, topics) is none
  expect rule_broken_by_adding(sound, topics, role: :writer) == rule
  expect rule_broken_by_adding(sound, topics, number: 1) == rule
  expect rule_broken_by(:owner, "someone", db => db.editions.remove(1)) == rule
}

test "an edition gives everyone exactly one passage on each topic" {
  lists = sample_state().company()
  just_berlin = Company { ..lists, locations: lists.locations.filter(it => it.id == "berlin") }
  unsound = [
    edition_of(lists, [Conditions { min_years: 1 }]),
    edition_of(lists, [Conditions {}, Conditions { min_years: 40 }]),
    edition_of(just_berlin, [Conditions {}]),
  ]
  for edition in unsound {
    expect rule_broken_by_adding(edition, edition.handbook.topics)
      == "an edition gives everyone exactly one passage on each topic"
  }
}

const topics_rule =
  "an edition has just the draft's topics in order, or is the last with one of them revised"

test "a full edition has just the draft's topics, in order" {
  rule = topics_rule
  leave = topic_with([Conditions {}])
  hours = Topic { ..leave, id: "hours", title: "Hours" }
  var reworded = copy hours
  reworded.passages[0].text = "Something else"

  expect rule_broken_by_adding(edition_with([leave, hours]), [leave, hours]) is none
  expect rule_broken_by_adding(edition_with([hours, leave]), [leave, hours]) == rule
  expect rule_broken_by_adding(edition_with([leave]), [leave, hours]) == rule
  expect rule_broken_by_adding(edition_with([leave, hours]), [leave]) == rule
  expect rule_broken_by_adding(edition_with([leave, reworded]), [leave, hours]) == rule
  expect rule_broken_in(drafted([leave, hours]), :owner, "someone", db => {
    db.draft.remove("8")
    db.editions.put(2, edition_with([leave]))
  }) == rule
}

fn saying(id: Title, text: PassageText) -> Topic {
  Topic { id, title: id, passages: [Passage { id, conditions: Conditions {}, text }] }
}

// Edition 2 has Leave and Hours. The draft has revised and reordered those, and has Pets and Pune.
fn half_written() -> State {
  var db = drafted([saying("hours", "New"), saying("leave", "New"), saying("pets", "New")])
  db.editions.put(2, edition_with([saying("leave", "Old"), saying("hours", "Old")]))
  db.locations.put("pune", "Pune")
  db
}

fn rule_broken_by_revising(before: State, lists: Company, topics: [Topic]) -> Text? {
  edition = Edition { ..edition_with(topics), handbook: Handbook { company: lists, topics } }
  rule_broken_in(before, :owner, "someone", db => db.editions.put(3, edition))
}

test "an edition of one topic has that as the draft does, and all else as the last edition did" {
  (old_leave, new_leave) = (saying("leave", "Old"), saying("leave", "New"))
  (old_hours, new_hours) = (saying("hours", "Old"), saying("hours", "New"))
  (before, old_lists) = (half_written(), sample_state().company())
  expect rule_broken_by_revising(before, old_lists, [new_leave, old_hours]) is none
  expect rule_broken_by_revising(before, old_lists, [old_leave, new_hours]) is none
  expect rule_broken_by_revising(before, before.company(), [new_leave, old_hours]) == topics_rule

  unsound: List<List<Topic>> = [
    [old_leave, old_hours],
    [new_leave, new_hours],
    [old_hours, new_leave],
    [new_leave],
    [new_leave, old_hours, saying("pets", "New")],
    [saying("pets", "New"), old_hours],
    [saying("leave", "Never drafted"), old_hours],
  ]
  for topics in unsound {
    expect rule_broken_by_revising(before, old_lists, topics) is not none
  }
}

test "an edition of one topic gives everyone exactly one passage too" {
  leave = topic_with([Conditions { min_years: 1 }, Conditions { under_years: each(0, 2) }])
  expect rule_broken_by_adding(edition_with([leave]), [leave, saying("pets", "New")])
    == "an edition gives everyone exactly one passage on each topic"
}

test "publishing leaves the draft as it was" {
  edition = edition_with([saying("leave", "New"), saying("hours", "Old")])
  expect rule_broken_in(half_written(), :owner, "someone", db => {
    db.editions.put(3, edition)
    match each(0..3) {
      0 => db.draft.remove("7")
      1 => db.locations.remove("pune")
      else => db.contracts.put("part", "Part-time")
    }
  }) == "publishing leaves the draft as it was"
}

test "editions are numbered from 1, with none skipped" {
  topics = [topic_with([Conditions {}])]
  expect rule_broken_by_adding(edition_with(topics), topics, number: each(-1, 0, 3))
    == "editions are numbered from 1, with none skipped"
}

test "nobody marks someone else's changes as read" {
  rule = "nobody marks someone else's changes as read"
  expect is_allowed(:employee, "ann", db => db.bookmarks.put("ann", bookmark_at(2)))
  expect rule_broken_by(each(Role.all), "bo", db => db.bookmarks.put("ann", bookmark_at(2))) == rule
  expect rule_broken_by(:writer, "bo", db => db.bookmarks.remove("ann")) == rule
}

test "a bookmark is only put at that person's version of today" {
  today = Bookmark {
    edition: 1,
    audience: Audience { location: "berlin", contract: "full", years: 2 },
  }

  misplaced = [
    Private("ann", Bookmark { ..today, audience: Audience { ..today.audience, years: 3 } }),
    Private("ann", Bookmark { ..today, audience: Audience { ..today.audience, location: "oslo" } }),
    Private("ann", Bookmark { ..today, edition: 2 }),
    Private("bo", today),
  ]
  for stored in misplaced {
    expect rule_broken_by(:employee, "ann", db => db.bookmarks.put("ann", stored))
      == "a bookmark is only put at that person's version of today"
  }
}

// The rule above stops any change from saving such a bookmark, so this tries what a start checks.
test "a bookmark names an edition with a version for its reader" {
  audience = Audience { location: "berlin", contract: "full", years: 2 }
  (bookmark, is_sound) = each(
    (Bookmark { edition: 1, audience }, true),
    (Bookmark { edition: 2, audience }, false),
    (Bookmark { edition: 1, audience: Audience { ..audience, location: "lima" } }, false),
    (Bookmark { edition: 1, audience: Audience { ..audience, years: -1 } }, false),
  )
  var db = sample_state()
  db.bookmarks.put("ann", Private("ann", bookmark))
  expect can_read_every_bookmark(db) == is_sound
}

test "whoever gets a version gets a bookmark" {
  rule = "whoever gets a version gets a bookmark"
  expect rule_broken_by(:owner, "someone", db => db.employees.put("bo", employee_in("oslo")))
    == rule

  // Nothing is due to someone in a new location, until an edition has it.
  topics = [topic_with([Conditions {}])]
  var waiting = drafted(topics)
  waiting.locations.put("pune", "Pune")
  expect rule_broken_in(
    waiting,
    :owner,
    "someone",
    db => db.employees.put("bo", employee_in("pune")),
  ) is none
  waiting.employees.put("bo", employee_in("pune"))
  edition = Edition {
    ..edition_with(topics),
    handbook: Handbook { company: waiting.company(), topics },
  }

  expect rule_broken_in(waiting, :owner, "someone", db => db.editions.put(2, edition)) == rule
}

test "a bookmark is removed with its reader's details, or as they accept with no version" {
  rule = "a bookmark is removed with its reader's details, or as they accept with no version"
  expect rule_broken_by(:owner, "someone", db => db.bookmarks.remove("ann")) == rule
  expect rule_broken_by(:employee, "ann", db => db.bookmarks.remove("ann")) == rule
  expect rule_broken_by(:owner, "someone", db => db.employees.remove("ann")) == rule
  expect is_allowed(:owner, db => {
    db.employees.remove("ann")
    db.bookmarks.remove("ann")
  })

  // Someone who is accepting isn't signed in, and no edition has Pune.
  (location, caller) = (each("berlin", "pune"), each("", "ann"))
  var before = sample_state(), tx = saved_state.fake_tx(caller, now)
  before.locations.put("pune", "Pune")
  before.employees.put("ann", employee_in(location))
  var after = copy before
  after.bookmarks.remove("ann")
  saved_state.act_as(edit tx, "ann")
  saved_state.run_rules(before, after, edit tx)
  expect (tx.broken_rule is none) == (location == "pune" and caller == "")
}

// ## Records

fn record_of(owner: Str, edition: Int = 1, at: Moment = now) -> Private<Record> {
  shown = Version { edition, audience: Audience { location: "berlin", contract: "full", years: 2 } }

  Private(owner, Record { name: "Ann", at, shown })
}

fn acknowledge_at(edit db: State, edition: Int) {
  audience = Audience { location: "berlin", contract: "full", years: 2 }
  db.bookmarks.put("ann", Private("ann", Bookmark { edition, audience, is_acknowledged: true }))
}

test "only its person adds a record, and none is changed or removed" {
  rule = "only its person adds a record, and none is changed or removed"
  (number, owner) = (each(0, 1, 2), each("ann", "bo"))
  expect rule_broken_by(:employee, "ann", db => {
    db.records.put(("ann", number), record_of(owner))
    acknowledge_at(edit db, 1)
  }) == if (number, owner) == (1, "ann") { none } else { some(Text(rule)) }

  expect rule_broken_by(:owner, "bo", db => db.records.put(("ann", 1), record_of(owner))) == rule

  var recorded = sample_state()
  recorded.records.put(("ann", 1), record_of("ann", at: Moment.epoch()))
  expect rule_broken_in(recorded, :owner, owner, db => db.records.remove(("ann", 1))) == rule
  expect rule_broken_in(recorded, :owner, owner, db => db.records.put(("ann", 1), record_of("ann")))
    == rule
}

test "a record has its person's text of today, and moves their bookmark" {
  var before = sample_state(), reworded = topic_with([Conditions {}])
  reworded.passages[0].text = "Something else"
  for number in [2, 3] { before.editions.put(number, edition_with([reworded])) }
  (record, moves, is_sound) = each(
    (record_of("ann", edition: 3), true, true),
    (record_of("ann", edition: 2), true, true),
    (record_of("ann", edition: 1), true, false),
    (record_of("ann", edition: 4), true, false),
    (record_of("ann", edition: 3, at: now - 1ms), true, false),
    (record_of("ann", edition: 3), false, false),
  )
  expect rule_broken_in(before, :employee, "ann", db => {
    db.records.put(("ann", 1), record)
    if moves { acknowledge_at(edit db, 3) }
  })
    == if is_sound {
      none
    } else {
      some(Text("a record has its person's text of today, and moves their bookmark"))
    }
}

test "each acknowledgement leaves a record" {
  expect rule_broken_by(:employee, "ann", db => acknowledge_at(edit db, 1))
    == "each acknowledgement leaves a record"
}

// ## Reminders

test "only an owner queues a reminder, and nobody gets two in a day" {
  (yesterday, today) = (time.date(now - 24h), time.date(now))
  queued = LastReminder { day: today, is_waiting: true }
  expect is_allowed(:owner, db => db.reminders.put("ann", queued))
  expect not is_allowed(:writer, db => db.reminders.put("ann", queued))
  expect not is_allowed(:owner, db => db.reminders.put("ann", LastReminder {
    ..queued,
    day: yesterday,
  }))

  (day, is_waiting) = each((yesterday, false), (yesterday, true), (today, false))
  var before = sample_state()
  before.reminders.put("ann", LastReminder { day, is_waiting })
  broken = rule_broken_in(before, :owner, "someone", db => db.reminders.put("ann", queued))
  expect (broken is none) == (day == yesterday and not is_waiting)

  // Nor can the last one be forgotten.
  older = LastReminder { day: time.date(now - 48h), is_waiting: false }
  expect rule_broken_in(before, :owner, "someone", db => db.reminders.put("ann", older)) is not none
  expect rule_broken_in(before, :owner, "someone", db => db.reminders.remove("ann")) is not none
}
