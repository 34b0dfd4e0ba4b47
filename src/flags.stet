// Which topics are flagged for someone. Each employee has a bookmark at the version that they last
// read, and a topic is flagged where today's version says something else. So a revision for other
// people flags nothing, and nor does one that was taken back before they looked.
import time
import time { Date }
import server/backend { Tx, User }
import ../share/changes
import ../share/changes { Change }
import ../share/employment { Employment }
import ../share/handbook { Audience }
import ../share/traces
import ../share/traces { NewIds }
import ../share/versions { Section }
import ./access
import ./lineage
import ./service
import ./state
import ./state { Bookmark, Employee, State }
import ./trail

part flags_proof

pub table Cause | label: Str {
  revision      | "Revised"
  service       | "Changed with your service"
  details       | "Changed with your details"
}

pub data Flag { change: Change, cause: Cause }

// Where their bookmark would be if they were up to date. It's none if they have nothing to read.
pub fn place_on(db: State, employment: Employment, day: Date) -> Bookmark? {
  place = Bookmark { edition: db.latest_edition(), audience: service.audience_on(employment, day) }
  if state.has_version(db.editions, place) { place } else { none }
}

// The brief's rule, for someone who read `before` and now has `after`.
pub spec fn is_fair(found: [Change], before: [Section], after: [Section]) -> Bool {
  (every change in found {
    changes.quotes(change, before, after) and change.before != change.after
  })
    and (found.is_empty() or not changes.say_the_same(before, after))
    and flags_no_old_words(found, before)
    and flags_all_new_words(found, before, after)
}

// A topic isn't flagged with the words that they read there.
spec fn flags_no_old_words(found: [Change], before: [Section]) -> Bool {
  every change in found {
    every earlier in before { earlier.id != change.id or change.after != earlier.text }
  }
}

// Today's words are flagged, unless they read them in that topic, or in one that has since been
// deleted, of which this may be the rewriting.
spec fn flags_all_new_words(found: [Change], before: [Section], after: [Section]) -> Bool {
  every later in after {
    (any earlier in before {
      earlier.text == later.text
        and (earlier.id == later.id or not any it in after { it.id == earlier.id })
    }) or any change in found { change.id == later.id and change.after == later.text }
  }
}

// Whether `found` is fair to someone who has read one of these versions, and now has the other.
pub spec fn is_fair_between(found: [Change], db: State, seen: Bookmark, current: Bookmark) -> Bool {
  if db.version_in(seen.edition, seen.audience) returns some(before)
      and db.version_in(current.edition, current.audience) returns some(after) {
    is_fair(found, before, after)
  }
}

pub fn unread(db: State, seen: Bookmark, current: Bookmark) -> List<Change> {
  unread_given(db, seen, current, lineage.new_ids(db, seen.edition, current.edition))
}

// The same, for a caller that already knows which topics have been written again in between.
pub fn unread_given(db: State, seen: Bookmark, current: Bookmark, new_ids: NewIds) -> List<Change> {
  claim is_fair_between(result, db, seen, current)
  claim if result.is_empty() and state.is_readable(db.editions, current) {
    state.has_words_of(db, seen, current)
  }

  if seen == current { return [] }
  (before, after) = (version_at(db, seen), version_at(db, current))
  changes.between(traces.as_read(before, new_ids, after), after)
}

fn version_at(db: State, place: Bookmark) -> List<Section> {
  db.version_in(place.edition, place.audience) else panic("a bookmark has a version")
}

// A flag's cause is whatever last changed their text on that topic.
pub fn with_causes(
  db: State,
  seen: Bookmark,
  current: Bookmark,
  employee: Employee,
  today: Date,
) -> List<Flag> {
  claim is_fair_between(result.map(it => it.change), db, seen, current)
  claim result.map(it => it.change) == unread(db, seen, current)

  found = unread(db, seen, current)
  if found.is_empty() { return [] }
  causes = last_causes(db, seen, trail.since(db, seen.edition, employee, today))
  found.map(change => {
    // Only an edition adds a topic or removes one.
    is_reworded = change.before is not none and change.after is not none
    Flag {
      change,
      cause: if is_reworded { causes.get(change.id) else :revision } else { :revision },
    }
  })
}

// Goes through these versions in turn, and returns what last changed each topic that was read at
// `seen`. They go by the ids that they have at the end.
fn last_causes(db: State, seen: Bookmark, places: [Bookmark]) -> Map<Text, Cause> {
  var followed = lineage.start_at(db, seen.edition) else panic("a bookmark has a version")
  var edition = seen.edition, previous = seen
  var texts = version_at(db, seen).map(it => some(Text(it.text)))
  var causes = List.filled(followed.size, Cause.revision)
  for place in places {
    if place.edition != edition { lineage.follow_into(db, place.edition, edit followed) }
    edition = place.edition

    // They have nothing to read while their location or contract type is newer than the edition.
    if not state.has_version(db.editions, place) { continue }
    for step in steps_between(previous, place) {
      version = version_at(db, step)
      for i, trace in followed {
        text = version.first_where(it => it.id == trace.id).map(it => Text(it.text))
        if text != texts[i] { causes[i] = cause_between(previous, step) }
        texts[i] = text
      }

      previous = step
    }
  }

  var by_id = Map<Text, Cause>()
  for i, trace in followed { by_id[trace.id] = causes[i] }
  by_id
}

// Someone who gets a handbook back, in the location and contract type that they left, has the
// editions that they missed first, and any change in their service last.
fn steps_between(from: Bookmark, to: Bookmark) -> List<Bookmark> {
  if cause_between(from, to) is :service and from.edition != to.edition {
    [Bookmark { ..from, edition: to.edition }, to]
  } else {
    [to]
  }
}

fn cause_between(from: Bookmark, to: Bookmark) -> Cause {
  // An edition gets the blame only if nothing about the reader has changed.
  claim if result is :revision { from.audience == to.audience }

  if (from.audience.location, from.audience.contract)
      != (to.audience.location, to.audience.contract) {
    :details
  } else if from.audience.years != to.audience.years {
    :service
  } else {
    :revision
  }
}

// A version's edition, location, contract type and years of service.
pub type VersionKey = (Int, Text, Text, Int)

// Stands for someone's flags, which may not fit in a request. It names two versions that differ in
// just those ways, and editions never change, so it can't come to stand for others. Two versions
// don't say what came between them, so it has each flag's cause too.
pub data Stamp { last_read: VersionKey, changed: VersionKey, causes: List<Cause> }

pub spec fn Stamp.changes(self, db: State) -> List<Change> {
  unread(db, place_at(@last_read), place_at(@changed))
}

pub fn place_at(key: VersionKey) -> Bookmark {
  Bookmark { edition: key.0, audience: Audience { location: key.1, contract: key.2, years: key.3 } }
}

pub fn key_of(place: Bookmark) -> VersionKey {
  (place.edition, place.audience.location, place.audience.contract, place.audience.years)
}

// It names the first of their versions that had today's flags, so it stays the same through an
// edition that changes only other people's passages. It's none if nothing is flagged.
pub fn stamp(
  db: State,
  seen: Bookmark,
  current: Bookmark,
  employee: Employee,
  today: Date,
  flagged: [Flag],
) -> Stamp? {
  claim (result is none) == unread(db, seen, current).is_empty()
  claim if result is some(made) { made.changes(db) == unread(db, seen, current) }
  claim if result is some(made) { made.causes == flagged.map(it => it.cause) }

  found = unread(db, seen, current)
  if found.is_empty() { return none }

  first = trail.from_bookmark(db, seen, employee, today).first_where(place => {
    has_new_words(db, place, found) and unread(db, seen, place) == found
  })

  Stamp {
    last_read: key_of(seen),
    changed: key_of(first else current),
    causes: flagged.map(it => it.cause),
  }
}

// This is much quicker than `unread`, which may follow a topic through every edition.
fn has_new_words(db: State, place: Bookmark, found: [Change]) -> Bool {
  version = db.version_in(place.edition, place.audience) else return false
  found.all(change => version.first_where(it => it.id == change.id)?.text == change.after)
}

// Stands for someone's whole text, as a Stamp does for their flags. It names the first of their
// versions that had today's, so it stays the same through a new heading too.
pub fn text_stamp(
  db: State,
  seen: Bookmark,
  current: Bookmark,
  employee: Employee,
  today: Date,
) -> VersionKey {
  places = trail.from_bookmark(db, seen, employee, today)
  key_of(places.first_where(place => has_same_text(db, place, current)) else current)
}

// Whether nothing would be flagged for someone who had read `earlier`.
pub fn has_same_text(db: State, earlier: Bookmark, current: Bookmark) -> Bool {
  state.has_words_of(db, earlier, current) and unread(db, earlier, current).is_empty()
}

// Whether the latest edition, in which they're at `current`, changed the text of someone who last
// read `seen`, or gave them a version where the one before it had none.
pub fn is_news(db: State, seen: Bookmark, current: Bookmark, edit memo: lineage.Memo) -> Bool {
  claim if says_the_same_as_last(db, current) { not result }

  before = db.version_in(current.edition - 1, current.audience) else return true
  after = version_at(db, current)
  if changes.between(before, after).is_empty() { return false }

  // A topic that seems to have gone may have been written again.
  not traces.changes_in_next(before, memo.given_by_latest(db, seen.edition), after).is_empty()
}

pub spec fn says_the_same_as_last(db: State, current: Bookmark) -> Bool {
  db.version_in(current.edition - 1, current.audience) is some(before)
    and db.version_in(current.edition, current.audience) is some(after)
    and changes.say_the_same(before, after)
}

// Someone's first version has no flags, so their bookmark starts there.
pub fn start_bookmark(edit db: State, tx: Tx, id: Str, employment: Employment) {
  if db.bookmarks.has(id) { return }
  first = place_on(db, employment, time.date(tx.now)) else return
  access.add_bookmark(edit db, tx, id, first)
}

// For someone who is accepting their invitation. They never had the version at their bookmark, so
// their first is today's, or else the next that they get.
pub fn start_afresh(edit db: State, tx: Tx) {
  require tx.caller_id.is_empty()  // Nobody who is signed in can clear their flags this way.
  claim if db.employees.row(tx.user_id) is not none {
    db.bookmarks.row(tx.user_id).map(it => state.inside(it).place())
      == db.place_of(tx.user_id, tx.now)
  }

  employee = access.open_own(tx, db.employees.get(tx.user_id) else return)
  match place_on(db, employee.employment, time.date(tx.now)) {
    some(first) => access.move_own_bookmark(edit db, tx, first, is_acknowledged: false)
    none => access.remove_own_bookmark(edit db, tx)
  }
}

// Starts one for everyone who has just got their first version.
pub fn start_bookmarks(edit db: State, user: User, tx: Tx) {
  claim every id: Text { is_kept_or_started(old db, db, id, tx.now) }
  claim if succeeds {
    every id: Text {
      db.bookmarks.row(id) is not none or db.place_of(id, tx.now) is none
    }
  }

  everyone = access.all_employees(db, user)
  for at, (id, employee) in everyone {
    invariant every (done, _) in everyone[..at] {
      db.bookmarks.row(done) is not none or (old db).place_of(done, tx.now) is none
    }

    invariant every other: Text { is_kept_or_started(old db, db, other, tx.now) }

    start_bookmark(edit db, tx, id, employee.employment)
  }
}

spec fn is_kept_or_started(before: State, after: State, id: Text, now: Moment) -> Bool {
  identical(after.bookmarks.row(id), before.bookmarks.row(id))
    or (before.bookmarks.row(id) is none
      and after.bookmarks.row(id) is some(stored)
      and stored.owner == id
      and before.place_of(id, now) == state.inside(stored).place()
      and not state.inside(stored).is_acknowledged)
}
