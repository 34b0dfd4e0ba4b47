// Which topics are flagged for someone. Each employee has a bookmark at the version that they last
// read, and a topic is flagged where today's version says something else. So a revision for other
// people flags nothing, and nor does one that was taken back before they looked.
import time
import server/backend { Tx, User }
import ../share/changes
import ../share/changes { Change }
import ../share/employment { Employment }
import ../share/handbook { Audience }
import ../share/traces
import ../share/traces { NewIds }
import ../share/versions { Section }
import ./access
import ./lineage
import ./readers
import ./readers { Reader }
import ./state
import ./state { State, Version }
import ./trail

part flags_proof

pub table Cause | label: Str {
  revision      | "Revised"
  service       | "Changed with your service"
  details       | "Changed with your details"
}

pub data Flag { change: Change, cause: Cause }

// The brief's rule, for someone who read `before` and now has `after`.
pub spec fn is_fair(found: [Change], before: [Section], after: [Section]) -> Bool {
  (every change in found {
    changes.quotes(change, before, after) and change.before != change.after
  })
    and (found.is_empty() or not changes.say_the_same(before, after))
    and flags_no_old_words(found, before)
    and flags_all_new_words(found, before, after)
}

// A topic isn't flagged with the words that they read there.
spec fn flags_no_old_words(found: [Change], before: [Section]) -> Bool {
  every change in found {
    every earlier in before { earlier.id != change.id or change.after != earlier.text }
  }
}

// Today's words are flagged, unless they read them in that topic, or in one that has since been
// deleted, of which this may be the rewriting.
spec fn flags_all_new_words(found: [Change], before: [Section], after: [Section]) -> Bool {
  every later in after {
    (any earlier in before {
      earlier.text == later.text
        and (earlier.id == later.id or not any it in after { it.id == earlier.id })
    }) or any change in found { change.id == later.id and change.after == later.text }
  }
}

// Whether `found` is fair to someone who has read one of these versions, and now has the other.
pub spec fn is_fair_between(
  found: [Change],
  db: State,
  last_read: Version,
  current: Version,
) -> Bool {
  if db.sections_of(last_read) returns some(before)
      and db.sections_of(current) returns some(after) {
    is_fair(found, before, after)
  }
}

pub fn unread(db: State, last_read: Version, current: Version) -> List<Change> {
  unread_given(db, last_read, current, lineage.new_ids(db, last_read.edition, current.edition))
}

// The same, for a caller that already knows which topics have been written again in between.
pub fn unread_given(
  db: State,
  last_read: Version,
  current: Version,
  new_ids: NewIds,
) -> List<Change> {
  claim is_fair_between(result, db, last_read, current)
  claim if result.is_empty() and state.is_readable(db.editions, current) {
    state.has_words_of(db, last_read, current)
  }

  if last_read == current { return [] }
  (before, after) = (sections_in(db, last_read), sections_in(db, current))
  changes.between(traces.as_read(before, new_ids, after), after)
}

pub fn sections_in(db: State, version: Version) -> List<Section> {
  db.sections_of(version) else panic("only a version that exists is compared")
}

// A flag's cause is whatever last changed their text on that topic.
pub fn with_causes(db: State, reader: Reader) -> List<Flag> {
  claim is_fair_between(result.map(it => it.change), db, reader.last_read, reader.current)
  claim result.map(it => it.change) == unread(db, reader.last_read, reader.current)

  found = unread(db, reader.last_read, reader.current)
  if found.is_empty() { return [] }
  causes = last_causes(db, reader.last_read, trail.from_edition_read(db, reader))
  found.map(change => {
    // Only an edition adds a topic or removes one.
    is_reworded = change.before is not none and change.after is not none
    Flag {
      change,
      cause: if is_reworded { causes.get(change.id) else :revision } else { :revision },
    }
  })
}

// Goes through these versions in turn, and returns what last changed each topic that was read at
// `last_read`. They go by the ids that they have at the end.
fn last_causes(db: State, last_read: Version, had: [Version]) -> Map<Text, Cause> {
  var followed = lineage.start_at(db, last_read.edition) else panic("a bookmark has a version")
  var edition = last_read.edition, previous = last_read
  var texts = sections_in(db, last_read).map(it => some(Text(it.text)))
  var causes = List.filled(followed.size, Cause.revision)
  for version in had {
    if version.edition != edition { lineage.follow_into(db, version.edition, edit followed) }
    edition = version.edition

    // They have nothing to read while their location or contract type is newer than the edition.
    if not state.has_version(db.editions, version) { continue }
    for step in steps_between(previous, version) {
      sections = sections_in(db, step)
      for i, trace in followed {
        text = sections.first_where(it => it.id == trace.id).map(it => Text(it.text))
        if text != texts[i] { causes[i] = cause_between(previous, step) }
        texts[i] = text
      }

      previous = step
    }
  }

  var by_id = Map<Text, Cause>()
  for i, trace in followed { by_id[trace.id] = causes[i] }
  by_id
}

// Someone who gets a handbook back, in the location and contract type that they left, has the
// editions that they missed first, and any change in their service last.
fn steps_between(from: Version, to: Version) -> List<Version> {
  if cause_between(from, to) is :service and from.edition != to.edition {
    [Version { ..from, edition: to.edition }, to]
  } else {
    [to]
  }
}

fn cause_between(from: Version, to: Version) -> Cause {
  // An edition gets the blame only if nothing about the reader has changed.
  claim if result is :revision { from.audience == to.audience }

  if (from.audience.location, from.audience.contract)
      != (to.audience.location, to.audience.contract) {
    :details
  } else if from.audience.years != to.audience.years {
    :service
  } else {
    :revision
  }
}

// A version's edition, location, contract type and years of service.
pub type VersionKey = (Int, Text, Text, Int)

// Stands for someone's flags, which may not fit in a request. It names two versions that differ in
// just those ways, and editions never change, so it can't come to stand for others. Two versions
// don't say what came between them, so it has each flag's cause too.
pub data Stamp { last_read: VersionKey, changed: VersionKey, causes: List<Cause> }

pub spec fn Stamp.changes(self, db: State) -> List<Change> {
  unread(db, version_named(@last_read), version_named(@changed))
}

pub fn version_named(key: VersionKey) -> Version {
  Version { edition: key.0, audience: Audience { location: key.1, contract: key.2, years: key.3 } }
}

pub fn key_of(version: Version) -> VersionKey {
  (version.edition, version.audience.location, version.audience.contract, version.audience.years)
}

// It names the first of their versions that had today's flags, so it stays the same through an
// edition that changes only other people's passages. It's none if nothing is flagged.
pub fn stamp(db: State, reader: Reader, flagged: [Flag]) -> Stamp? {
  claim (result is none) == unread(db, reader.last_read, reader.current).is_empty()
  claim if result is some(made) {
    made.changes(db) == unread(db, reader.last_read, reader.current)
  }

  claim if result is some(made) { made.causes == flagged.map(it => it.cause) }

  Reader { last_read, current, .. } = reader
  found = unread(db, last_read, current)
  if found.is_empty() { return none }

  first = trail.from_bookmark(db, reader).first_where(version => {
    has_new_words(db, version, found) and unread(db, last_read, version) == found
  })

  Stamp {
    last_read: key_of(last_read),
    changed: key_of(first else current),
    causes: flagged.map(it => it.cause),
  }
}

// This is much quicker than `unread`, which may follow a topic through every edition.
fn has_new_words(db: State, version: Version, found: [Change]) -> Bool {
  sections = db.sections_of(version) else return false
  found.all(change => sections.first_where(it => it.id == change.id)?.text == change.after)
}

// Stands for someone's whole text, as a Stamp does for their flags. It names the first of their
// versions that had today's, so it stays the same through a new heading too.
pub fn text_stamp(db: State, reader: Reader) -> VersionKey {
  had = trail.from_bookmark(db, reader)
  key_of(had.first_where(it => has_same_text(db, it, reader.current)) else reader.current)
}

// Whether nothing would be flagged for someone who had read `earlier`.
pub fn has_same_text(db: State, earlier: Version, current: Version) -> Bool {
  state.has_words_of(db, earlier, current) and unread(db, earlier, current).is_empty()
}

// Whether the latest edition changed their text, or gave them a version where the one before it had
// none.
pub fn is_news(db: State, reader: Reader, edit memo: lineage.Memo) -> Bool {
  claim if says_the_same_as_last(db, reader.current) { not result }

  Reader { last_read, current, .. } = reader
  before = db.sections_of(Version { ..current, edition: current.edition - 1 }) else return true
  after = sections_in(db, current)
  if changes.between(before, after).is_empty() { return false }

  // A topic that seems to have gone may have been written again.
  not traces.changes_in_next(before, memo.given_by_latest(db, last_read.edition), after).is_empty()
}

pub spec fn says_the_same_as_last(db: State, current: Version) -> Bool {
  db.sections_of(Version { ..current, edition: current.edition - 1 }) is some(before)
    and db.sections_of(current) is some(after)
    and changes.say_the_same(before, after)
}

// Someone's first version has no flags, so their bookmark starts there.
pub fn start_bookmark(edit db: State, tx: Tx, id: Str, employment: Employment) {
  if db.bookmarks.has(id) { return }
  first = readers.version_on(db, employment, time.date(tx.now)) else return
  access.add_bookmark(edit db, tx, id, first)
}

// For someone who is accepting their invitation. They never had the version at their bookmark, so
// their first is today's, or else the next that they get.
pub fn start_afresh(edit db: State, tx: Tx) {
  require tx.caller_id.is_empty()  // Nobody who is signed in can clear their flags this way.
  claim if db.employees.row(tx.user_id) is not none {
    db.bookmarks.row(tx.user_id).map(it => state.inside(it).version())
      == db.current_version(tx.user_id, tx.now)
  }

  employee = access.open_own(tx, db.employees.get(tx.user_id) else return)
  match readers.version_on(db, employee.employment, time.date(tx.now)) {
    some(first) => access.move_own_bookmark(edit db, tx, first, is_acknowledged: false)
    none => access.remove_own_bookmark(edit db, tx)
  }
}

// Starts one for everyone who has just got their first version.
pub fn start_bookmarks(edit db: State, user: User, tx: Tx) {
  claim every id: Text { is_kept_or_started(old db, db, id, tx.now) }
  claim if succeeds {
    every id: Text {
      db.bookmarks.row(id) is not none or db.current_version(id, tx.now) is none
    }
  }

  everyone = access.all_employees(db, user)
  for at, (id, employee) in everyone {
    invariant every (done, _) in everyone[..at] {
      db.bookmarks.row(done) is not none or (old db).current_version(done, tx.now) is none
    }

    invariant every other: Text { is_kept_or_started(old db, db, other, tx.now) }

    start_bookmark(edit db, tx, id, employee.employment)
  }
}

spec fn is_kept_or_started(before: State, after: State, id: Text, now: Moment) -> Bool {
  identical(after.bookmarks.row(id), before.bookmarks.row(id))
    or (before.bookmarks.row(id) is none
      and after.bookmarks.row(id) is some(stored)
      and stored.owner == id
      and before.current_version(id, now) == state.inside(stored).version()
      and not state.inside(stored).is_acknowledged)
}
