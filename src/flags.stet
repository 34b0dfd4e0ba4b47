// Which topics are flagged for someone. Each employee has a bookmark at the version that they last
// read, and a topic is flagged where today's version says something else. So a revision for other
// people flags nothing, and nor does one that was taken back before they looked.
import time
import time { Date }
import server/backend { Tx, User }
import ../share/changes
import ../share/changes { Change }
import ../share/employment { Employment }
import ../share/handbook { Audience }
import ../share/traces
import ../share/traces { Trace }
import ../share/versions { Section }
import ./access
import ./service
import ./state
import ./state { Bookmark, State }

pub table Cause | label: Str {
  revision      | "Revised"
  service       | "Changed with your service"
  details       | "Changed with your details"
}

pub data Flag { change: Change, cause: Cause }

// Where their bookmark would be if they were up to date. It's none if they have nothing to read.
pub fn place_on(db: State, employment: Employment, day: Date) -> Bookmark? {
  place = Bookmark { edition: db.latest_edition(), audience: service.audience_on(employment, day) }
  if state.has_version(db.editions, place) { place } else { none }
}

pub fn unread(db: State, seen: Bookmark, current: Bookmark) -> List<Change> {
  if seen == current { return [] }
  (before, after) = (version_at(db, seen), version_at(db, current))

  // Most topics keep their ids, and then the editions in between don't matter.
  if before.all(earlier => after.any(it => it.id == earlier.id)) {
    return changes.between(before, after)
  }

  var followed = traces.start(before)
  for previous in seen.edition..current.edition { follow_into(db, previous + 1, edit followed) }
  changes.between(traces.as_read(followed, after), after)
}

fn version_at(db: State, place: Bookmark) -> List<Section> {
  db.version_in(place.edition, place.audience) else panic("a bookmark has a version")
}

fn follow_into(db: State, edition: Int, edit followed: List<Trace>) {
  _ = db.editions.read(edition, it => traces.follow(edit followed, it.handbook.topics))
}

// A change is called a revision only if an edition changed their text on the day that it came out.
pub fn with_causes(db: State, seen: Bookmark, current: Bookmark, started_on: Date) -> List<Flag> {
  found = unread(db, seen, current)
  if found.is_empty() { return [] }
  revised = revised_topics(db, seen.edition, current, started_on)

  // The day of a move isn't recorded, so a move is blamed for all that it would have changed alone.
  moved_to = Audience { ..current.audience, years: seen.audience.years }
  by_move = changes_between(db, seen, Bookmark { ..seen, audience: moved_to }) else copy found
  own_cause: Cause = if moved_to == seen.audience { :service } else { :details }
  found.map(change => {
    is_revision = revised.has(change.id) and not by_move.any(it => it.id == change.id)
    Flag { change, cause: if is_revision { :revision } else { own_cause } }
  })
}

// The ids of the topics that each edition after `since` changed for them, with the service that
// they had on its day.
fn revised_topics(db: State, since: Int, current: Bookmark, started_on: Date) -> Set<Text> {
  var ids = Set<Text>()
  for edition in since + 1..=current.edition {
    day = db.editions.read(edition, it => time.date(it.published_at))
      else panic("no edition is removed")
    audience = Audience { ..current.audience, years: service.years(started_on, day) }
    previous = Bookmark { edition: edition - 1, audience }
    for change in changes_between(db, previous, Bookmark { edition, audience }) else [] {
      ids.add(change.id)
    }
  }

  ids
}

// Returns none unless both have a version.
fn changes_between(db: State, from: Bookmark, to: Bookmark) -> List<Change>? {
  changes.between(
    try db.version_in(from.edition, from.audience),
    try db.version_in(to.edition, to.audience),
  )
}

// Someone's first version has no flags, so their bookmark starts there.
pub fn start_bookmark(edit db: State, tx: Tx, id: Str, employment: Employment) {
  if db.bookmarks.has(id) { return }
  first = place_on(db, employment, time.date(tx.now)) else return
  access.add_bookmark(edit db, tx, id, first)
}

// Starts one for everyone who has just got their first version.
pub fn start_bookmarks(edit db: State, user: User, tx: Tx) {
  claim every id: Text { is_kept_or_started(old db, db, id, tx.now) }
  claim if succeeds {
    every id: Text {
      db.bookmarks.row(id) is not none or db.place_of(id, tx.now) is none
    }
  }

  everyone = access.all_employees(db, user)
  for at, (id, employee) in everyone {
    invariant every (done, _) in everyone[..at] {
      db.bookmarks.row(done) is not none or (old db).place_of(done, tx.now) is none
    }

    invariant every other: Text { is_kept_or_started(old db, db, other, tx.now) }

    start_bookmark(edit db, tx, id, employee.employment)
  }
}

spec fn is_kept_or_started(before: State, after: State, id: Text, now: Moment) -> Bool {
  identical(after.bookmarks.row(id), before.bookmarks.row(id))
    or (before.bookmarks.row(id) is none
      and after.bookmarks.row(id) is some(stored)
      and stored.owner == id
      and before.place_of(id, now) == state.inside(stored))
}
