// Which topics are flagged for someone. Each employee has a bookmark at the version that they last
// read, and a topic is flagged where today's version says something else. So a revision for other
// people flags nothing, and nor does one that was taken back before they looked.
import time
import time { Date }
import server/backend { Tx }
import ../share/changes
import ../share/changes { Change }
import ../share/employment { Employment }
import ./access
import ./service
import ./state { Bookmark, State }

pub table Cause | label: Str {
  revision      | "Revised"
  service       | "Changed with your service"
  details       | "Changed with your details"
}

pub data Flag { change: Change, cause: Cause }

// Where their bookmark would be if they were up to date. It's none if they have nothing to read.
pub fn place_on(db: State, employment: Employment, day: Date) -> Bookmark? {
  place = Bookmark { edition: db.latest_edition(), audience: service.audience_on(employment, day) }
  if db.version_in(place.edition, place.audience) is none { none } else { place }
}

pub fn between(db: State, seen: Bookmark, current: Bookmark) -> List<Flag> {
  if seen == current { return [] }
  before = db.version_in(seen.edition, seen.audience) else panic("a bookmark has a version")
  after = db.version_in(current.edition, current.audience) else panic("a bookmark has a version")

  // What would have changed for them even if nothing had been published since.
  regardless = changes.between(before, db.version_in(seen.edition, current.audience) else after)
  has_moved = seen.audience.location != current.audience.location
    or seen.audience.contract != current.audience.contract
  own_cause: Cause = if has_moved { :details } else { :service }
  changes.between(before, after).map(change => Flag {
    change,
    cause: if regardless.any(it => it.id == change.id) { own_cause } else { :revision },
  })
}

// Someone's first version has no flags, so their bookmark starts there.
pub fn start_bookmark(edit db: State, tx: Tx, id: Str, employment: Employment) {
  if db.bookmarks.has(id) { return }
  first = place_on(db, employment, time.date(tx.now)) else return
  access.add_bookmark(edit db, tx, id, first)
}
