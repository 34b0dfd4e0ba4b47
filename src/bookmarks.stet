// Starting someone's bookmark. After that, only their own acknowledgement moves it (reading.stet).
import time
import server/backend { Tx, User }
import ../share/employment { Employment }
import ./access
import ./readers
import ./state
import ./state { State }

// Someone's first version has no flags, so their bookmark starts there.
pub fn start(edit db: State, tx: Tx, id: Str, employment: Employment) {
  if db.bookmarks.has(id) { return }
  first = readers.version_on(db, employment, time.date(tx.now)) else return
  access.add_bookmark(edit db, tx, id, first)
}

// For someone who is accepting their invitation. They never had the version at their bookmark, so
// their first is today's, or else the next that they get.
pub fn start_afresh(edit db: State, tx: Tx) {
  require tx.caller_id.is_empty()  // Nobody who is signed in can clear their flags this way.
  claim if db.employees.row(tx.user_id) is not none {
    db.bookmarks.row(tx.user_id).map(it => state.inside(it).version())
      == db.current_version(tx.user_id, tx.now)
  }

  employee = access.open_own(tx, db.employees.get(tx.user_id) else return)
  match readers.version_on(db, employee.employment, time.date(tx.now)) {
    some(first) => access.move_own_bookmark(edit db, tx, first, is_acknowledged: false)
    none => access.remove_own_bookmark(edit db, tx)
  }
}

// Starts one for everyone who has just got their first version.
pub fn start_for_everyone(edit db: State, user: User, tx: Tx) {
  claim every id: Text { is_kept_or_started(old db, db, id, tx.now) }
  claim if succeeds {
    every id: Text {
      db.bookmarks.row(id) is not none or db.current_version(id, tx.now) is none
    }
  }

  everyone = access.all_employees(db, user)
  for at, (id, employee) in everyone {
    invariant every (done, _) in everyone[..at] {
      db.bookmarks.row(done) is not none or (old db).current_version(done, tx.now) is none
    }

    invariant every other: Text { is_kept_or_started(old db, db, other, tx.now) }

    start(edit db, tx, id, employee.employment)
  }
}

spec fn is_kept_or_started(before: State, after: State, id: Text, now: Moment) -> Bool {
  identical(after.bookmarks.row(id), before.bookmarks.row(id))
    or (before.bookmarks.row(id) is none
      and after.bookmarks.row(id) is some(stored)
      and stored.owner == id
      and before.current_version(id, now) == state.inside(stored).version()
      and not state.inside(stored).is_acknowledged)
}
