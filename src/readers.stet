// Where someone stands on one day: the version that they have, and the one that they last read.
import time { Date }
import server/backend { User }
import ../share/employment { Employment }
import ./access
import ./service
import ./state
import ./state { Employee, State, Version }

// Someone whom the latest edition has a version for. `last_read` is the version at their bookmark,
// and `has_acknowledged` counts from when their details were recorded.
pub data Reader {
  employee: Employee,
  today: Date,
  current: Version,
  last_read: Version,
  has_acknowledged: Bool,
}

// It's none if they have nothing to read.
pub fn find(db: State, user: User, id: Str, today: Date) -> Reader? {
  employee = try access.employee(db, user, id)
  current = try version_on(db, employee.employment, today)
  bookmark = access.bookmark(db, user, id)
  Reader {
    employee,
    today,
    current,
    last_read: bookmark?.version() else current,
    has_acknowledged: bookmark?.is_acknowledged == true,
  }
}

// What the latest edition gives on that day to someone with these details, if anything.
pub fn version_on(db: State, employment: Employment, day: Date) -> Version? {
  version = Version { edition: db.latest_edition(), audience: service.audience_on(employment, day) }
  if state.has_version(db.editions, version) { version } else { none }
}
