// An employee's own handbook, which always comes from the latest edition.
import calls { Seen }
import time
import time { Date }
import server/backend { Now, Tx, User }
import ../share/changes { Change }
import ../share/company
import ../share/company { Company }
import ../share/handbook { Audience }
import ../share/versions { Section }
import ./access
import ./flags
import ./flags { Flag, Stamp }
import ./service
import ./state
import ./state { Bookmark, Employee, State }

// The employee's details, in words.
pub data Profile { location: Text, contract: Text, years: Int }

pub data OwnVersion {
  profile: Profile,
  edition: Int,
  sections: List<Section>,
  flags: List<Flag>,
  stamp: Stamp?,
}

// Why someone has nothing to read.
pub table Obstacle | message: Str {
  unpublished      | "The handbook hasn't been published yet."
  no_details       | "Your location, contract and start date haven't been recorded yet, so there's no version for you."
  not_covered      | "Your location or contract type is newer than the latest edition. You'll get your handbook with the next one."
}

pub type OwnHandbook = ready(OwnVersion) | waiting(Obstacle)

export query mine(user: User, db: State, now: Now) -> OwnHandbook {
  claim never uses access.open_draft

  // They get the latest edition for their own details today, whenever that has a version for them.
  claim if succeeds and db.latest_edition() > 0 {
    (result is :ready(_)) == (db.place_of(user.id, now) is not none)
  }

  claim if succeeds and result is :ready(version) {
    db.place_of(user.id, now) is some(current) and db.is_version(version.sections, current)
  }

  // Their location and contract type have the names that they have in that edition.
  claim if succeeds and result is :ready(version) {
    db.place_of(user.id, now) is some(current)
      and db.editions.row(current.edition) is some(edition)
      and is_named_as_in(edition.handbook.company, version.profile, current.audience)
  }

  // Their flags compare today's version with the one at their own bookmark.
  claim if succeeds and result is :ready(version) {
    are_own_flags(version.flags.map(it => it.change), db, user.id, now)
  }

  // The stamp stands for just those flags, which the claim on `mark_read` relies on.
  claim if succeeds and result is :ready(version) {
    match version.stamp {
      some(stamp) => stamp.changes(db) == version.flags.map(it => it.change)
        and stamp.causes == version.flags.map(it => it.cause)
      none => version.flags.is_empty()
    }
  }

  own_handbook(db, user, time.date(now))
}

spec fn is_named_as_in(lists: Company, profile: Profile, audience: Audience) -> Bool {
  (any it in lists.locations { it.id == audience.location and it.name == profile.location })
    and any it in lists.contracts { it.id == audience.contract and it.name == profile.contract }
}

spec fn are_own_flags(shown: [Change], db: State, id: Text, now: Moment) -> Bool {
  if db.bookmarks.row(id) is some(stored) and db.place_of(id, now) is some(current) {
    flags.is_fair_between(shown, db, state.inside(stored), current)
  }
}

export query flag_count(user: User, db: State, now: Now) -> Int {
  employee = access.employee(db, user, user.id) else return 0
  current = flags.place_on(db, employee.employment, time.date(now)) else return 0
  flags.unread(db, access.bookmark(db, user, user.id) else current, current).size
}

// Someone whom the latest edition has a version for.
pub data Reader { audience: Audience, employee: Employee, sections: List<Section> }

// Fails with an Obstacle if it has none for this user.
pub fn reader_on(db: State, user: User, today: Date) -> Reader {
  if db.latest_edition() == 0 { fail Obstacle.unpublished }
  employee = access.employee(db, user, user.id) else fail Obstacle.no_details
  audience = service.audience_on(employee.employment, today)
  sections = db.version_in(db.latest_edition(), audience) else fail Obstacle.not_covered
  Reader { audience, employee, sections }
}

fn own_handbook(db: State, user: User, today: Date) -> OwnHandbook {
  Reader { audience, employee, sections } = reader_on(db, user, today) catch Obstacle(obstacle) {
    return :waiting(obstacle)
  }

  edition = db.latest_edition()
  lists =
    db.editions.read(edition, it => copy it.handbook.company) else panic("they have a version")
  profile = Profile {
    location: company.name_in(lists.locations, audience.location),
    contract: company.name_in(lists.contracts, audience.contract),
    years: audience.years,
  }

  current = Bookmark { edition, audience }
  last_read = access.bookmark(db, user, user.id) else current
  flagged = flags.with_causes(db, last_read, current, employee, today)
  :ready(OwnVersion {
    profile,
    edition,
    sections,
    flags: flagged,
    stamp: flags.stamp(db, last_read, current, employee, today, flagged),
  })
}

// `seen` is the stamp of the flags that they were shown, so one that has come since can't be
// cleared unread.
export mutation mark_read(user: User, edit db: State, edit tx: Tx, seen: Seen<Stamp>) {
  claim if succeeds and not identical(db.bookmarks, old db.bookmarks) {
    are_own_flags(seen.value.changes(old db), old db, tx.user_id, tx.now)
  }

  // It changes no bookmark but their own, which it puts at today's version.
  claim identical(db.bookmarks, old db.bookmarks)
    or (db.bookmarks.differs_only_at(old db.bookmarks, tx.user_id)
      and db.bookmarks.row(tx.user_id) is some(stored)
      and stored.owner == tx.user_id
      and db.place_of(tx.user_id, tx.now) == state.inside(stored))

  employee = access.employee(db, user, tx.user_id) else return
  today = time.date(tx.now)
  current = flags.place_on(db, employee.employment, today) else return
  last_read = access.bookmark(db, user, tx.user_id) else current
  flagged = flags.with_causes(db, last_read, current, employee, today)
  stamp = flags.stamp(db, last_read, current, employee, today, flagged) else return
  seen.check_unchanged(stamp, message: "Your handbook has changed again. Have another look first.")
  access.move_own_bookmark(edit db, tx, current)
}
