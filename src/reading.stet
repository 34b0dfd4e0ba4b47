// An employee's own handbook, which always comes from the latest edition.
import calls { Seen }
import time
import time { Date }
import server/backend { Now, Tx, User }
import ../share/changes { Change }
import ../share/company
import ../share/company { Company }
import ../share/handbook { Audience }
import ../share/versions { Section }
import ./access
import ./account
import ./flags
import ./flags { Flag }
import ./past_versions
import ./readers
import ./readers { Reader }
import ./stamps
import ./stamps { FlagStamp, TextStamp, VersionKey }
import ./state
import ./state { Record, State, Version }

// The employee's details, in words.
pub data Profile { location: Text, contract: Text, years: Int }

// `text_stamp` is none once they've acknowledged their handbook.
pub data OwnVersion {
  profile: Profile,
  edition: Int,
  version_key: VersionKey,
  sections: List<Section>,
  flags: List<Flag>,
  stamp: FlagStamp?,
  text_stamp: TextStamp?,
}

// Why someone has nothing to read.
pub table Obstacle | message: Str {
  unpublished      | "The handbook hasn't been published yet."
  no_details       | "Your location, contract and start date haven't been recorded yet, so there's no version for you."
  not_covered      | "Your location or contract type is newer than the latest edition. You'll get your handbook with the next full edition."
}

pub type OwnHandbook = ready(OwnVersion) | waiting(Obstacle)

export query mine(user: User, db: State, now: Now) -> OwnHandbook {
  claim never uses access.open_draft

  // They get the latest edition for their own details today, whenever that has a version for them.
  claim if succeeds and db.latest_edition() > 0 {
    (result is :ready(_)) == (db.current_version(user.id, now) is not none)
  }

  claim if succeeds and result is :ready(version) {
    db.current_version(user.id, now) is some(current)
      and db.is_version(version.sections, current)
      and stamps.version_named(version.version_key) == current
  }

  // Their location and contract type have the names that they have in that edition.
  claim if succeeds and result is :ready(version) {
    db.current_version(user.id, now) is some(current)
      and db.editions.row(current.edition) is some(edition)
      and is_named_as_in(edition.handbook.company, version.profile, current.audience)
  }

  // Their flags compare today's version with the one at their own bookmark.
  claim if succeeds and result is :ready(version) {
    are_own_flags(version.flags.map(it => it.change), db, user.id, now)
  }

  // The stamp stands for just those flags, which the claim on `mark_read` relies on.
  claim if succeeds and result is :ready(version) {
    match version.stamp {
      some(stamp) => stamp.changes(db) == version.flags.map(it => it.change)
        and stamp.causes == version.flags.map(it => it.cause)
      none => version.flags.is_empty()
    }
  }

  own_handbook(db, user, time.date(now))
}

pub spec fn is_named_as_in(lists: Company, profile: Profile, audience: Audience) -> Bool {
  (any it in lists.locations { it.id == audience.location and it.name == profile.location })
    and any it in lists.contracts { it.id == audience.contract and it.name == profile.contract }
}

spec fn are_own_flags(shown: [Change], db: State, id: Text, now: Moment) -> Bool {
  if db.bookmarks.row(id) is some(stored) and db.current_version(id, now) is some(current) {
    flags.is_fair_between(shown, db, state.inside(stored).version(), current)
  }
}

export query flag_count(user: User, db: State, now: Now) -> Int {
  reader = readers.find(db, user, user.id, time.date(now)) else return 0
  flags.unread(db, reader.last_read, reader.current).size
}

// Fails with an Obstacle if this user has nothing to read.
pub fn as_reader(db: State, user: User, today: Date) -> Reader {
  if db.latest_edition() == 0 { fail Obstacle.unpublished }
  if not db.employees.has(user.id) { fail Obstacle.no_details }
  readers.find(db, user, user.id, today) else fail Obstacle.not_covered
}

// It has the names that the version's own edition gives.
pub fn profile_of(db: State, version: Version) -> Profile {
  Version { edition, audience } = version
  lists = db.editions.read(edition, it => copy it.handbook.company) else panic("it's a version")
  Profile {
    location: company.name_in(lists.locations, audience.location),
    contract: company.name_in(lists.contracts, audience.contract),
    years: audience.years,
  }
}

fn own_handbook(db: State, user: User, today: Date) -> OwnHandbook {
  reader = as_reader(db, user, today) catch Obstacle(obstacle) { return :waiting(obstacle) }
  flagged = flags.with_causes(db, reader)
  :ready(OwnVersion {
    profile: profile_of(db, reader.current),
    edition: reader.current.edition,
    version_key: stamps.key_of(reader.current),
    sections: db.known_sections(reader.current),
    flags: flagged,
    stamp: stamps.of_flags(db, reader, flagged),
    text_stamp: if reader.has_acknowledged { none } else { stamps.of_text(db, reader) },
  })
}

// ## Acknowledging
// `shown` is the key of the version on their page, which may be older than today's.

const has_changed = "Your handbook has changed again. Have another look first."

// Their first acknowledgement. `seen` is the stamp of the text that they were shown.
export mutation acknowledge(
  user: User,
  edit db: State,
  edit tx: Tx,
  seen: Seen<TextStamp>,
  shown: VersionKey,
) {
  claim changes_only_own(old db, db, tx, stamps.version_named(shown))

  reader =
    readers.find(db, user, tx.user_id, time.date(tx.now)) else fail calls.invalid(has_changed)
  if reader.has_acknowledged {
    if flags.unread(db, reader.last_read, reader.current).is_empty() { return }
    fail calls.invalid(has_changed)
  }

  seen.check_unchanged(stamps.of_text(db, reader), message: has_changed)
  add_record(edit db, tx, reader, stamps.version_named(shown))
}

// Each later one. `seen` is the stamp of the flags that they were shown, so one that has come since
// can't be cleared unread.
export mutation mark_read(
  user: User,
  edit db: State,
  edit tx: Tx,
  seen: Seen<FlagStamp>,
  shown: VersionKey,
) {
  claim if succeeds and not identical(db.bookmarks, old db.bookmarks) {
    are_own_flags(seen.value.changes(old db), old db, tx.user_id, tx.now)
  }

  claim changes_only_own(old db, db, tx, stamps.version_named(shown))

  reader = readers.find(db, user, tx.user_id, time.date(tx.now)) else return
  if not reader.has_acknowledged {
    fail calls.invalid("Read your whole handbook first, and acknowledge it at its end.")
  }

  stamp = stamps.of_flags(db, reader, flags.with_causes(db, reader)) else return
  seen.check_unchanged(stamp, message: has_changed)
  add_record(edit db, tx, reader, stamps.version_named(shown))
}

// Nothing is saved, or else their own bookmark is put at today's version, and they get one more
// record. That names the version that their page sent, which has all of today's passages.
spec fn changes_only_own(before: State, after: State, tx: Tx, shown: Version) -> Bool {
  key = before.next_record(tx.user_id)
  (identical(after.bookmarks, before.bookmarks) and identical(after.records, before.records))
    or (after.bookmarks.differs_only_at(before.bookmarks, tx.user_id)
      and after.bookmarks.row(tx.user_id) is some(stored)
      and stored.owner == tx.user_id
      and state.inside(stored).is_acknowledged
      and after.current_version(tx.user_id, tx.now) == state.inside(stored).version()
      and after.records.differs_only_at(before.records, key)
      and before.records.row(key) is none
      and after.records.row(key) is some(added)
      and added.owner == tx.user_id
      and state.inside(added).at == tx.now
      and state.inside(added).shown == shown
      and state.has_words_of(after, shown, state.inside(stored).version()))
}

// A caller can send any key, and could then open its record. So `shown` has to be one that they
// had.
fn add_record(edit db: State, tx: Tx, reader: Reader, shown: Version) {
  proved require db.current_version(tx.user_id, tx.now) == reader.current
  claim changes_only_own(old db, db, tx, shown)

  was_theirs = past_versions.from_bookmark(db, reader).has(shown)
  if not was_theirs or not flags.has_same_text(db, shown, reader.current) {
    fail calls.invalid(has_changed)
  }

  access.add_own_record(edit db, tx, Record {
    name: account.name_of(db, tx.user_id),
    at: tx.now,
    shown,
  })

  access.move_own_bookmark(edit db, tx, reader.current, is_acknowledged: true)
}
