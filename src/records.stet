// The records of what each person has acknowledged. They're only for that person and the owners.
import calls
import server/backend { User }
import ../share/versions { Section }
import ./access
import ./account
import ./reading
import ./reading { Profile }
import ./roles { Role }
import ./state
import ./state { Record, State }

// `number` counts one person's records from 1.
pub data Summary { key number: Int, at: Moment, edition: Int, profile: Profile }

// `records` has the newest first.
pub data RecordList { person_id: Text, name: Text, records: List<Summary> }

export query mine(user: User, db: State) -> RecordList { list_for(db, user, user.id) }

export query list(user: User, db: State, person_id: Text) -> RecordList {
  list_for(db, user, person_id)
}

fn list_for(db: State, user: User, id: Str) -> RecordList {
  claim if succeeds { id == user.id or user.role >= Role.owner.rank() }

  records = access.records(db, user, id).map(((number, record)) => summary(db, number, record))
  name = db.names.get(id) else fail calls.not_found("That person has been removed.")
  RecordList { person_id: id, name, records }
}

pub data OpenRecord {
  summary: Summary,
  sections: List<Section>,
  name_then: Text,
  name_now: Text,
  is_mine: Bool,
}

export query one(user: User, db: State, person_id: Text, number: Int) -> OpenRecord {
  claim never uses access.open_draft
  claim if succeeds { person_id == user.id or user.role >= Role.owner.rank() }
  claim if succeeds {
    db.records.row((person_id, number)) is some(stored) and shows(result, state.inside(stored), db)
  }

  record =
    access.record(db, user, person_id, number) else fail calls.not_found("There's no such record.")
  OpenRecord {
    summary: summary(db, number, record),
    sections: db.sections_of(record.shown) else panic("a record names a version"),
    name_then: record.name,
    name_now: account.name_of(db, person_id),
    is_mine: person_id == user.id,
  }
}

// It has every heading and passage of the version that was recorded, and that edition's names.
spec fn shows(opened: OpenRecord, record: Record, db: State) -> Bool {
  Summary { at, edition, profile, .. } = opened.summary
  (at, edition, profile.years) == (record.at, record.shown.edition, record.shown.audience.years)
    and db.is_version(opened.sections, record.shown)
    and db.editions.row(edition) is some(published)
    and reading.is_named_as_in(published.handbook.company, profile, record.shown.audience)
}

fn summary(db: State, number: Int, record: Record) -> Summary {
  profile = reading.profile_of(db, record.shown)
  Summary { number, at: record.at, edition: record.shown.edition, profile }
}
