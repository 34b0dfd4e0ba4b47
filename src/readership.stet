// What the owner is told about the handbook's readers.
import time
import time { Date }
import server/backend { Now, Staff, User }
import server/members { Member }
import ../share/handbook { Audience, Handbook }
import ../share/versions
import ./access
import ./account
import ./flags
import ./lineage { NextEdition, SinceRead }
import ./readers
import ./readers { Reader }
import ./service
import ./state { database, State, Version }

// `unread` is for someone who has acknowledged. It counts their flags, which may be none.
pub type Standing = no_details | unpublished | not_covered | not_acknowledged | unread(Int)

pub fn standing(
  db: State,
  user: User,
  member: Member,
  today: Date,
  edit since_read: SinceRead,
) -> Standing {
  claim if succeeds and member.invited { result is not :unread(_) }

  // Someone who is up to date has acknowledged a version with every passage that they have today.
  claim if succeeds and result is :unread(0) {
    db.bookmarks.row(member.id) is some(stored)
      and state.inside(stored).is_acknowledged
      and db.current_version(member.id, today.start_of_day()) is some(current)
      and state.has_words_of(db, state.inside(stored).version(), current)
  }

  reader = readers.find(db, user, member.id, today) else {
    if not db.employees.has(member.id) { return :no_details }
    return if db.latest_edition() == 0 { :unpublished } else { :not_covered }
  }

  prove db.current_version(member.id, today.start_of_day()) == reader.current
  if member.invited { :not_acknowledged } else { standing_of(db, reader, edit since_read) }
}

// For someone who has accepted their invitation.
pub fn standing_of(db: State, reader: Reader, edit since_read: SinceRead) -> Standing {
  Reader { last_read, current, has_acknowledged, .. } = reader
  if not has_acknowledged { return :not_acknowledged }
  count =
    flags.unread_given(db, last_read, current, since_read.ids_in_latest(db, last_read.edition)).size
  :unread(count)
}

// The list of people asks for everyone's standing, so one panic would hide them all. Nothing calls
// this. It's proved that there's none in any state that the store's invariants let through.
pub fn standing_never_panics(
  db: State,
  user: User,
  member: Member,
  today: Date,
  edit since_read: SinceRead,
) {
  proved require db.has_readable_bookmarks()
  claim never panics

  _ = standing(db, user, member, today, edit since_read)
}

pub fn Standing.needs_attention(self) -> Bool {
  self is :not_acknowledged or (self is :unread(count) and count > 0)
}

// Invitees and disabled accounts can't sign in, so they're neither counted nor mailed.
pub fn can_read(member: Member) -> Bool { not member.invited and not member.disabled }

// What publishing a handbook today would do. It leaves out invitees and disabled accounts.
pub data Impact {
  readers: Int = 0,
  waiting: Int = 0,  // those who have no version now
  changed: Int = 0,  // those whose text would differ
  names_by_topic: Map<Text, List<Text>> = Map(),
}

export query impact(staff: Staff, now: Now) -> Impact {
  (db, user) = (database.state(), User.of_staff(staff))
  impact_of(db, user, access.draft(db, user), time.date(now))
}

pub fn impact_of(db: State, user: User, draft: Handbook, today: Date) -> Impact {
  latest = db.latest_edition()
  var found = Impact {}, next = NextEdition(latest, draft.topics)
  for (audience, last_read), names in names_by_group(db, user, today) {
    found.readers += names.size
    before = db.sections_of(Version { edition: latest, audience }) else {
      found.waiting += names.size
      continue
    }

    // A draft with a gap for them would change nothing, since it can't be published.
    after = versions.version_for(draft, audience) else continue
    theirs = next.changes_for(db, last_read, before, after)
    if not theirs.is_empty() { found.changed += names.size }

    // A topic that has gone may share its title with one that has changed.
    for title in Set.of(theirs.map(it => Text(it.title))) {
      found.names_by_topic.get_or_insert(title, []).extend(names)
    }
  }

  found
}

// People are told the same if they have the same audience, and last read the same edition.
fn names_by_group(db: State, user: User, today: Date) -> Map<(Audience, Int), List<Text>> {
  var names = Map<(Audience, Int), List<Text>>()
  for (id, employee) in access.all_employees(db, user) {
    if database.members().get(id) is some(member) and not can_read(member) { continue }

    audience = service.audience_on(employee.employment, today)
    last_read = access.bookmark(db, user, id)?.edition else db.latest_edition()
    names.get_or_insert((audience, last_read), []).push(account.name_of(db, id))
  }

  names
}
