// Who is mailed about an edition that has just come out.
import time { Date }
import server/backend { User }
import server/members { Member }
import ../share/changes
import ./lineage { NextEdition, SinceRead }
import ./readers
import ./readers { Reader }
import ./readership
import ./state { State, Version }

// Returns their ids.
pub fn people_to_mail(db: State, user: User, everyone: [Member], today: Date) -> List<Text> {
  latest = db.latest_edition()
  var since_read = SinceRead()
  var published = db.editions.read(latest, it => NextEdition(latest - 1, it.handbook.topics))
    else panic("an edition has just come out")
  everyone
    .filter(it => should_hear(db, user, it, today, edit published, edit since_read))
    .map(it => Text(it.id))
}

// Whether the latest edition is news to them, and leaves them something to acknowledge.
fn should_hear(
  db: State,
  user: User,
  member: Member,
  today: Date,
  edit published: NextEdition,
  edit since_read: SinceRead,
) -> Bool {
  claim if succeeds and result { not member.invited and not member.disabled }

  // Nobody hears of an edition that gives them each topic in the same words as the last one did.
  claim if succeeds and result {
    db.current_version(member.id, today.start_of_day()) is some(current)
      and not says_the_same_as_last(db, current)
  }

  if not readership.can_read(member) { return false }
  reader = readers.find(db, user, member.id, today) else return false
  is_news(db, reader, edit published)
    and readership.standing_of(db, reader, edit since_read).needs_attention()
}

// Whether the latest edition changed their text, or gave them a version where the one before it had
// none.
fn is_news(db: State, reader: Reader, edit published: NextEdition) -> Bool {
  claim if says_the_same_as_last(db, reader.current) { not result }

  Reader { last_read, current, .. } = reader
  before = db.sections_of(Version { ..current, edition: current.edition - 1 }) else return true
  after = db.known_sections(current)
  if changes.between(before, after).is_empty() { return false }

  // A topic that seems to have gone may have been written again.
  not published.changes_for(db, last_read.edition, before, after).is_empty()
}

spec fn says_the_same_as_last(db: State, current: Version) -> Bool {
  db.sections_of(Version { ..current, edition: current.edition - 1 }) is some(before)
    and db.sections_of(current) is some(after)
    and changes.say_the_same(before, after)
}
