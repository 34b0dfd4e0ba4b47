// Who is mailed about an edition that has just come out.
import time { Date }
import server/backend { User }
import server/members { Member }
import ../share/changes
import ../share/traces
import ./lineage { Memo }
import ./readers
import ./readers { Reader }
import ./readership
import ./state { State, Version }

// Whether the latest edition is news to them, and leaves them something to acknowledge.
pub fn should_hear(db: State, user: User, member: Member, today: Date, edit memo: Memo) -> Bool {
  claim if succeeds and result { not member.invited and not member.disabled }

  // Nobody hears of an edition that gives them each topic in the same words as the last one did.
  claim if succeeds and result {
    db.current_version(member.id, today.start_of_day()) is some(current)
      and not says_the_same_as_last(db, current)
  }

  if not readership.can_read(member) { return false }
  reader = readers.find(db, user, member.id, today) else return false
  is_news(db, reader, edit memo) and readership.standing_of(db, reader, edit memo).needs_attention()
}

// Whether the latest edition changed their text, or gave them a version where the one before it had
// none.
fn is_news(db: State, reader: Reader, edit memo: Memo) -> Bool {
  claim if says_the_same_as_last(db, reader.current) { not result }

  Reader { last_read, current, .. } = reader
  before = db.sections_of(Version { ..current, edition: current.edition - 1 }) else return true
  after = db.known_sections(current)
  if changes.between(before, after).is_empty() { return false }

  // A topic that seems to have gone may have been written again.
  not traces.changes_in_next(before, memo.given_by_latest(db, last_read.edition), after).is_empty()
}

spec fn says_the_same_as_last(db: State, current: Version) -> Bool {
  db.sections_of(Version { ..current, edition: current.edition - 1 }) is some(before)
    and db.sections_of(current) is some(after)
    and changes.say_the_same(before, after)
}
