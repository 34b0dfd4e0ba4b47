// What an employee's page sends back to say what it showed, since the text may not fit in a
// request. Editions never change, so a stamp that names versions can't come to stand for other
// words.
import ../share/changes { Change }
import ../share/handbook { Audience }
import ./causes { Cause }
import ./flags
import ./flags { Flag }
import ./lineage
import ./past_versions
import ./readers { Reader }
import ./state { State, Version }

part stamps_proof

// ## A version

// A Version as calls send it, which keeps the saved type out of the page. The page only compares
// keys and sends them back. It's a tuple since that's what pages already send, and only the next
// two functions look inside.
pub type VersionKey = (Int, Text, Text, Int)

pub fn key_of(version: Version) -> VersionKey {
  Audience { location, contract, years } = version.audience
  (version.edition, location, contract, years)
}

pub fn version_named(key: VersionKey) -> Version {
  (edition, location, contract, years) = key
  Version { edition, audience: Audience { location, contract, years } }
}

// ## Someone's whole text, for "I have read my handbook"

// It names the first of their versions that had today's text, so it stays the same through a new
// heading, or an edition that changes only other people's passages.
pub type TextStamp = distinct VersionKey

pub fn of_text(db: State, reader: Reader) -> TextStamp {
  had = past_versions.from_bookmark(db, reader)
  first = had.first_where(it => flags.has_same_text(db, it, reader.current))
  TextStamp(key_of(first else reader.current))
}

// ## Their flags, for Mark as read

// It names two versions that differ in just the ways that are flagged. Those don't say what came
// between them, so it has each flag's cause too.
pub data FlagStamp { last_read: VersionKey, changed: VersionKey, causes: List<Cause> }

pub spec fn FlagStamp.changes(self, db: State) -> List<Change> {
  flags.unread(db, version_named(@last_read), version_named(@changed))
}

// It names the first of their versions that had today's flags, so it stays the same through an
// edition that changes only other people's passages. It's none if nothing is flagged.
pub fn of_flags(db: State, reader: Reader, flagged: [Flag]) -> FlagStamp? {
  claim (result is none) == flags.unread(db, reader.last_read, reader.current).is_empty()
  claim if result is some(made) {
    made.changes(db) == flags.unread(db, reader.last_read, reader.current)
  }

  claim if result is some(made) { made.causes == flagged.map(it => it.cause) }

  Reader { last_read, current, .. } = reader
  found = flags.unread(db, last_read, current)
  if found.is_empty() { return none }

  first = past_versions.from_bookmark(db, reader).first_where(version => {
    has_new_words(db, version, found) and flags.unread(db, last_read, version) == found
  })

  FlagStamp {
    last_read: key_of(last_read),
    changed: key_of(first else current),
    causes: flagged.map(it => it.cause),
  }
}

// This is much quicker than `flags.unread`, which may follow a topic through every edition.
fn has_new_words(db: State, version: Version, found: [Change]) -> Bool {
  sections = db.sections_of(version) else return false
  found.all(change => sections.first_where(it => it.id == change.id)?.text == change.after)
}
