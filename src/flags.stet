// Which topics are flagged for someone. Each employee has a bookmark at the version that they last
// read, and a topic is flagged where today's version says something else. So a revision for other
// people flags nothing, and nor does one that was taken back before they looked.
import ../share/changes
import ../share/changes { Change }
import ../share/versions { Section }
import ./causes
import ./causes { Cause }
import ./lineage
import ./lineage { NewIds }
import ./readers { Reader }
import ./state
import ./state { State, Version }

pub data Flag { change: Change, cause: Cause }

// The brief's rule, for someone who read `before` and now has `after`.
pub spec fn is_fair(found: [Change], before: [Section], after: [Section]) -> Bool {
  (every change in found {
    changes.quotes(change, before, after) and change.before != change.after
  })
    and (found.is_empty() or not changes.say_the_same(before, after))
    and flags_no_old_words(found, before)
    and flags_all_new_words(found, before, after)
}

// A topic isn't flagged with the words that they read there.
spec fn flags_no_old_words(found: [Change], before: [Section]) -> Bool {
  every change in found {
    every earlier in before { earlier.id != change.id or change.after != earlier.text }
  }
}

// Today's words are flagged, unless they read them in that topic, or in one that has since been
// deleted, of which this may be the rewriting.
spec fn flags_all_new_words(found: [Change], before: [Section], after: [Section]) -> Bool {
  every later in after {
    (any earlier in before {
      earlier.text == later.text
        and (earlier.id == later.id or not any it in after { it.id == earlier.id })
    }) or any change in found { change.id == later.id and change.after == later.text }
  }
}

// Whether `found` is fair to someone who has read one of these versions, and now has the other.
pub spec fn is_fair_between(
  found: [Change],
  db: State,
  last_read: Version,
  current: Version,
) -> Bool {
  if db.sections_of(last_read) returns some(before)
      and db.sections_of(current) returns some(after) {
    is_fair(found, before, after)
  }
}

pub fn unread(db: State, last_read: Version, current: Version) -> List<Change> {
  unread_given(db, last_read, current, lineage.new_ids(db, last_read.edition, current.edition))
}

// The same, for a caller that already knows which topics have been written again in between.
pub fn unread_given(
  db: State,
  last_read: Version,
  current: Version,
  new_ids: NewIds,
) -> List<Change> {
  claim is_fair_between(result, db, last_read, current)
  claim if result.is_empty() and state.is_readable(db.editions, current) {
    state.has_words_of(db, last_read, current)
  }

  if last_read == current { return [] }
  (before, after) = (db.known_sections(last_read), db.known_sections(current))
  changes.between(lineage.as_read(before, new_ids, after), after)
}

// Whether nothing would be flagged for someone who had read `earlier`.
pub fn has_same_text(db: State, earlier: Version, current: Version) -> Bool {
  state.has_words_of(db, earlier, current) and unread(db, earlier, current).is_empty()
}

pub fn with_causes(db: State, reader: Reader) -> List<Flag> {
  claim is_fair_between(result.map(it => it.change), db, reader.last_read, reader.current)
  claim result.map(it => it.change) == unread(db, reader.last_read, reader.current)

  found = unread(db, reader.last_read, reader.current)
  if found.is_empty() { return [] }
  by_topic = causes.by_topic(db, reader)
  found.map(change => {
    // Only an edition adds a topic or removes one.
    is_reworded = change.before is not none and change.after is not none
    Flag {
      change,
      cause: if is_reworded { by_topic.get(change.id) else :revision } else { :revision },
    }
  })
}
