// What differs between two versions that one person reads. Only their text counts, so a change to a
// passage's conditions, to a heading or to the order of the topics isn't one. Topics go by their
// ids, so one that has been written again has to be given its new id first, as src/lineage.stet
// does.
import ./handbook { Title }
import ./versions { Section }

// `before` is none for a new topic, and `after` for one that has gone.
pub data Change { key id: Text, title: Title, before: Text?, after: Text? }

// Its words come from these versions, and it says that a topic has gone only if it has.
pub spec fn quotes(change: Change, before: [Section], after: [Section]) -> Bool {
  (change.before is none or any earlier in before { change.before == earlier.text })
    and match change.after {
      some(text) => any later in after { later.id == change.id and later.text == text }
      none => not any later in after { later.id == change.id }
    }
}

// They have the same topics, each with the same words.
pub spec fn say_the_same(before: [Section], after: [Section]) -> Bool {
  (every a in after {
    any b in before { a.id == b.id and a.text == b.text }
  })
    and every b in before {
      any a in after { a.id == b.id }
    }
}

pub fn between(before: [Section], after: [Section]) -> List<Change> {
  // Nothing is flagged unless its text differs.
  claim every change in result { change.before != change.after }
  claim every change in result {
    every earlier in before { earlier.id != change.id or change.after != earlier.text }
  }

  // No flag makes anything up.
  claim every change in result { quotes(change, before, after) }

  // Nothing at all is flagged if each topic says what it did, in any order and under any title.
  claim if say_the_same(before, after) { result.is_empty() }

  // Text that they haven't had on a topic is always flagged, and so is a topic that has gone.
  claim every later in after {
    (any b in before { b.id == later.id and b.text == later.text })
      or any change in result { change.id == later.id and change.after == later.text }
  }

  claim every earlier in before {
    (any a in after { a.id == earlier.id })
      or any change in result { change.id == earlier.id and change.after is none }
  }

  after.filter_map(later => rewording(later, before))
    + before.filter_map(earlier => removal(earlier, after))
}

fn rewording(later: Section, before: [Section]) -> Change? {
  if before.any(it => it.id == later.id and it.text == later.text) { return none }
  earlier = before.first_where(it => it.id == later.id)
  Change { id: later.id, title: later.title, before: earlier?.text, after: later.text }
}

fn removal(earlier: Section, after: [Section]) -> Change? {
  if after.any(it => it.id == earlier.id) { return none }
  Change { id: earlier.id, title: earlier.title, before: earlier.text, after: none }
}
