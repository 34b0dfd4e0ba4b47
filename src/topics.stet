// The draft's topics, for writers and owners.
import calls { Edit, Seen }
import server/backend { Tx, User }
import ../share/company { Company }
import ../share/handbook { Handbook, Title, Topic }
import ../share/prose
import ./access
import ./account
import ./fingerprint
import ./state { DraftTopic, State }

pub data TopicPage {
  topic: Topic,
  fingerprint: Text,
  company: Company,
  editor: Text,
  edited_at: Moment,
}

export query draft(user: User, db: State) -> Handbook { access.draft(db, user) }

export query one(user: User, db: State, id: Text) -> TopicPage {
  DraftTopic { topic, editor_id, edited_at, .. } = access.draft_topic(db, user, id)
  TopicPage {
    fingerprint: fingerprint.of(topic),
    topic,
    company: db.company(),
    editor: account.name_of(db, editor_id),
    edited_at,
  }
}

// Returns the new topic's id.
export mutation add(user: User, edit db: State, edit tx: Tx, title: Title) -> Text {
  id = tx.new_id()
  append(edit db, user, tx, Topic { id, title: free_title(db, user, id, title) })
  id
}

export mutation rename(
  user: User,
  edit db: State,
  edit tx: Tx,
  id: Text,
  title: Edit<Title>,
) -> Title {
  var saved = access.draft_topic(db, user, id)
  saved.topic.title = free_title(db, user, id, title.over(saved.topic.title))
  save_edit(edit db, tx, saved)
  saved.topic.title
}

// Puts a topic just before another, or else last.
export mutation move(user: User, edit db: State, edit tx: Tx, id: Text, before: Text?) {
  moved = access.draft_topic(db, user, id)
  var ordered = access.draft_topics(db, user).filter(it => it.topic.id != id)
  ordered.insert(ordered.find_where(it => it.topic.id == before) else ordered.size, moved)
  for position, saved in ordered {
    if saved.position != position {
      access.save_draft_topic(edit db, tx, DraftTopic { ..saved, position })
    }
  }
}

// `seen` is the topic's fingerprint, so nobody deletes a passage that was added or edited while
// they were deciding.
export mutation remove(user: User, edit db: State, edit tx: Tx, id: Text, seen: Seen<Text>) {
  seen.check_unchanged(fingerprint.of(access.draft_topic(db, user, id).topic))
  access.remove_draft_topic(edit db, tx, id)
}

pub fn append(edit db: State, user: User, tx: Tx, topic: Topic) {
  position = (access.draft_topics(db, user).last()?.position else -1) + 1
  saved = DraftTopic { topic, position, editor_id: user.id, edited_at: tx.now }
  access.save_draft_topic(edit db, tx, saved)
}

// Saves a topic, and records who changed it.
pub fn save_edit(edit db: State, tx: Tx, saved: DraftTopic) {
  edited = DraftTopic { ..saved, editor_id: tx.user_id, edited_at: tx.now }
  access.save_draft_topic(edit db, tx, edited)
}

// Returns the title as it's to be saved, and refuses one that another topic has.
fn free_title(db: State, user: User, id: Str, typed: Str) -> Title {
  others = access.draft_topics(db, user).filter(it => it.topic.id != id)
  title = Title.of(prose.single_spaced(typed)) else fail calls.invalid("Enter a title.")
  if others.any(it => prose.is_same_name(it.topic.title, title)) {
    fail calls.invalid("There's already a topic called {prose.isolated(title)}.")
  }

  title
}
