// Publishing one topic of the draft, without waiting for the rest. The new edition keeps the latest
// one's locations and contract types, since its other topics were checked only for those.
import calls { Seen }
import time
import server/backend { Now, Staff, Tx, User }
import ../share/company { Company }
import ../share/coverage
import ../share/handbook { Audience, Handbook, Topic }
import ../share/prose
import ../share/versions
import ./access
import ./fingerprint
import ./handbook_mail
import ./publishing
import ./publishing { EditionNote }
import ./readership
import ./readership { Impact }
import ./state
import ./state { database, State, Version }

// All that the owner's decision depends on. `edition` is the latest one's number.
pub data TopicStamp { edition: Int, fingerprint: Text, edited_at: Moment }

// The latest edition, and the topic as the draft has it.
data Proposal { latest: Handbook, topic: Topic, stamp: TopicStamp }

fn propose(db: State, user: User, id: Str) -> Proposal {
  saved = access.draft_topics(db, user).first_where(it => it.topic.id == id)
    else fail calls.not_found("That topic has been deleted.")
  latest = access.latest_handbook(db, user) else fail calls.not_found(is_new)
  if latest.topic(id) is none { fail calls.not_found(is_new) }
  stamp = TopicStamp {
    edition: db.latest_edition(),
    fingerprint: fingerprint.of(saved.topic),
    edited_at: saved.edited_at,
  }

  Proposal { latest, topic: saved.topic, stamp }
}

const is_new = "That topic is new, so it has to wait for a full edition."

// What the owner looks at before confirming. `refusal` says why they can't, if they can't.
pub data TopicReview {
  published: Topic,
  published_lists: Company,
  drafted: Topic,
  drafted_lists: Company,
  stamp: TopicStamp,
  impact: Impact,
  refusal: Text?,
  can_mail: Bool,
}

export query review(staff: Staff, now: Now, id: Text) -> TopicReview {
  (db, user) = (database.state(), User.of_staff(staff))
  Proposal { latest, topic, stamp } = propose(db, user, id)
  TopicReview {
    published: latest.topic(id) else panic("only a published topic is proposed"),
    published_lists: latest.company,
    drafted: topic,
    drafted_lists: db.company(),
    stamp,
    impact: readership.impact_of(db, user, latest.with_topic(topic), time.date(now)),
    refusal: refusal(latest, topic),
    can_mail: handbook_mail.is_set_up(),
  }
}

// Returns the new edition's number.
export mutation publish(
  user: User,
  edit db: State,
  edit tx: Tx,
  id: Text,
  seen: Seen<TopicStamp>,
  note: EditionNote,
) -> Int {
  // It follows the edition that the owner was shown, and has the topic that they asked for.
  claim if succeeds {
    seen.value.edition == old db.latest_edition()
      and result == db.latest_edition()
      and (old db).editions.row(seen.value.edition) is some(last)
      and db.editions.row(result) is some(next)
      and any saved in state.in_order((old db).draft.all().values().map(it => state.inside(it))) {
        saved.topic.id == id
          and saved.edited_at == seen.value.edited_at
          and next.handbook.topics.has(saved.topic)
          and state.has_just(next.handbook, saved.topic, last.handbook)
          and has_own_title(saved.topic, next.handbook)
      }
  }

  // Whoever they are, each other topic that someone gets is one that the last edition gave them.
  claim if succeeds {
    every audience: Audience {
      if db.sections_of(Version { edition: result, audience }) is some(sections) {
        (old db).editions.row(seen.value.edition) is some(last) and every i, section in sections {
          section.id == id or versions.is_theirs(section, last.handbook.topics[i], audience)
        }
      }
    }
  }

  access.permit(tx.role, :manage)
  Proposal { latest, topic, stamp } = propose(db, user, id)
  seen.check_unchanged(stamp, message: changed_meanwhile)
  if refusal(latest, topic) is some(reason) { fail calls.invalid(reason) }
  book = latest.with_topic(topic)
  prove db.is_revised_in_one_topic(book)
  publishing.add_edition(edit db, user, edit tx, book, note)
}

const changed_meanwhile = "This topic has been edited, or another edition has come out, since you saw it. Look it over, and publish again."

spec fn has_own_title(topic: Topic, book: Handbook) -> Bool {
  every other in book.topics {
    other.id == topic.id or not prose.is_same_name(other.title, topic.title)
  }
}

fn refusal(latest: Handbook, topic: Topic) -> Text? {
  claim (result is none)
    == (latest.with_topic(topic) != latest
      and has_own_title(topic, latest)
      and coverage.is_publishable(latest.with_topic(topic)))

  (book, title) = (latest.with_topic(topic), prose.isolated(topic.title))
  if book == latest {
    return "Nothing in {title} has changed since the last edition."
  }

  others = latest.topics.filter(it => it.id != topic.id)
  if others.first_where(it => prose.is_same_name(it.title, topic.title)) is some(other) {
    return "The latest edition has another topic called {prose.isolated(other.title)}, so the title {title} has to wait."
  }

  if coverage.is_publishable(book) { none } else { publishing.first_fault(book) }
}
