// Publishing the draft as a new edition, and the editions that there have been.
import calls { Seen }
import server/backend { Tx, User }
import ../share/coverage
import ../share/handbook { Handbook }
import ../share/problems
import ../share/prose
import ../share/wording
import ./access
import ./account
import ./bookmarks
import ./handbook_mail
import ./state
import ./state { Edition, State }

pub type EditionNote = state.EditionNote

// What the owner looks at before publishing. `refusal` says why they can't, if they can't.
pub data Review {
  draft: Handbook,
  draft_revision: Int,
  published: Handbook?,
  refusal: Text?,
  can_mail: Bool,
}

export query review(user: User, db: State) -> Review {
  (draft, published) = (access.draft(db, user), access.latest_handbook(db, user))
  Review {
    draft,
    draft_revision: db.draft_revision,
    published,
    refusal: refusal(draft, published),
    can_mail: handbook_mail.is_set_up(),
  }
}

// Returns the new edition's number. `seen` is the draft's revision in the review, so nothing that a
// writer has saved since then goes out unread.
export mutation publish(
  user: User,
  edit db: State,
  edit tx: Tx,
  seen: Seen<Int>,
  note: EditionNote,
) -> Int {
  claim if succeeds {
    seen.value == old db.draft_revision and result == db.latest_edition()
  }

  access.permit(tx.role, :manage)
  seen.check_unchanged(db.draft_revision, message: changed_meanwhile)
  draft = access.draft(db, user)
  if refusal(draft, access.latest_handbook(db, user)) is some(reason) { fail calls.invalid(reason) }
  add_edition(edit db, user, edit tx, draft, note)
}

// Returns its number.
pub fn add_edition(
  edit db: State,
  user: User,
  edit tx: Tx,
  book: Handbook,
  note: EditionNote,
) -> Int {
  number = db.latest_edition() + 1
  edition = Edition { handbook: book, note, publisher_id: tx.user_id, published_at: tx.now }
  db.editions.insert(number, edition)
  bookmarks.start_for_everyone(edit db, user, tx)
  handbook_mail.announce_edition(db, user, edit tx)
  number
}

const changed_meanwhile = "The draft has changed since you saw it. Look it over, and publish again."

fn refusal(draft: Handbook, published: Handbook?) -> Text? {
  claim (result is none) == (coverage.is_publishable(draft) and published != draft)

  if not coverage.is_publishable(draft) { return first_fault(draft) }
  if published == draft { "Nothing has changed since the last edition." } else { none }
}

pub fn first_fault(draft: Handbook) -> Text {
  if draft.company.has_nobody() {
    return "It needs at least one location and one contract type."
  }

  for topic in draft.topics {
    problem = problems.find(topic, draft.company).first() else continue
    example = wording.example(problem, draft.company)
    return "{prose.isolated(topic.title)} doesn't give everyone exactly one passage. {example}"
  }

  "It needs at least one topic."
}

pub data PastEdition { key number: Int, note: Text, publisher: Text, published_at: Moment }

// Gives the newest first.
export query history(user: User, db: State) -> List<PastEdition> {
  access.permit(user.role, :write)
  db.editions.all().reversed().map(row => {
    Edition { note, publisher_id, published_at, .. } = row.value()
    PastEdition {
      number: row.key(),
      note,
      publisher: account.name_of(db, publisher_id),
      published_at,
    }
  })
}

// Gives the draft for the number 0.
export query edition_or_draft(user: User, db: State, number: Int) -> Handbook {
  if number == 0 { access.draft(db, user) } else { access.edition(db, user, number).handbook }
}
