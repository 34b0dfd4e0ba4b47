// Who may see and do what. Queries and mutations ask these functions, and don't test the user
// themselves.
import calls
import server/backend { Tx, User }
import server/private_rows { Private }
import ../share/handbook { Handbook }
import ./roles
import ./roles { Role }
import ./state
import ./state { Bookmark, DraftTopic, Edition, Employee, Record, State, Version }

// What someone may do besides reading their own handbook.
pub table Action | refusal: Str {
  write          | "Only the handbook's writers and owners can see or change the draft."
  manage         | "Only the handbook's owner can do that."
}

table may(role: Role, action: Action) -> Bool {
  :owner  | _      => true
  :writer | :write => true
  _       | _      => false
}

// The page asks this, so that it offers only what the server would allow.
pub fn allowed(rank: Int) -> List<Action> {
  Action.all.filter(action => may(roles.with_rank(rank), action))
}

// A mutation passes `tx.role`, which is the rank that `State.rules` goes by.
pub fn permit(rank: Int, action: Action) {
  claim succeeds == (rank >= Role.owner.rank() or (action is :write and rank >= Role.writer.rank()))

  if not may(roles.with_rank(rank), action) { fail calls.forbidden(action.refusal) }
}

// ## The draft

// The draft's rows belong to the writers as a group.
const writers = "writers"

// This is the only way to look inside the draft (see main.stet).
pub fn open_draft(user: User, stored: Private<DraftTopic>) -> DraftTopic {
  claim if succeeds { user.role >= Role.writer.rank() }
  claim if succeeds { result == state.inside(stored) }

  permit(user.role, :write)
  stored.read(private_rows.read_as(writers)) else panic("the draft belongs to the writers")
}

pub fn draft_topic(db: State, user: User, id: Str) -> DraftTopic {
  permit(user.role, :write)
  open_draft(user, db.draft.get(id) else fail calls.not_found("That topic has been deleted."))
}

// They're in the handbook's order.
pub fn draft_topics(db: State, user: User) -> List<DraftTopic> {
  claim if succeeds {
    result == state.in_order(db.draft.all().values().map(stored => state.inside(stored)))
  }

  permit(user.role, :write)
  state.in_order(db.draft.all().values().map(stored => open_draft(user, stored)))
}

pub fn draft(db: State, user: User) -> Handbook {
  Handbook { company: db.company(), topics: draft_topics(db, user).map(it => it.topic) }
}

pub fn save_draft_topic(edit db: State, tx: Tx, saved: DraftTopic) {
  permit(tx.role, :write)
  db.draft.put(saved.topic.id, Private(writers, saved))
}

pub fn remove_draft_topic(edit db: State, tx: Tx, id: Str) {
  permit(tx.role, :write)
  db.draft.remove(id)
}

// ## Editions
// A whole edition has everyone's passages, so it's only for writers and owners.

pub fn latest_handbook(db: State, user: User) -> Handbook? {
  permit(user.role, :write)
  db.editions.get(db.latest_edition())?.handbook
}

pub fn edition(db: State, user: User, number: Int) -> Edition {
  permit(user.role, :write)
  db.editions.get(number) else fail calls.not_found("There's no edition {number}.")
}

// ## Employees

// This and `open_own` are the only ways to look inside a row about one person (see main.stet).
pub fn open_personal<T: Copy + Owned>(user: User, stored: Private<T>) -> T {
  claim if succeeds { stored.owner == user.id or user.role >= Role.owner.rank() }
  claim if succeeds { identical(result, state.inside(stored)) }

  if stored.owner != user.id { permit(user.role, :manage) }
  stored.read(private_rows.read_as(stored.owner)) else panic("its owner can read any row")
}

// For someone who is choosing a password, and so isn't signed in.
pub fn open_own(tx: Tx, stored: Private<Employee>) -> Employee {
  claim stored.owner == tx.user_id and identical(result, state.inside(stored))

  stored.read(private_rows.read_as(tx.user_id)) else panic("a row is saved under its owner's id")
}

pub fn employee(db: State, user: User, id: Str) -> Employee? {
  if id != user.id { permit(user.role, :manage) }
  open_personal(user, try db.employees.get(id))
}

// Each comes with their user id.
pub fn all_employees(db: State, user: User) -> List<(Text, Employee)> {
  claim if succeeds {
    every id: Text {
      db.employees.row(id) is none or any (listed, _) in result { listed == id }
    }
  }

  claim if succeeds {
    every (id, found) in result {
      db.employees.row(id) is some(stored) and state.inside(stored) == found
    }
  }

  permit(user.role, :manage)
  db.employees.all().to_list().map(((id, stored)) => (id, open_personal(user, stored)))
}

pub fn save_employee(edit db: State, tx: Tx, id: Str, saved: Employee) {
  permit(tx.role, :manage)
  db.employees.put(id, Private(id, saved))
}

pub fn remove_employee(edit db: State, tx: Tx, id: Str) {
  permit(tx.role, :manage)
  db.employees.remove(id)
  db.bookmarks.remove(id)
}

pub fn bookmark(db: State, user: User, id: Str) -> Bookmark? {
  if id != user.id { permit(user.role, :manage) }
  open_personal(user, try db.bookmarks.get(id))
}

pub fn add_bookmark(edit db: State, tx: Tx, id: Str, first: Version) {
  permit(tx.role, :manage)
  db.bookmarks.insert(id, Private(id, Bookmark {
    edition: first.edition,
    audience: first.audience,
  }))
}

pub fn move_own_bookmark(edit db: State, tx: Tx, version: Version, is_acknowledged: Bool) {
  saved = Bookmark { edition: version.edition, audience: version.audience, is_acknowledged }
  db.bookmarks.put(tx.user_id, Private(tx.user_id, saved))
}

pub fn remove_own_bookmark(edit db: State, tx: Tx) { db.bookmarks.remove(tx.user_id) }

// ## Records

// Gives the newest first, each with its number.
pub fn records(db: State, user: User, id: Str) -> List<(Int, Record)> {
  if id != user.id { permit(user.role, :manage) }
  db.records.all()
    .under(id)
    .reversed()
    .to_list()
    .map(((key, stored)) => (key.1, open_personal(user, stored)))
}

pub fn record(db: State, user: User, id: Str, number: Int) -> Record? {
  if id != user.id { permit(user.role, :manage) }
  open_personal(user, try db.records.get((id, number)))
}

pub fn latest_record(db: State, user: User, id: Str) -> Record? {
  record(db, user, id, db.records.count_under(id))
}

pub fn add_own_record(edit db: State, tx: Tx, record: Record) {
  db.records.insert(db.next_record(tx.user_id), Private(tx.user_id, record))
}
