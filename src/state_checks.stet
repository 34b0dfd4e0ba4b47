// The terms that state_rules.stet uses, as do the claims that rest on its rules.
part of state

pub proof fn new_state_is_valid() {
  claim are_numbered(State {}.editions) and State {}.has_readable_bookmarks()
}

// ## Private rows

// What's in a private row. Only claims can call this.
pub spec fn inside<T>(stored: Private<T>) -> T {
  stored.read(private_rows.read_as(stored.owner)) else never
}

// The same, for the rules. The claim in main.stet refuses a call from anywhere else.
fn opened<T>(stored: Private<T>) -> read T {
  from stored

  stored.read(private_rows.read_as(stored.owner)) else panic("its owner can read any row")
}

// ## The company

spec fn lists_all(categories: [Category], names: store.Table<Text, CategoryName>) -> Bool {
  every id: Text {
    names.row(id) is none or any it in categories { it.id == id }
  }
}

// Whether no location or contract type was removed.
fn keeps_categories(before: State, after: State) -> Bool {
  after.locations.all_changes(before.locations, (id, _, _) => after.locations.has(id))
    and after.contracts.all_changes(before.contracts, (id, _, _) => after.contracts.has(id))
}

// While no location or contract type goes, only a row that was added or edited can name one that
// doesn't exist.
fn rows_to_test<T: Equal + Copy + Owned>(
  before: store.Table<Text, T>,
  after: store.Table<Text, T>,
  are_categories_kept: Bool,
) -> List<T> {
  if not are_categories_kept { return after.all().values() }
  var rows = List<T>()
  _ = after.all_changes(before, (_, _, new_row) => {
    if new_row is some(row) { rows.push(row) }
    true
  })

  rows
}

// ## Editions

type Editions = store.Table<Int, Edition>

pub fn in_order(saved: [DraftTopic]) -> List<DraftTopic> {
  // The rule about editions and the code that publishes both rely on this.
  claim is_permutation(result, saved)
  claim every i in 1..result.size { result[i - 1].position <= result[i].position }

  saved.sorted_by(it => it.position)
}

fn in_draft_order(db: State) -> List<DraftTopic> {
  in_order(db.draft.all().values().map(stored => copy opened(stored)))
}

fn has_same_draft(before: State, after: State) -> Bool {
  after.draft.all_changes(before.draft, (_, _, _) => false)
    and after.locations.all_changes(before.locations, (_, _, _) => false)
    and after.contracts.all_changes(before.contracts, (_, _, _) => false)
}

// Whether it differs from the latest edition in just one topic, which it has as the draft does.
fn revises_one_topic(db: State, book: Handbook) -> Bool {
  claim result == db.is_revised_in_one_topic(book)

  latest = db.editions.get(db.latest_edition())?.handbook else return false
  book != latest and in_draft_order(db).any(it => has_just(book, it.topic, latest))
}

pub spec fn State.is_revised_in_one_topic(self, book: Handbook) -> Bool {
  @editions.row(@editions.size()) is some(latest)
    and book != latest.handbook
    and any saved in in_order(@draft.all().values().map(stored => inside(stored))) {
      has_just(book, saved.topic, latest.handbook)
    }
}

// Whether it has `revised` wherever `latest` has that id, and is otherwise the same as `latest`.
pub fn has_just(book: Handbook, revised: Topic, latest: Handbook) -> Bool {
  book.company == latest.company
    and book.topics.size == latest.topics.size
    and every i, earlier in latest.topics {
      if earlier.id == revised.id { book.topics[i] == revised } else { book.topics[i] == earlier }
    }
}

// `latest_edition` relies on this.
spec fn are_numbered(editions: Editions) -> Bool {
  every number: Int {
    (editions.row(number) is not none) == (1 <= number <= editions.size())
  }
}

// Whether the only edits since `before` have added the next numbers.
fn follow_on(before: Editions, after: Editions) -> Bool {
  claim if result and after.has_same_origin(before) {
    every number: Int {
      before.row(number) is none or after.row(number) == before.row(number)
    }
  }

  claim if result and after.has_same_origin(before) and are_numbered(before) { are_numbered(after) }

  // It lets through a change that adds no edition, and one that adds just the next.
  claim if identical(after, before) { result }
  claim if adds_next(before, after) { result }

  latest = after.size()
  before.size() <= latest
    and after.all_changes(before, (number, earlier, _) => earlier is none and 1 <= number <= latest)
    and every number in before.size() + 1..=latest { after.has(number) }
}

pub spec fn adds_next(before: Editions, after: Editions) -> Bool {
  next = before.size() + 1
  after.size() == next
    and after.differs_only_at(before, next)
    and before.row(next) is none
    and after.row(next) is not none
}

// ## Bookmarks

// Whether the edition exists, and has a version for that audience.
pub fn has_version(editions: Editions, version: Version) -> Bool {
  claim result == is_readable(editions, version)

  editions.read(version.edition, it => versions.has_version(it.handbook, version.audience))
    else false
}

pub spec fn is_readable(editions: Editions, version: Version) -> Bool {
  editions.row(version.edition) is some(edition)
    and versions.has_version(edition.handbook, version.audience)
}

// Whether these are all of that edition's topics, each with a passage for that audience.
pub spec fn State.is_version(self, sections: [Section], version: Version) -> Bool {
  @editions.row(version.edition) is some(edition)
    and sections.size == edition.handbook.topics.size
    and every i, section in sections {
      versions.is_theirs(section, edition.handbook.topics[i], version.audience)
    }
}

pub spec fn State.has_readable_bookmarks(self) -> Bool {
  every id: Text {
    if @bookmarks.row(id) is some(stored) { is_readable(@editions, inside(stored).version()) }
  }
}

fn can_read_every_bookmark(db: State) -> Bool {
  claim if result { db.has_readable_bookmarks() }

  for stored in db.bookmarks.all().values() {
    if not has_version(db.editions, opened(stored).version()) { return false }
  }

  true
}

// The latest edition, for this person's details at this time. It's none if that has no version.
pub spec fn State.current_version(self, id: Text, now: Moment) -> Version? {
  audience = service.audience_on(inside(try @employees.row(id)).employment, time.date(now))
  version = Version { edition: @editions.size(), audience }
  if is_readable(@editions, version) { version } else { none }
}

fn version_today(db: State, id: Text, now: Moment) -> Version? {
  claim result == db.current_version(id, now)

  audience = service.audience_on(opened(try db.employees.get(id)).employment, time.date(now))
  version = Version { edition: db.latest_edition(), audience }
  if has_version(db.editions, version) { version } else { none }
}

fn has_bookmark_if_due(db: State, id: Text, now: Moment) -> Bool {
  claim result == (db.bookmarks.row(id) is not none or db.current_version(id, now) is none)

  db.bookmarks.has(id) or version_today(db, id, now) is none
}

// ## Records

// Whether both versions exist, and every passage of `current` is in `earlier`.
pub fn has_words_of(db: State, earlier: Version, current: Version) -> Bool {
  claim result
    == (db.sections_of(earlier) is some(then)
      and db.sections_of(current) is some(now)
      and every later in now {
        any section in then { section.text == later.text }
      })

  before = db.sections_of(earlier) else return false
  after = db.sections_of(current) else return false
  after.all(later => before.any(it => it.text == later.text))
}

fn is_of_today(db: State, id: Text, record: Record, now: Moment) -> Bool {
  current = version_today(db, id, now) else return false
  stored = db.bookmarks.get(id) else return false
  record.at == now
    and has_words_of(db, record.shown, current)
    and opened(stored).version() == current
    and opened(stored).is_acknowledged
}

// ## Reminders

// If one is still waiting for the relay, a second would arrive on the same day.
pub fn may_remind(last: LastReminder?, today: Date) -> Bool {
  last is not some(it) or (not it.is_waiting and it.day < today)
}
