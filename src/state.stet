// What the server saves, and the rules that it follows. Rows are held in memory, and each change is
// synced to a log on disk before the reply is sent.
import time
import time { Date }
import server/members
import server/private_rows { Private }
import server/saved_state
import server/store
import ../share/company { Category, CategoryName, Company }
import ../share/coverage
import ../share/employment { Employment }
import ../share/handbook { Audience, Handbook, Topic }
import ../share/versions
import ../share/versions { Section }
import ./roles { Role }
import ./service

part state_checks

// A form shows the message that follows each `where`.
pub type UserName = Text
  where not it.is_blank() and it.char_count() <= 100, "Enter a name of up to 100 characters."

// A topic as the writers have it now. `editor_id` is whoever changed it last.
pub data DraftTopic { topic: Topic, position: Int, editor_id: Text, edited_at: Moment }

pub type EditionNote = Text where it.char_count() <= 300, "Keep the note to 300 characters."

// An edition has its own copy of all that it was checked with, so later edits can't reach it.
pub data Edition { handbook: Handbook, note: EditionNote, publisher_id: Text, published_at: Moment }

// What someone's details were until a day on which `edition` was the latest.
pub data FormerDetails { employment: Employment, until: Date, edition: Int }

// `former` has the oldest first. It's kept so that a move is never mistaken for a revision.
pub data Employee { employment: Employment, former: List<FormerDetails> = [] }

// What one audience gets in one edition, whether or not anyone has read it. Editions never change,
// so this is enough to get its text again.
pub data Version { edition: Int, audience: Audience }

// The version that someone last read. An invitee's counts for nothing, and is replaced when they
// accept. `is_acknowledged` says that their latest record has this version's text. So it's false
// for a bookmark that was started for them, as when their details are recorded again.
pub data Bookmark { edition: Int, audience: Audience, is_acknowledged: Bool = false }

pub fn Bookmark.version(self) -> Version { Version { edition: @edition, audience: @audience } }

// One acknowledgement, with the name that its person had then and the version that they were shown.
pub data Record { name: Text, at: Moment, shown: Version }

// `day` is when it was queued, or when it went if that was later.
pub data LastReminder { day: Date, is_waiting: Bool }

// Only access.stet can look inside a `Private` row.
pub type State {
  pub names: store.Table<Text, UserName> = store.Table(),               // by user id
  pub locations: store.Table<Text, CategoryName> = store.Table(),       // by id
  pub contracts: store.Table<Text, CategoryName> = store.Table(),       // by id
  pub draft: store.Table<Text, Private<DraftTopic>> = store.Table(),    // by the topic's id
  pub employees: store.Table<Text, Private<Employee>> = store.Table(),  // by user id
  pub bookmarks: store.Table<Text, Private<Bookmark>> = store.Table(),  // by user id
  pub editions: store.Table<Int, Edition> = store.Table(),              // numbered from 1
  pub reminders: store.Table<Text, LastReminder> = store.Table(),       // by user id

  // The key is a user id and a number, which counts that person's records from 1.
  pub records: store.Table<(Text, Int), Private<Record>> = store.Table(),

  // This goes up with each change to what a full edition would have.
  pub readonly draft_revision: Int = 0,
}

pub State is store.Tables

// These are the draft's lists, so employees get an edition's instead. Each is in the order in which
// it was added to.
pub fn State.company(self) -> Company {
  // The rule about editions and the code that publishes both rely on this to leave none out.
  claim lists_all(result.locations, @locations) and lists_all(result.contracts, @contracts)

  Company { locations: categories_in(@locations), contracts: categories_in(@contracts) }
}

fn categories_in(names: store.Table<Text, CategoryName>) -> List<Category> {
  claim lists_all(result, names)

  names.all().to_list().map(((id, name)) => Category { id, name })
}

// The newest edition's number, which is 0 until there is one.
pub fn State.latest_edition(self) -> Int { @editions.size() }

// The key that this person's next record will have.
pub fn State.next_record(self, id: Str) -> (Text, Int) { (id, @records.count_under(id) + 1) }

// It's none if there's no such edition, or that has nothing for this audience.
pub fn State.sections_of(self, version: Version) -> List<Section>? {
  claim (result is not none) == is_readable(@editions, version)
  claim if result is some(sections) { @is_version(sections, version) }

  try @editions.read(version.edition, it => versions.version_for(it.handbook, version.audience))
}

// The same, for a version that has to exist, such as a reader's.
pub fn State.known_sections(self, version: Version) -> List<Section> {
  @sections_of(version) else panic("a reader's versions exist")
}

pub const database = saved_state.Database<State>.new()

// Users sign in with an email address that they've shown is theirs. Their session is in a cookie.
pub const store_options: saved_state.Options = saved_state.Options {
  members: members.Options {
    token_transport: :cookie,
    names: :confirmed_emails,
    top_role: Role.owner.rank(),  // so that an owner who leaves can be removed by another
  },
}

pub State is saved_state.Stored {
  keeps_members = true
  keeps_jobs = true
  staff_role = Role.owner.rank()  // The lowest rank for an export that takes `Staff`.

  fn add_to_change(before: State, edit after: State, edit _tx: saved_state.Tx) {
    if not has_same_draft(before, after) { after.draft_revision += 1 }
  }

  // This runs after every change, whichever mutation, job or sign-up made it. If a rule is broken,
  // nothing is saved. Each `proved require` shows that no mutation can break its rule.
  fn rules(before: State, after: State, edit tx: saved_state.Tx) {
    // A new table won't compile until it's listed here.
    State {
      names,
      locations,
      contracts,
      draft,
      employees,
      bookmarks,
      editions,
      reminders,
      records,
      draft_revision: _,
    } = after

    is_owner = tx.role >= Role.owner.rank()

    only_own_name = names.all_changes(before.names, (member_id, _, _) => member_id == tx.user_id)
    tx.guard_rule("only an owner can set someone else's name", only_own_name or is_owner)

    owner_keeps_company = locations.all_changes(before.locations, (_, _, _) => is_owner)
      and contracts.all_changes(before.contracts, (_, _, _) => is_owner)
    kept_company =
      tx.keeps_rule("only an owner changes the locations and contract types", owner_keeps_company)
    proved require kept_company

    writer_keeps_draft = draft.all_changes(before.draft, (_, _, _) => tx.role >= Role.writer.rank())
    kept_draft = tx.keeps_rule("only a writer or an owner changes the draft", writer_keeps_draft)
    proved require kept_draft

    owner_keeps_details = employees.all_changes(before.employees, (_, _, _) => is_owner)
    kept_details = tx.keeps_rule("only an owner changes someone's details", owner_keeps_details)
    proved require kept_details

    // An owner's changes add and remove bookmarks, as people get a handbook or stop having one.
    only_own_bookmark = bookmarks.all_changes(before.bookmarks, (id, earlier, later) => {
      id == tx.user_id or (is_owner and (earlier is none or later is none))
    })

    kept_bookmarks = tx.keeps_rule("nobody marks someone else's changes as read", only_own_bookmark)
    proved require kept_bookmarks

    // A flag shows the text at the bookmark, so one that was anywhere else could show another's.
    is_own_version = bookmarks.all_changes(before.bookmarks, (id, _, later) => {
      later is not some(stored)
        or (stored.owner == id and version_today(after, id, tx.now) == opened(stored).version())
    })

    kept_own_version =
      tx.keeps_rule("a bookmark is only put at that person's version of today", is_own_version)
    proved require kept_own_version

    // Without a bookmark, nothing would ever be flagged for them.
    edited_have_one = employees.all_changes(before.employees, (id, _, _) => {
      has_bookmark_if_due(after, id, tx.now)
    })

    others_have_one = editions.size() == before.editions.size()
      or employees.all().keys().all(id => has_bookmark_if_due(after, id, tx.now))
    kept_started =
      tx.keeps_rule("whoever gets a version gets a bookmark", edited_have_one and others_have_one)
    proved require kept_started

    // Someone who has no version when they accept their invitation gets a new one with their first.
    none_lost = bookmarks.all_changes(before.bookmarks, (id, _, _) => {
      bookmarks.has(id)
        or not employees.has(id)
        or (id == tx.user_id
          and tx.caller_id.is_empty()
          and version_today(after, id, tx.now) is none)
    })

    none_left = employees.all_changes(before.employees, (id, _, _) => {
      employees.has(id) or not bookmarks.has(id)
    })

    kept_together = tx.keeps_rule(
      "a bookmark is removed with its reader's details, or as they accept with no version",
      none_lost and none_left,
    )
    proved require kept_together

    only_own_next_record = records.all_changes(before.records, (key, earlier, later) => {
      key == before.next_record(tx.user_id) and earlier is none and later?.owner == tx.user_id
    })

    kept_records = tx.keeps_rule(
      "only its person adds a record, and none is changed or removed",
      only_own_next_record,
    )
    proved require kept_records

    // People goes by the bookmark, so these two keep it in step with the latest record.
    has_todays_text = records.all_changes(before.records, (key, _, later) => {
      later is not some(stored) or is_of_today(after, key.0, opened(stored), tx.now)
    })

    kept_text = tx.keeps_rule(
      "a record has its person's text of today, and moves their bookmark",
      has_todays_text,
    )
    proved require kept_text

    is_recorded = bookmarks.all_changes(before.bookmarks, (id, _, later) => {
      key = before.next_record(id)
      later is not some(stored)
        or not opened(stored).is_acknowledged
        or (records.has(key) and not before.records.has(key))
    })

    kept_recorded = tx.keeps_rule("each acknowledgement leaves a record", is_recorded)
    proved require kept_recorded

    today = time.date(tx.now)
    one_a_day = reminders.all_changes(before.reminders, (_, earlier, later) => match later {
      some(it) if it.is_waiting => is_owner and it.day == today and may_remind(earlier, today)
      some(it) => earlier is some(last) and last.day <= it.day
      none => false
    })

    kept_reminders =
      tx.keeps_rule("only an owner queues a reminder, and nobody gets two in a day", one_a_day)
    proved require kept_reminders

    owner_adds_editions =
      editions.all_changes(before.editions, (_, earlier, _) => is_owner and earlier is none)
    kept_editions =
      tx.keeps_rule("only an owner publishes, and an edition never changes", owner_adds_editions)
    proved require kept_editions

    covers_everyone = editions.all_new_values(
      before.editions,
      edition => edition.handbook,
      book => coverage.is_publishable(book)
        and (book.company == after.company() or revises_one_topic(before, book)),
    )
    kept_coverage =
      tx.keeps_rule("an edition gives everyone exactly one passage on each topic", covers_everyone)
    proved require kept_coverage

    // It's the draft from before this change, so nothing can be slipped in as it's published.
    is_the_draft = editions.all_new_values(
      before.editions,
      edition => edition.handbook,
      book => book.topics == in_draft_order(before).map(it => it.topic)
        or revises_one_topic(before, book),
    )
    kept_topics = tx.keeps_rule(
      "an edition has just the draft's topics in order, or is the last with one of them revised",
      is_the_draft,
    )
    proved require kept_topics

    leaves_draft = editions.size() == before.editions.size() or has_same_draft(before, after)
    kept_work = tx.keeps_rule("publishing leaves the draft as it was", leaves_draft)
    proved require kept_work
  }

  // These run after every change too, and on the saved rows when a new release starts.
  fn invariants(before: State, after: State, edit checks: saved_state.Checks) {
    State { locations, contracts, draft, employees, bookmarks, editions, .. } = after
    none_removed = locations.all_changes(before.locations, (id, _, _) => locations.has(id))
      and contracts.all_changes(before.contracts, (id, _, _) => contracts.has(id))

    // While no location or contract type goes, only the rows that changed have to be tested.
    topics = if none_removed { changed_rows(before.draft, draft) } else { draft.all().values() }
    draft_fits = topics.all(stored => {
      saved = opened(stored)
      saved.topic.named(:location).all(id => locations.has(id))
        and saved.topic.named(:contract).all(id => contracts.has(id))
    })

    checks.guard_rule("the draft names only locations and contract types that exist", draft_fits)

    people = if none_removed {
      changed_rows(before.employees, employees)
    } else {
      employees.all().values()
    }

    people_fit = people.all(stored => {
      saved = opened(stored)
      locations.has(saved.employment.location) and contracts.has(saved.employment.contract)
    })

    checks.guard_rule("everyone's location and contract type exist", people_fit)

    is_numbered = follow_on(before.editions, editions)
    kept_numbers = checks.keeps_rule("editions are numbered from 1, with none skipped", is_numbered)
    proved require kept_numbers
    proved require if are_numbered(before.editions) and checks.have_passed() {
      are_numbered(editions)
    }

    are_readable = bookmarks.all_changes(
      before.bookmarks,
      (_, _, later) => later is not some(stored) or has_version(editions, opened(stored).version()),
    )
    kept_readable =
      checks.keeps_rule("a bookmark names an edition with a version for its reader", are_readable)
    proved require kept_readable

    // For the rows that a new release starts on, a proof can only follow a plain walk.
    start_readable = before.bookmarks.size() > 0 or can_read_every_bookmark(after)
    checks.guard_rule("the bookmarks that were saved earlier have versions too", start_readable)
    proved require if before.has_readable_bookmarks() and checks.have_passed() {
      after.has_readable_bookmarks()
    }
  }
}

// The rows that were added or edited.
fn changed_rows<T: Equal + Copy + Owned>(
  before: store.Table<Text, T>,
  after: store.Table<Text, T>,
) -> List<T> {
  var rows = List<T>()
  _ = after.all_changes(before, (_, _, new_row) => {
    if new_row is some(row) { rows.push(row) }
    true
  })

  rows
}
