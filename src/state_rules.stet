// The rules that saved data follows. `State.rules` and `State.invariants` list them, and each can
// be read by itself, given the terms in state_checks.stet. If a change breaks a rule, nothing is
// saved. A `proved require` after a rule shows that no mutation or job can break it.
part of state

pub State is saved_state.Stored {
  keeps_members = true
  keeps_jobs = true
  staff_role = Role.owner.rank()  // The lowest rank for an export that takes `Staff`.

  fn add_to_change(before: State, edit after: State, edit _tx: Tx) {
    if not has_same_draft(before, after) { after.draft_revision += 1 }
  }

  // This runs after every change, whichever mutation or job made it.
  fn rules(before: State, after: State, edit tx: Tx) {
    // A new table won't compile until it's listed here. Give it its rules when you list it.
    State {
      names: _,
      locations: _,
      contracts: _,
      draft: _,
      employees: _,
      bookmarks: _,
      editions: _,
      reminders: _,
      records: _,
      draft_revision: _,
    } = after

    // The brief's own rule is here in full. The others' proofs reach each mutation only because
    // this function has a `proved require` too.
    is_kept = tx.keeps_rule(
      "an edition gives everyone exactly one passage on each topic",
      after.editions.all_new_values(
        before.editions,
        it => it.handbook,
        book => coverage.is_publishable(book)
          and (book.company == after.company() or revises_one_topic(before, book)),
      ),
    )
    proved require is_kept

    owner_adds_editions(before, after, edit tx)
    edition_is_the_draft(before, after, edit tx)
    publishing_leaves_draft(before, after, edit tx)

    owner_sets_others_names(before, after, edit tx)
    owner_changes_company(before, after, edit tx)
    writer_changes_draft(before, after, edit tx)
    owner_changes_details(before, after, edit tx)

    reader_moves_own_bookmark(before, after, edit tx)
    bookmark_is_at_own_version(before, after, edit tx)
    reader_gets_bookmark(before, after, edit tx)
    bookmark_goes_with_details(before, after, edit tx)

    reader_adds_own_records(before, after, edit tx)
    record_has_todays_text(before, after, edit tx)
    acknowledgement_leaves_record(before, after, edit tx)

    one_reminder_a_day(before, after, edit tx)
  }

  // These run after every change too, and on the saved rows when a new release starts.
  fn invariants(before: State, after: State, edit checks: Checks) {
    draft_fits_company(before, after, edit checks)
    details_fit_company(before, after, edit checks)

    editions_are_numbered(before, after, edit checks)
    proved require if are_numbered(before.editions) and checks.have_passed() {
      are_numbered(after.editions)
    }

    bookmarks_are_readable(before, after, edit checks)
    saved_bookmarks_are_readable(before, after, edit checks)
    proved require if before.has_readable_bookmarks() and checks.have_passed() {
      after.has_readable_bookmarks()
    }
  }
}

fn is_owner(tx: Tx) -> Bool { tx.role >= Role.owner.rank() }

// ## Publishing

fn owner_adds_editions(before: State, after: State, edit tx: Tx) {
  is_kept = tx.keeps_rule(
    "only an owner publishes, and an edition never changes",
    after.editions.all_changes(
      before.editions,
      (_, earlier, _) => is_owner(tx) and earlier is none,
    ),
  )
  proved require is_kept
}

// It's the draft from before this change, so nothing can be slipped in as it's published.
fn edition_is_the_draft(before: State, after: State, edit tx: Tx) {
  is_kept = tx.keeps_rule(
    "an edition has just the draft's topics in order, or is the last with one of them revised",
    after.editions.all_new_values(
      before.editions,
      it => it.handbook,
      book => book.topics == in_draft_order(before).map(it => it.topic)
        or revises_one_topic(before, book),
    ),
  )
  proved require is_kept
}

fn publishing_leaves_draft(before: State, after: State, edit tx: Tx) {
  is_kept = tx.keeps_rule(
    "publishing leaves the draft as it was",
    after.editions.size() == before.editions.size() or has_same_draft(before, after),
  )
  proved require is_kept
}

// ## Who may edit what

// This one is checked on every change, and isn't proved.
fn owner_sets_others_names(before: State, after: State, edit tx: Tx) {
  tx.guard_rule(
    "only an owner can set someone else's name",
    after.names.all_changes(before.names, (id, _, _) => id == tx.user_id) or is_owner(tx),
  )
}

fn owner_changes_company(before: State, after: State, edit tx: Tx) {
  is_kept = tx.keeps_rule(
    "only an owner changes the locations and contract types",
    after.locations.all_changes(before.locations, (_, _, _) => is_owner(tx))
      and after.contracts.all_changes(before.contracts, (_, _, _) => is_owner(tx)),
  )
  proved require is_kept
}

fn writer_changes_draft(before: State, after: State, edit tx: Tx) {
  is_kept = tx.keeps_rule(
    "only a writer or an owner changes the draft",
    after.draft.all_changes(before.draft, (_, _, _) => tx.role >= Role.writer.rank()),
  )
  proved require is_kept
}

fn owner_changes_details(before: State, after: State, edit tx: Tx) {
  is_kept = tx.keeps_rule(
    "only an owner changes someone's details",
    after.employees.all_changes(before.employees, (_, _, _) => is_owner(tx)),
  )
  proved require is_kept
}

// ## Bookmarks

// An owner's changes add and remove bookmarks, as people get a handbook or stop having one.
fn reader_moves_own_bookmark(before: State, after: State, edit tx: Tx) {
  is_kept = tx.keeps_rule(
    "nobody marks someone else's changes as read",
    after.bookmarks.all_changes(before.bookmarks, (id, earlier, later) => {
      id == tx.user_id or (is_owner(tx) and (earlier is none or later is none))
    }),
  )
  proved require is_kept
}

// A flag shows the text at the bookmark, so one that was anywhere else could show another's.
fn bookmark_is_at_own_version(before: State, after: State, edit tx: Tx) {
  is_kept = tx.keeps_rule(
    "a bookmark is only put at that person's version of today",
    after.bookmarks.all_changes(before.bookmarks, (id, _, later) => {
      later is not some(stored)
        or (stored.owner == id and version_today(after, id, tx.now) == opened(stored).version())
    }),
  )
  proved require is_kept
}

// Without a bookmark, nothing would ever be flagged for them.
fn reader_gets_bookmark(before: State, after: State, edit tx: Tx) {
  is_kept = tx.keeps_rule(
    "whoever gets a version gets a bookmark",
    after.employees.all_changes(before.employees, (id, _, _) => {
      has_bookmark_if_due(after, id, tx.now)
    })
      and (after.editions.size() == before.editions.size()
        or after.employees.all().keys().all(id => has_bookmark_if_due(after, id, tx.now))),
  )
  proved require is_kept
}

// Someone who has no version when they accept their invitation gets a new one with their first.
fn bookmark_goes_with_details(before: State, after: State, edit tx: Tx) {
  is_kept = tx.keeps_rule(
    "a bookmark is removed with its reader's details, or as they accept with no version",
    after.bookmarks.all_changes(before.bookmarks, (id, _, _) => {
      after.bookmarks.has(id)
        or not after.employees.has(id)
        or (id == tx.user_id
          and tx.caller_id.is_empty()
          and version_today(after, id, tx.now) is none)
    })
      and after.employees.all_changes(before.employees, (id, _, _) => {
        after.employees.has(id) or not after.bookmarks.has(id)
      }),
  )
  proved require is_kept
}

// ## Records

fn reader_adds_own_records(before: State, after: State, edit tx: Tx) {
  is_kept = tx.keeps_rule(
    "only its person adds a record, and none is changed or removed",
    after.records.all_changes(before.records, (key, earlier, later) => {
      key == before.next_record(tx.user_id) and earlier is none and later?.owner == tx.user_id
    }),
  )
  proved require is_kept
}

// People goes by the bookmark, so this rule and the next keep that in step with the latest record.
fn record_has_todays_text(before: State, after: State, edit tx: Tx) {
  is_kept = tx.keeps_rule(
    "a record has its person's text of today, and moves their bookmark",
    after.records.all_changes(before.records, (key, _, later) => {
      later is not some(stored) or is_of_today(after, key.0, opened(stored), tx.now)
    }),
  )
  proved require is_kept
}

fn acknowledgement_leaves_record(before: State, after: State, edit tx: Tx) {
  is_kept = tx.keeps_rule(
    "each acknowledgement leaves a record",
    after.bookmarks.all_changes(before.bookmarks, (id, _, later) => {
      key = before.next_record(id)
      later is not some(stored)
        or not opened(stored).is_acknowledged
        or (after.records.has(key) and not before.records.has(key))
    }),
  )
  proved require is_kept
}

// ## Reminders

fn one_reminder_a_day(before: State, after: State, edit tx: Tx) {
  today = time.date(tx.now)
  is_kept = tx.keeps_rule(
    "only an owner queues a reminder, and nobody gets two in a day",
    after.reminders.all_changes(before.reminders, (_, earlier, later) => match later {
      some(it) if it.is_waiting => is_owner(tx) and it.day == today and may_remind(earlier, today)
      some(it) => earlier is some(last) and last.day <= it.day
      none => false
    }),
  )
  proved require is_kept
}

// ## Invariants

// This one and the next are checked on every change, and aren't proved.
fn draft_fits_company(before: State, after: State, edit checks: Checks) {
  checks.guard_rule(
    "the draft names only locations and contract types that exist",
    rows_to_test(before.draft, after.draft, keeps_categories(before, after)).all(stored => {
      topic = opened(stored).topic
      topic.named(:location).all(id => after.locations.has(id))
        and topic.named(:contract).all(id => after.contracts.has(id))
    }),
  )
}

fn details_fit_company(before: State, after: State, edit checks: Checks) {
  checks.guard_rule(
    "everyone's location and contract type exist",
    rows_to_test(before.employees, after.employees, keeps_categories(before, after)).all(stored => {
      employment = opened(stored).employment
      after.locations.has(employment.location) and after.contracts.has(employment.contract)
    }),
  )
}

fn editions_are_numbered(before: State, after: State, edit checks: Checks) {
  is_kept = checks.keeps_rule(
    "editions are numbered from 1, with none skipped",
    follow_on(before.editions, after.editions),
  )
  proved require is_kept
}

fn bookmarks_are_readable(before: State, after: State, edit checks: Checks) {
  is_kept = checks.keeps_rule(
    "a bookmark names an edition with a version for its reader",
    after.bookmarks.all_changes(before.bookmarks, (_, _, later) => {
      later is not some(stored) or has_version(after.editions, opened(stored).version())
    }),
  )
  proved require is_kept
}

// For the rows that a new release starts on, a proof can only follow a plain walk.
fn saved_bookmarks_are_readable(before: State, after: State, edit checks: Checks) {
  checks.guard_rule(
    "the bookmarks that were saved earlier have versions too",
    before.bookmarks.size() > 0 or can_read_every_bookmark(after),
  )
}
