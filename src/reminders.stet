// The owner's reminders, for everyone who has something to acknowledge.
import calls { Seen }
import time
import time { Date }
import server/backend { Now, Staff, Tx, User }
import server/jobs
import server/members { Members }
import ./account_mail
import ./handbook_mail
import ./lineage
import ./readership
import ./state { database, LastReminder, State }

// Each job holds the id of its person, who is its owner too.
data Reminders {}

Reminders is jobs.Queue { name = "reminders" }

// How many would go now.
export query count(staff: Staff, now: Now) -> Int {
  check_set_up()
  due(database.state(), User.of_staff(staff), database.members(), time.date(now)).size
}

// `seen` is the count that they confirmed.
export mutation send(staff: Staff, edit db: State, edit tx: Tx, seen: Seen<Int>) {
  check_set_up()
  today = time.date(tx.now)
  ids = due(db, User.of_staff(staff), tx.members, today)
  seen.check_unchanged(
    ids.size,
    message: "The number to remind has changed, so none were sent. Try again.",
  )
  queued = LastReminder { day: today, is_waiting: true }
  for id in ids {
    invariant every other: Text {
      db.reminders.row(other) == (old db).reminders.row(other)
        or (db.reminders.row(other) == queued
          and state.may_remind((old db).reminders.row(other), today))
    }

    db.reminders.put(id, queued)
    Reminders {}.add(edit tx, id, id)
  }
}

fn check_set_up() {
  if not handbook_mail.is_set_up() {
    fail calls.invalid("Mail isn't set up, so no reminders can be sent.")
  }
}

fn due(db: State, user: User, accounts: Members, today: Date) -> List<Text> {
  claim if succeeds {
    every id in result { state.may_remind(db.reminders.row(id), today) }
  }

  var since_read = lineage.SinceRead()
  everyone = accounts.list().items
  everyone
    .filter(member => {
      readership.can_read(member)
        and state.may_remind(db.reminders.get(member.id), today)
        and readership.standing(db, user, member, today, edit since_read).needs_attention()
    })
    .map(it => Text(it.id))
}

// For an account that's being disabled, so that enabling it again brings no old reminder.
pub fn drop_waiting(edit db: State, edit tx: Tx, id: Str) {
  Reminders {}.remove_for(edit tx, id)
  _ = db.reminders.update(id, last => { last.is_waiting = false })
}

// Runs until the server stops.
pub fn send_queued() {
  (mailer, site_url) = account_mail.read_settings() catch _ { return }
  Reminders {}.run(
    database,
    :one_peer,
    job => handbook_mail.send(mailer, site_url, job),
    note_sent,
    options: handbook_mail.until_sent,
  )
}

// One that the relay held up counts for the day on which it went.
fn note_sent(edit db: State, edit tx: Tx, id: Text, _: ()) {
  _ = db.reminders.update(id, last => {
    last = LastReminder { day: max(last.day, time.date(tx.now)), is_waiting: false }
  })
}
