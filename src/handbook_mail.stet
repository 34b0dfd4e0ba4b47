// The mail that tells someone that their handbook needs their attention. It's queued in the change
// that calls for it, and sent afterwards, so the relay holds nothing up.
import error
import settings { Given }
import smtp
import time
import server/backend { Tx, User }
import server/jobs
import server/mail
import ./account_mail
import ./mail_settings { Mailer }
import ./news
import ./readership
import ./state { database, State }

// A change can't read the settings, so main gives it this.
pub data Setup { can_send: Bool }

pub fn read_setup() -> Setup {
  account_mail.check_can_send() catch _ { return Setup { can_send: false } }
  Setup { can_send: true }
}

pub fn is_set_up() -> Bool { Given<Setup>.get().can_send }

// Each job holds the id of its person, who is its owner too.
data EditionMails {}

EditionMails is jobs.Queue { name = "edition_mails" }

// For the change that has just added an edition.
pub fn announce_edition(db: State, user: User, edit tx: Tx) {
  if not is_set_up() { return }
  told = news.people_to_mail(db, user, tx.members.list().items, time.date(tx.now))
  for id in told { EditionMails {}.add(edit tx, id, id) }
}

// For an account that's being disabled, so that enabling it again brings no old mail.
pub fn drop_waiting(edit tx: Tx, id: Str) { EditionMails {}.remove_for(edit tx, id) }

// A relay that has reached its sending limit may answer as it does for a bad address.
pub const until_sent = jobs.Options { give_up: :not_ever }

// Runs until the server stops. `account_mail.send_links` logs what's wrong with the settings.
pub fn send_edition_mails() {
  (mailer, site_url) = account_mail.read_settings() catch _ { return }
  EditionMails {}.run_calls(
    database,
    :one_peer,
    job => send(mailer, site_url, job),
    options: until_sent,
  )
}

// If this fails, it's called again later.
pub fn send(mailer: Mailer, site_url: Href, job: jobs.Job<Text>) {
  recipient = address_of(job.value) else return
  address =
    smtp.Address.parse_international(recipient) else fail jobs.give_up(error.other("bad address"))

  // Mail gets forwarded, so it's the same for everyone.
  link: Href = "{site_url}/"
  message = smtp.Mail {
    sender: smtp.Mailbox { name: "", address: mailer.sender },
    to: [smtp.Mailbox { name: "", address }],
    subject: "Your handbook needs your attention",
    text: "Your handbook needs your attention. Please read it, and acknowledge it.\n\n{link}\n",
  }

  // They may be disabled while a slow relay keeps this waiting.
  jobs.require_sent(
    mail.try_send_smtp_if(
      mailer.relay,
      job.idempotency_key,
      message,
      confirm: () => address_of(job.value) is not none,
    )
  )
}

fn address_of(id: Str) -> Text? {
  member = try database.members().get(id)
  if readership.can_read(member) { member.name } else { none }
}
