// What owners do to other people's accounts. They can demote or disable each other, but not
// themselves, so an owner is always left.
//
// Nothing here sets a password or an address, since whoever can do that can sign in as anyone, and
// read what's private to them. People choose their own passwords, by a link that's mailed to them.
import calls
import time
import time { Date }
import server/backend { After, Now, Staff, Tx, User }
import server/members
import server/password_reset
import ./access
import ./account_mail
import ./employees
import ./employees { Details }
import ./handbook_mail
import ./lineage
import ./readership
import ./readership { Standing }
import ./reminders
import ./roles
import ./roles { Role }
import ./service
import ./state { database, State }

// The first owner has nobody to invite them, so they come from the settings. If no owner can sign
// in, a new ADMIN_EMAIL adds another, who can then disable the old ones.
pub fn add_first_owner() {
  members.add_admin_from_env_with(
    "ADMIN_EMAIL",
    "ADMIN_PASSWORD",
    database,
    Role.owner.rank(),
    (draft, owner) => { draft.state.names.insert(owner.id, "Handbook owner") },
  )
}

pub data Person {
  key id: Text,
  details: Details,
  years: Int?,  // of service
  standing: Standing,
  acknowledged_on: Date?,  // the day of their latest record, in UTC
  email: Text,
  role: Role,
  is_invited: Bool,
  is_disabled: Bool,
  is_me: Bool,
}

export query list(staff: Staff, now: Now) -> List<Person> {
  (db, user, today) = (database.state(), User.of_staff(staff), time.date(now))
  var since_read = lineage.SinceRead()

  // The accounts are read just after `db`, so they may have someone who was invited in between.
  database.members().list().items.filter(member => db.names.has(member.id)).map(member => {
    details = employees.details_of(db, user, member.id)
    Person {
      id: member.id,
      details,
      years: details.employment.map(it => service.years(it.started_on, today)),
      standing: readership.standing(db, user, member, today, edit since_read),
      acknowledged_on: access.latest_record(db, user, member.id).map(it => time.date(it.at)),
      email: member.name,
      role: roles.with_rank(member.role),
      is_invited: member.invited,
      is_disabled: member.disabled,
      is_me: member.id == staff.id,
    }
  })
}

// Adds a member, and mails them a link.
// Checking the mail settings needs a port, which a transaction can't use. So this returns `After`,
// and Invitation's `save` is the transaction.
export mutation invite(
  _: Staff,
  details: Details,
  email: Text,
  role: Role,
) -> After<Invitation, ()> {
  account_mail.check_can_send()
  After(Invitation { details, email, role })
}

data Invitation { details: Details, email: Text, role: Role }

Invitation is backend.Change {
  fn save(self, staff: Staff, edit db: State, edit tx: Tx) {
    member = password_reset.invite(edit tx, @email, members.as_staff(staff), database)

    // A second invitation would replace the details and the role that were given with the first.
    if db.names.has(member.id) {
      fail calls.invalid(
        "They've already been invited. Open their row to send a new link.",
        field: "email",
      )
    }

    members.set_role(edit tx, member.id, @role.rank(), members.as_staff(staff), database)
    employees.save_details(edit db, User.of_staff(staff), tx, member.id, @details)
  }
}

// For someone whose link has expired or been lost. Their role and their details stay as they are.
export mutation invite_again(_: Staff, id: Text) -> After<Reinvitation, ()> {
  account_mail.check_can_send()
  After(Reinvitation { id })
}

data Reinvitation { id: Text }

Reinvitation is backend.Change {
  fn save(self, staff: Staff, edit _db: State, edit tx: Tx) {
    member = tx.members.get(@id) else fail calls.not_found("That invitation has been withdrawn.")
    _ = password_reset.invite(edit tx, member.name, members.as_staff(staff), database)
  }
}

// Removes someone who hasn't accepted, which ends their link and frees their address.
export mutation withdraw(staff: Staff, edit db: State, edit tx: Tx, id: Text) {
  members.withdraw_invitation(edit tx, id, members.as_staff(staff), database)
  db.names.remove(id)
  access.remove_employee(edit db, tx, id)
}

export mutation set_role(staff: Staff, edit _db: State, edit tx: Tx, id: Text, role: Role) {
  members.set_role(edit tx, id, role.rank(), members.as_staff(staff), database)
  tx.withhold_stored_responses(id)  // A writer's may have some of the draft in them.
}

// For someone who has left. They're signed out and can't sign in, and their rows stay.
export mutation set_disabled(
  staff: Staff,
  edit db: State,
  edit tx: Tx,
  id: Text,
  is_disabled: Bool,
) {
  if is_disabled {
    members.disable(edit tx, id, members.as_staff(staff), database)
    handbook_mail.drop_waiting(edit tx, id)
    reminders.drop_waiting(edit db, edit tx, id)
  } else {
    members.enable(edit tx, id, members.as_staff(staff), database)
  }
}
