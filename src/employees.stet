// Each person's details, which the owner keeps: where they work, on what contract, and since when.
import calls { Edit }
import time
import server/backend { Staff, Tx, User }
import ../share/employment { Employment }
import ./access
import ./account { UserName }
import ./bookmarks
import ./state { Employee, FormerDetails, State }

// Someone with no employment, such as an outside writer, has no handbook of their own.
pub data Details { name: UserName, employment: Employment? }

pub fn details_of(db: State, user: User, id: Str) -> Details {
  name = db.names.get(id) else fail calls.not_found("That person has been removed.")
  Details { name, employment: access.employee(db, user, id)?.employment }
}

export mutation update(
  staff: Staff,
  edit db: State,
  edit tx: Tx,
  id: Text,
  change: Edit<Details>,
) -> Details {
  user = User.of_staff(staff)
  details = change.over(details_of(db, user, id))
  save_details(edit db, user, tx, id, details)
  details
}

pub fn save_details(edit db: State, user: User, tx: Tx, id: Str, details: Details) {
  db.names.put(id, details.name)
  employment = details.employment else return access.remove_employee(edit db, tx, id)
  if not db.locations.has(employment.location) {
    fail calls.invalid("Choose one of the company's locations.")
  }

  if not db.contracts.has(employment.contract) {
    fail calls.invalid("Choose one of the company's contract types.")
  }

  var saved = access.employee(db, user, id) else Employee { employment }
  if saved.employment != employment {
    replaced = replace(edit saved.employment, employment)
    saved.former.push(FormerDetails {
      employment: replaced,
      until: time.date(tx.now),
      edition: db.latest_edition(),
    })
  }

  access.save_employee(edit db, tx, id, saved)
  bookmarks.start(edit db, tx, id, employment)
}
