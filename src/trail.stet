// The versions that someone has had over time, from which a flag gets its reason.
import time
import time { Date }
import ../share/employment { Employment }
import ../share/handbook { Audience }
import ./service
import ./state { Employee, State, Version }

// Their versions from the day that `first_edition` came out until today, in order. From one to the
// next there's one new edition, one change of details or one anniversary.
pub fn since(db: State, first_edition: Int, employee: Employee, today: Date) -> List<Version> {
  var had = List<Version>()
  for edition in first_edition..=db.latest_edition() {
    var from = published_on(db, edition) else panic("no edition is skipped")
    for former in employee.former.filter(it => it.edition == edition) {
      had.extend(during(edition, former.employment, from, former.until))
      from = former.until
    }

    // They still had these when the next edition came out, or have them now.
    lasting =
      employee.former.first_where(it => it.edition > edition)?.employment else employee.employment
    had.extend(during(edition, lasting, from, published_on(db, edition + 1) else today))
  }

  had
}

// Their versions from the one at their bookmark on. Earlier ones may be from before they accepted
// their invitation, and so were never theirs to read.
pub fn from_bookmark(
  db: State,
  last_read: Version,
  employee: Employee,
  today: Date,
) -> List<Version> {
  had = since(db, last_read.edition, employee, today)
  had[(had.find_last_where(it => it == last_read) else 0)..]
}

fn published_on(db: State, edition: Int) -> Date? {
  db.editions.read(edition, it => time.date(it.published_at))
}

// One for each year of service in that time. There's at least one, even if the clock was put back.
fn during(edition: Int, employment: Employment, from: Date, until: Date) -> List<Version> {
  last = service.audience_on(employment, until)
  first_years = min(service.years(employment.started_on, from), last.years)
  List.filled_by(last.years - first_years + 1, i => Version {
    edition,
    audience: Audience { ..last, years: first_years + i },
  })
}
