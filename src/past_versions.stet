// The versions that someone has had over time. Flags get their reasons from these, and stamps and
// records name one of them.
import time
import time { Date }
import ../share/employment { Employment }
import ../share/handbook { Audience }
import ./readers { Reader }
import ./service
import ./state { State, Version }

// Their versions from the day that the edition at their bookmark came out until today, in order.
// From one to the next there's one new edition, one change of details or one anniversary.
pub fn from_edition_read(db: State, reader: Reader) -> List<Version> {
  Reader { employee, today, last_read, .. } = reader
  var had = List<Version>()
  for edition in last_read.edition..=db.latest_edition() {
    var from = published_on(db, edition) else panic("no edition is skipped")
    for former in employee.former.filter(it => it.edition == edition) {
      had.extend(during(edition, former.employment, from, former.until))
      from = former.until
    }

    // They still had these when the next edition came out, or have them now.
    lasting =
      employee.former.first_where(it => it.edition > edition)?.employment else employee.employment
    had.extend(during(edition, lasting, from, published_on(db, edition + 1) else today))
  }

  had
}

// Their versions from the one at their bookmark on. Earlier ones may be from before they accepted
// their invitation, and so were never theirs to read.
pub fn from_bookmark(db: State, reader: Reader) -> List<Version> {
  had = from_edition_read(db, reader)
  had[(had.find_last_where(it => it == reader.last_read) else 0)..]
}

fn published_on(db: State, edition: Int) -> Date? {
  db.editions.read(edition, it => time.date(it.published_at))
}

// One for each year of service in that time. There's at least one, even if the clock was put back.
fn during(edition: Int, employment: Employment, from: Date, until: Date) -> List<Version> {
  last = service.audience_on(employment, until)
  first_years = min(service.years(employment.started_on, from), last.years)
  List.filled_by(last.years - first_years + 1, i => Version {
    edition,
    audience: Audience { ..last, years: first_years + i },
  })
}
