// What the latest edition will give someone at their next work anniversary.
import time
import time { Date }
import server/backend { Now, User }
import ../share/changes
import ../share/changes { Change }
import ../share/handbook { Audience, max_years }
import ../share/versions { Section }
import ./access
import ./reading
import ./reading { Obstacle }
import ./service
import ./state { State }

pub data Anniversary { key years: Int, day: Date }

// An anniversary after the next one, with the topics that change then.
pub data Milestone { anniversary: Anniversary, titles: List<Text> }

pub data Preview {
  started_on: Date,
  next: Anniversary,
  days_left: Int,
  changes: List<Change>,
  later: List<Milestone>,
}

pub type OwnPreview = ready(Preview) | waiting(Obstacle)

export query mine(user: User, db: State, now: Now) -> OwnPreview {
  claim never uses access.open_draft

  today = time.date(now)
  reader = reading.reader_on(db, user, today) catch Obstacle(obstacle) { return :waiting(obstacle) }
  :ready(preview(db, reader.audience, reader.employee.employment.started_on, today))
}

fn preview(db: State, audience: Audience, started_on: Date, today: Date) -> Preview {
  next = anniversary(started_on, audience.years + 1)
  var later = List<Milestone>()
  for years in next.years + 1..=max_years {
    titles = changes_at(db, audience, years).map(it => Text(it.title))
    if not titles.is_empty() {
      later.push(Milestone { anniversary: anniversary(started_on, years), titles })
    }
  }

  days_left = time.days_between(today, next.day)
  Preview { started_on, next, days_left, changes: changes_at(db, audience, next.years), later }
}

fn anniversary(started_on: Date, years: Int) -> Anniversary {
  day = service.anniversary(started_on, years) else panic("the calendar ends in the year 9999")
  Anniversary { years, day }
}

// What changes on the day that someone with this location and contract has served `years`.
fn changes_at(db: State, audience: Audience, years: Int) -> List<Change> {
  changes.between(version_with(db, audience, years - 1), version_with(db, audience, years))
}

fn version_with(db: State, audience: Audience, years: Int) -> List<Section> {
  db.version_in(db.latest_edition(), Audience { ..audience, years })
    else panic("an edition that covers someone covers their whole career")
}
