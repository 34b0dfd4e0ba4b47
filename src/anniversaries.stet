// What the latest edition will give someone at their next work anniversary.
import time
import time { Date }
import server/backend { Now, User }
import ../share/changes
import ../share/changes { Change }
import ../share/handbook { Audience, max_years }
import ../share/versions { Section }
import ./access
import ./flags
import ./reading
import ./reading { Obstacle }
import ./service
import ./state
import ./state { State, Version }

pub data Anniversary { key years: Int, day: Date }

// An anniversary after the next one, with the topics that change then.
pub data Milestone { anniversary: Anniversary, titles: List<Text> }

pub data Preview {
  started_on: Date,
  next: Anniversary,
  days_left: Int,
  changes: List<Change>,
  later: List<Milestone>,
}

pub type OwnPreview = ready(Preview) | waiting(Obstacle)

export query mine(user: User, db: State, now: Now) -> OwnPreview {
  claim never uses access.open_draft

  // It's the first day on which their service goes up.
  claim if succeeds and result is :ready(found) {
    db.employees.row(user.id) is some(stored)
      and is_next(found.next, state.inside(stored).employment.started_on, time.date(now))
  }

  // It has what they would be told on that day, by the latest edition, if they had read today's.
  claim if succeeds and result is :ready(found) {
    db.current_version(user.id, now) is some(current)
      and db.current_version(user.id, found.next.day.start_of_day()) is some(then)
      and flags.is_fair_between(found.changes, db, current, then)
  }

  today = time.date(now)
  reader = reading.as_reader(db, user, today) catch Obstacle(obstacle) { return :waiting(obstacle) }
  :ready(preview(db, reader.current.audience, reader.employee.employment.started_on, today))
}

spec fn is_next(next: Anniversary, started_on: Date, today: Date) -> Bool {
  today < next.day and service.years(started_on, next.day) == next.years and every day: Date {
    if today <= day < next.day { service.years(started_on, day) == next.years - 1 }
  }
}

fn preview(db: State, audience: Audience, started_on: Date, today: Date) -> Preview {
  proved require audience.years == service.years(started_on, today)
  claim is_next(result.next, started_on, today)
  claim is_step_to(result.next.years, result.changes, db, audience)

  next = anniversary(started_on, audience.years + 1)
  var later = List<Milestone>()
  for years in next.years + 1..=max_years {
    titles = changes_at(db, audience, years).map(it => Text(it.title))
    if not titles.is_empty() {
      later.push(Milestone { anniversary: anniversary(started_on, years), titles })
    }
  }

  days_left = time.days_between(today, next.day)
  Preview { started_on, next, days_left, changes: changes_at(db, audience, next.years), later }
}

fn anniversary(started_on: Date, years: Int) -> Anniversary {
  day = service.anniversary(started_on, years) else panic("the calendar ends in the year 9999")
  Anniversary { years, day }
}

// What changes on the day that someone with this location and contract has served `years`.
fn changes_at(db: State, audience: Audience, years: Int) -> List<Change> {
  claim is_step_to(years, result, db, audience)

  changes.between(sections_after(db, audience, years - 1), sections_after(db, audience, years))
}

spec fn is_step_to(years: Int, found: [Change], db: State, audience: Audience) -> Bool {
  then = Version { edition: db.latest_edition(), audience: Audience { ..audience, years } }
  eve = Version { ..then, audience: Audience { ..audience, years: years - 1 } }
  state.is_readable(db.editions, then) and flags.is_fair_between(found, db, eve, then)
}

fn sections_after(db: State, audience: Audience, years: Int) -> List<Section> {
  db.sections_of(Version { edition: db.latest_edition(), audience: Audience { ..audience, years } })
    else panic("an edition that covers someone covers their whole career")
}
