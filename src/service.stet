// Length of service. Someone who started on February 29 has their anniversary on March 1 in the
// years that have no such day.
import time
import time { Date }
import ../share/employment { Employment }
import ../share/handbook { Audience }

// Whole years, which are 0 before someone has started too.
pub fn years(started_on: Date, today: Date) -> Int {
  // It's how many of their anniversaries have come.
  claim result >= 0
  claim every count in 1..10_000 {
    if anniversary(started_on, count) is some(day) { (result >= count) == (day <= today) }
  }

  has_had_this_years = (today.month, today.day) >= (started_on.month, started_on.day)
  max(0, today.year - started_on.year - if has_had_this_years { 0 } else { 1 })
}

// The day on which they've served `count` years. It's none after the year 9999.
pub fn anniversary(started_on: Date, count: Int) -> Date? {
  claim (result is not none) == (0 <= started_on.year + count <= 9999)
  claim if result is some(day) {
    day.year == started_on.year + count
      and ((day.month, day.day) == (started_on.month, started_on.day)
        or (time.days_in_month(day.year, started_on.month) < started_on.day
          and (day.month, day.day) == (3, 1)))
  }

  year = started_on.year + count
  Date.of(year, started_on.month, started_on.day) else Date.of(year, 3, 1)
}

pub fn audience_on(employment: Employment, day: Date) -> Audience {
  // The claims about reading and the code that they judge both rely on this.
  claim result.location == employment.location and result.contract == employment.contract
  claim result.years == years(employment.started_on, day)

  Employment { location, contract, started_on } = employment
  Audience { location, contract, years: years(started_on, day) }
}
