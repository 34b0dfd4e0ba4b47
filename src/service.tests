fn day(text: Str) -> Date { Date.parse(text) else panic("that isn't a date") }

test "a year is counted on the anniversary, and not the day before" {
  started = day("2020-06-15")
  expect years(started, day("2025-06-14")) == 4
  expect years(started, day("2025-06-15")) == 5
  expect years(started, day("2026-01-01")) == 5
  expect anniversary(started, 5) == day("2025-06-15")
}

test "someone who hasn't started yet has no service" {
  expect years(day("2030-06-15"), day("2027-03-01")) == 0
}

test "a leap day's anniversary is March 1 in other years" {
  started = day("2024-02-29")
  expect [1, 4].map(count => anniversary(started, count)) == [day("2025-03-01"), day("2028-02-29")]
  expect years(started, day("2025-02-28")) == 0 and years(started, day("2025-03-01")) == 1
}
