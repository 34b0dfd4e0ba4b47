import test_tabs { css }
import server/scenarios { TestClient, move_clock, wait }
import ../share/handbook { Conditions, Years, all_but, only }
import ./flags { Flag }
import ./helpers {
  hired, mark_all_read, owner_of_first_edition, publish_draft, revise, set_up_company, signed_in,
  version_of, write,
}
import ./main { play }
import ./topics

with scenarios

fn preview_of(employee: TestClient) -> Preview {
  :ready(found) = employee.send(Server.anniversaries.mine()) else panic("they have no handbook")
  found
}

test "the preview is what the employee then gets, and has nothing from the draft" {
  play(() => {
    owner = owner_of_first_edition()
    (ann, _) = hired("ann", "Austin", "Full-time", "2022-03-02")
    revise(owner, "Sabbaticals", 1, "This isn't published.")
    (promised, before) = (preview_of(ann), version_of(ann).sections)
    expect promised.days_left == 1 and promised.next.years == 5
    expect promised.changes.map(it => Text(it.title)) == ["Annual leave", "Sabbaticals"]

    wait(16h)
    expect changes.between(before, version_of(ann).sections) == promised.changes
  })
}

// A topic's words change at each of these years of service. With three texts, some changes leave
// them as they were, and some bring earlier ones back.
type Words = red | green | blue
type Turns = List<(Years, Words)> where it.size <= 6
type StartYear = Int where 1962 <= it <= 2030

// A scene begins on March 1.
table StartDay | month: Int | day: Int {
  new_year     | 1          | 1
  before_leap  | 2          | 28
  leap         | 2          | 29
  today        | 3          | 1
  tomorrow     | 3          | 2
  year_end     | 12         | 31
}

fn write_turns(owner: TestClient, topic_id: Str, who: Conditions, turns: Turns) {
  var from: Years = 0, words = Words.red
  for (years, next_words) in turns.sorted_by(it => it.0) {
    if years > from {
      write(owner, topic_id, words.name, conditions: Conditions {
        ..who,
        min_years: from,
        under_years: years,
      })
    }

    (from, words) = (years, next_words)
  }

  write(owner, topic_id, words.name, conditions: Conditions { ..who, min_years: from })
}

test "each anniversary in a drawn career brings what was previewed, on the day that was named" (
  year: StartYear,
  start: StartDay,
  in_berlin: Bool,
  is_full_time: Bool,
  turns: [Turns; 4],
) {
  set_time_limit(10m)
  play(() => {
    owner = signed_in("owner")
    lists = set_up_company(owner)
    (berlin, full_time) = ([copy lists.locations[0].id], [copy lists.contracts[0].id])
    (leave, hours) =
      (owner.send(Server.topics.add("Leave")), owner.send(Server.topics.add("Hours")))
    write_turns(owner, leave, Conditions { locations: only(berlin) }, turns[0])
    write_turns(owner, leave, Conditions { locations: all_but(berlin) }, turns[1])
    write_turns(owner, hours, Conditions { contracts: only(full_time) }, turns[2])
    write_turns(owner, hours, Conditions { contracts: all_but(full_time) }, turns[3])
    publish_draft(owner)

    started_on =
      Date.of(if start is :leap { year / 4 * 4 } else { year }, start.month, start.day) else never
    _ = hired(
      "ann",
      if in_berlin { "Berlin" } else { "Leeds" },
      if is_full_time { "Full-time" } else { "Part-time" },
      "{started_on}",
    )

    // The first preview has the whole career, so this goes to each day that it names, and then on.
    first = preview_of(signed_in("ann"))
    var today = Date.of(2027, 3, 1) else never
    expect_as_promised(edit today)
    for Milestone { anniversary, titles } in first.later {
      expect_nothing_until(edit today, anniversary.day)
      promised = preview_of(signed_in("ann"))
      expect promised.next == anniversary and promised.changes.map(it => Text(it.title)) == titles
      expect not titles.is_empty()
      expect_as_promised(edit today)
    }

    expect_nothing_until(edit today, Date.of(2100, 1, 1) else never)
  })
}

// Goes to the day before `day`, by which time Ann's handbook has to say what it does now.
fn expect_nothing_until(edit today: Date, day: Date) {
  before = version_of(signed_in("ann")).sections
  move_clock(24h * (time.days_between(today, day) - 1))
  today = day.plus_days(-1) else never
  expect version_of(signed_in("ann")).sections == before
}

// Goes to Ann's next anniversary, and compares her handbook and her flags with her preview.
fn expect_as_promised(edit today: Date) {
  (promised, before) = (preview_of(signed_in("ann")), version_of(signed_in("ann")))
  expect today.plus_days(promised.days_left) == promised.next.day
  expect_nothing_until(edit today, promised.next.day)
  expect version_of(signed_in("ann")).profile.years == before.profile.years

  move_clock(24h)
  today = promised.next.day
  after = version_of(signed_in("ann"))
  expect after.profile.years == promised.next.years
    and promised.next.years == before.profile.years + 1
  var differences = List<Change>()
  for i, Section { id, title, text } in after.sections {
    earlier = before.sections[i].text
    if text != earlier {
      differences.push(Change { id, title, before: earlier, after: text })
    }
  }

  expect promised.changes == differences
  expect after.flags == differences.map(change => Flag { change, cause: :service })
  mark_all_read(signed_in("ann"))
}

test "on the day of an anniversary, the next one is a year away" {
  play(() => {
    _ = owner_of_first_edition()
    found = preview_of(hired("ann", "London", "Full-time", "2025-03-01").0)
    expect found.next.years == 3 and "{found.next.day}" == "2028-03-01" and found.days_left == 366
    expect found.changes.is_empty()
  })
}

test "someone who hasn't started, or has served past every condition, has a preview too" {
  play(() => {
    _ = owner_of_first_edition()
    newcomer = preview_of(hired("ann", "London", "Full-time", "2027-09-01").0)
    expect newcomer.next.years == 1 and "{newcomer.next.day}" == "2028-09-01"
    veteran = preview_of(hired("bo", "London", "Full-time", "1960-01-01").0)
    expect veteran.next.years == 68 and veteran.changes.is_empty() and veteran.later.is_empty()
  })
}

test "the screen has the date, each passage now and then, and what comes later" with test_tabs {
  play(() => {
    _ = owner_of_first_edition()
    tab = hired("ann", "Austin", "Full-time", "2024-04-10").0.open_tab("/")
    tab.click("Anniversary")
    expect tab.is_visible("3 years on April 10, 2027")
    expect tab.is_visible("That's in 40 days. Your start date is April 10, 2024.")
    expect tab.texts(css(".upcoming h3")) == ["Annual leave"]
    expect tab.has_text(css(".then-and-now > :first-child"), "You have 15 days")
    expect tab.has_text(css(".then-and-now > :last-child"), "You have 18 days")
    expect tab.has_text(css(".later li"), "Annual leave and Sabbaticals")
    expect tab.texts(css(".later small")) == ["At 5 years, on April 10, 2029"]
    tab.click("Mark the differences")
    expect tab.has_text(css(".upcoming"), "paid leave") and tab.count(css(".then-and-now")) == 0
    expect tab.texts(css(".upcoming ins")).join(" ").contains("18")

    unchanged = hired("bo", "Berlin", "Fixed-term", "2024-04-10").0.open_tab("/anniversary")
    expect unchanged.is_visible("Your handbook stays just as it is.")
    expect not unchanged.is_visible("Further ahead")
  })
}
