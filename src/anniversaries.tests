import test_tabs { css }
import server/scenarios { TestClient, wait }
import ./employees { hired }
import ./main { play }
import ./publishing { owner_of_first_edition, revise }
import ./reading { version_of }

with scenarios

fn preview_of(employee: TestClient) -> Preview {
  :ready(found) = employee.send(Server.anniversaries.mine()) else panic("they have no handbook")
  found
}

test "the preview is what the employee then gets, and has nothing from the draft" {
  play(() => {
    owner = owner_of_first_edition()
    (ann, _) = hired("ann", "Austin", "Full-time", "2022-03-02")
    revise(owner, "Sabbaticals", 1, "This isn't published.")
    (promised, before) = (preview_of(ann), version_of(ann).sections)
    expect promised.days_left == 1 and promised.next.years == 5
    expect promised.changes.map(it => Text(it.title)) == ["Annual leave", "Sabbaticals"]

    wait(16h)
    expect changes.between(before, version_of(ann).sections) == promised.changes
  })
}

test "on the day of an anniversary, the next one is a year away" {
  play(() => {
    _ = owner_of_first_edition()
    found = preview_of(hired("ann", "London", "Full-time", "2025-03-01").0)
    expect found.next.years == 3 and "{found.next.day}" == "2028-03-01" and found.days_left == 366
    expect found.changes.is_empty()
  })
}

test "someone who hasn't started, or has served past every condition, has a preview too" {
  play(() => {
    _ = owner_of_first_edition()
    newcomer = preview_of(hired("ann", "London", "Full-time", "2027-09-01").0)
    expect newcomer.next.years == 1 and "{newcomer.next.day}" == "2028-09-01"
    veteran = preview_of(hired("bo", "London", "Full-time", "1960-01-01").0)
    expect veteran.next.years == 68 and veteran.changes.is_empty() and veteran.later.is_empty()
  })
}

test "the screen has the date, each passage now and then, and what comes later" with test_tabs {
  play(() => {
    _ = owner_of_first_edition()
    tab = hired("ann", "Austin", "Full-time", "2024-04-10").0.open_tab("/")
    tab.click("Anniversary")
    expect tab.is_visible("3 years on April 10, 2027")
    expect tab.is_visible("That's in 40 days. Your start date is April 10, 2024.")
    expect tab.texts(css(".upcoming h3")) == ["Annual leave"]
    expect tab.has_text(css(".then-and-now > :first-child"), "You have 15 days")
    expect tab.has_text(css(".then-and-now > :last-child"), "You have 18 days")
    expect tab.has_text(css(".later li"), "Annual leave and Sabbaticals")
    expect tab.texts(css(".later small")) == ["At 5 years, on April 10, 2029"]
    tab.click("Mark the differences")
    expect tab.has_text(css(".upcoming"), "paid leave") and tab.count(css(".then-and-now")) == 0
    expect tab.texts(css(".upcoming ins")).join(" ").contains("18")

    unchanged = hired("bo", "Berlin", "Fixed-term", "2024-04-10").0.open_tab("/anniversary")
    expect unchanged.is_visible("Your handbook stays just as it is.")
    expect not unchanged.is_visible("Further ahead")
  })
}
