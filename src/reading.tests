import test_tabs { css }
import server/scenarios { TestClient, wait }
import ./employees { change_employment, employment_at, hired }
import ./main { play }
import ./people { invited }
import ./publishing { owner_and_londoner, owner_of_first_edition, publish_draft, revise }
import ./sample { mend_sample, owner_of_sample, topic_called }
import ./topics { delete_topic }
import ./categories { rename_category }
import ./account
import ./anniversaries

with scenarios

pub fn version_of(employee: TestClient) -> OwnVersion {
  :ready(version) = employee.send(Server.reading.mine()) else panic("they have no handbook")
  version
}

// The replies to all the queries that an employee's own screens make.
pub fn all_sent_to(employee: TestClient) -> Text {
  replies = [
    employee.post_call(Server.account.me()),
    employee.post_call(Server.reading.flag_count()),
    employee.post_call(Server.reading.mine()),
    employee.post_call(Server.anniversaries.mine()),
  ]
  expect replies.all(it => it.status() == 200)
  replies.map(it => it.body).join("\n")
}

// Each of their flags, as its earlier words, today's words and its reason.
pub fn flags_of(employee: TestClient) -> List<Text> {
  version_of(employee).flags.map(flag => {
    "{flag.change.before else "(new)"} > {flag.change.after else "(gone)"} ({flag.cause.name})"
  })
}

// The first topic is Annual leave, which begins "You have 25 days".
fn days_of_leave(employee: TestClient) -> Text {
  version_of(employee).sections[0].text.words().list()[2]
}

test "each employee gets the passages for their location, contract and service" {
  play(() => {
    _ = owner_of_first_edition()
    cases = [
      ("London", "2025-03-02", "25"),
      ("London", "2025-03-01", "28"),
      ("London", "2031-01-01", "25"),
      ("Berlin", "1960-01-01", "30"),
      ("Austin", "2023-01-01", "18"),
    ]
    for i, (location, since, days) in cases {
      expect days_of_leave(hired("e{i}", location, "Full-time", since).0) == days
    }
  })
}

test "a passage for longer service begins at midnight on the anniversary" {
  play(() => {
    _ = owner_of_first_edition()
    (ann, _) = hired("ann", "London", "Full-time", "2025-03-02")
    wait(14h + 55m)
    expect days_of_leave(ann) == "25"
    wait(5m)
    expect days_of_leave(ann) == "28"
  })
}

test "an edit reaches employees only once it's published" {
  play(() => {
    owner = owner_of_first_edition()
    (ann, _) = hired("ann", "Berlin", "Full-time", "2020-01-01")
    first = version_of(ann)
    revise(owner, "Annual leave", 2, "You have 31 days.")
    delete_topic(owner, "Expenses")
    expect version_of(ann) == first
    publish_draft(owner)
    expect days_of_leave(ann) == "31" and version_of(ann).sections.size == 4
  })
}

test "a new name for a location or a contract type reaches employees only once it's published"
    with test_tabs {
  play(() => {
    (owner, ann) = owner_and_londoner()
    rename_category(owner, :location, 0, "London (closing)")
    rename_category(owner, :contract, 0, "Permanent")
    expect owner.open_tab("/people").texts(css(".people tbody tr:first-child > *"))[2..4]
      == ["London (closing)", "Permanent"]
    expect not all_sent_to(ann).contains("closing") and not all_sent_to(ann).contains("Permanent")
    expect ann.open_tab("/").texts(css(".audience li"))[..2] == ["London", "Full-time"]

    publish_draft(owner)
    expect ann.open_tab("/").texts(css(".audience li"))[..2] == ["London (closing)", "Permanent"]
    expect flags_of(ann) == []
  })
}

test "someone with nothing to read is told why" with test_tabs {
  play(() => {
    owner = owner_of_sample()
    (ann, id) = invited("ann")
    expect ann.open_tab("/").is_visible("The handbook hasn't been published yet.")

    mend_sample(owner)
    publish_draft(owner)
    expect ann.open_tab("/").has_text(css("main"), "haven't been recorded yet")

    owner.send(Server.categories.add(:contract, "Seasonal"))
    change_employment(owner, id, employment_at("Berlin", "Seasonal", "2020-01-01"))
    expect ann.open_tab("/").has_text(css("main"), "is newer than the latest edition")
  })
}

test "an employee reads and searches their own version" with test_tabs {
  play(() => {
    _ = owner_of_first_edition()
    tab = hired("ann", "Austin", "Part-time", "2021-06-01").0.open_tab("/")
    expect tab.texts(css(".audience li")) == ["Austin", "Part-time", "5 years of service"]
    expect tab.texts(css(".pages h2"))
      == ["Annual leave", "Working hours", "Expenses", "Sabbaticals", "Speaking up"]
    for theirs in ["22 days", "Your days and hours", "$60", "sabbatical of six weeks"] {
      expect tab.has_text(css(".pages"), theirs)
    }

    tab.type("Search", each("RECEIPTS hotel", "RECEIPTS\u{3000}hotel"))
    expect tab.texts(css(".pages h2")) == ["Expenses"]
    tab.type("Search", "£40")
    expect tab.is_visible("Nothing in your handbook matches “£40”.")
  })
}
