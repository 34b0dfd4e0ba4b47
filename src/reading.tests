import calls { Edit }
import test_tabs { css }
import server/scenarios { TestClient, wait }
import ../share/company { Kind }
import ../share/handbook { Handbook, Title }
import ./categories
import ./helpers {
  Cast, all_sent_to, change_employment, delete_topic, employment_at, flags_of, hired, invited,
  mend_sample, owner_of_first_edition, owner_of_sample, publish_draft, rename_category, revise,
  two_readers, version_of, write,
}
import ./main { play }
import ./passages
import ./topics

with scenarios

// The first topic is Annual leave, which begins "You have 25 days".
fn days_of_leave(employee: TestClient) -> Text {
  version_of(employee).sections[0].text.words().list()[2]
}

test "each employee gets the passages for their location, contract and service" {
  play(() => {
    _ = owner_of_first_edition()
    cases = [
      ("London", "2025-03-02", "25"),
      ("London", "2025-03-01", "28"),
      ("London", "2031-01-01", "25"),
      ("Berlin", "1960-01-01", "30"),
      ("Austin", "2023-01-01", "18"),
    ]
    for i, (location, since, days) in cases {
      expect days_of_leave(hired("e{i}", location, "Full-time", since).0) == days
    }
  })
}

test "a passage for longer service begins at midnight on the anniversary" {
  play(() => {
    _ = owner_of_first_edition()
    (ann, _) = hired("ann", "London", "Full-time", "2025-03-02")
    wait(14h + 55m)
    expect days_of_leave(ann) == "25"
    wait(5m)
    expect days_of_leave(ann) == "28"
  })
}

test "an edit reaches employees only once it's published" {
  play(() => {
    owner = owner_of_first_edition()
    (ann, _) = hired("ann", "Berlin", "Full-time", "2020-01-01")
    first = version_of(ann)
    revise(owner, "Annual leave", 2, "You have 31 days.")
    delete_topic(owner, "Expenses")
    expect version_of(ann) == first
    publish_draft(owner)
    expect days_of_leave(ann) == "31" and version_of(ann).sections.size == 4
  })
}

test "a new name for a location or a contract type reaches employees only once it's published"
    with test_tabs {
  play(() => {
    Cast { owner, ann, .. } = two_readers()
    rename_category(owner, :location, 0, "London (closing)")
    rename_category(owner, :contract, 0, "Permanent")
    expect owner.open_tab("/people").texts(css(".people tbody tr:first-child > *"))[2..4]
      == ["London (closing)", "Permanent"]
    expect not all_sent_to(ann).contains("closing") and not all_sent_to(ann).contains("Permanent")
    expect ann.open_tab("/").texts(css(".audience li"))[..2] == ["London", "Full-time"]

    publish_draft(owner)
    expect ann.open_tab("/").texts(css(".audience li"))[..2] == ["London (closing)", "Permanent"]
    expect flags_of(ann) == []
  })
}

// Each kind of change that the Publish screen can list. The sample has at least three of each
// thing.
type Place = Int where 0 <= it < 3

type Unpublished =
  | add_category(Kind)
  | rename_category(Kind, Place)
  | remove_spare_contract
  | add_topic
  | rename_topic(Place)
  | move_topic(Place)
  | delete_topic(Place)
  | add_passage(Place)
  | reword_passages(Place)
  | delete_passage(Place)

type UnpublishedChanges = List<Unpublished> where it.size <= 6

fn make_change(owner: TestClient, change: Unpublished, words: Title) {
  Handbook { company: lists, topics } = owner.send(Server.topics.draft())
  match change {
    :add_category(kind) => owner.send(Server.categories.add(kind, words))
    :rename_category(kind, place) => rename_category(owner, kind, place, words)
    :remove_spare_contract => if lists.contracts.get(3) is some(spare) {
      owner.send(Server.categories.remove(:contract, Seen.of(spare)))
    }
    :add_topic => _ = owner.send(Server.topics.add(words))
    :rename_topic(place) => {
      _ = owner.send(Server.topics.rename(topics[place].id, Edit.of(topics[place].title, words)))
    }
    :move_topic(place) => owner.send(Server.topics.move(topics[place].id, none))
    :delete_topic(place) => if topics.size > 3 { delete_topic(owner, topics[place].title) }
    :add_passage(place) => write(owner, topics[place].id, words)
    :reword_passages(place) => for i in 0..topics[place].passages.size {
      revise(owner, topics[place].title, i, words)
    }
    :delete_passage(place) => if topics[place].passages.last() is some(passage) {
      owner.send(Server.passages.remove(topics[place].id, Seen.of(passage)))
    }
  }
}

test "nothing that's still to go out changes what an employee is sent" (made: UnpublishedChanges) {
  set_time_limit(5m)
  play(() => {
    owner = owner_of_first_edition()
    (ann, _) = hired("ann", "London", "Full-time", "2025-06-01")
    owner.send(Server.categories.add(:contract, "Spare"))
    revise(owner, "Annual leave", 0, "You have 26 days.")
    publish_draft(owner)
    sent = all_sent_to(ann)
    for i, change in made {
      make_change(owner, change, "Unpublished {i}")
      expect all_sent_to(ann) == sent
    }
  })
}

test "someone with nothing to read is told why" with test_tabs {
  play(() => {
    owner = owner_of_sample()
    (ann, id) = invited("ann")
    expect ann.open_tab("/").is_visible("The handbook hasn't been published yet.")

    mend_sample(owner)
    publish_draft(owner)
    expect ann.open_tab("/").has_text(css("main"), "haven't been recorded yet")

    owner.send(Server.categories.add(:contract, "Seasonal"))
    change_employment(owner, id, employment_at("Berlin", "Seasonal", "2020-01-01"))
    expect ann.open_tab("/").has_text(css("main"), "is newer than the latest edition")
  })
}

test "an employee reads and searches their own version" with test_tabs {
  play(() => {
    _ = owner_of_first_edition()
    tab = hired("ann", "Austin", "Part-time", "2021-06-01").0.open_tab("/")
    expect tab.texts(css(".audience li")) == ["Austin", "Part-time", "5 years of service"]
    expect tab.texts(css(".pages h2"))
      == ["Annual leave", "Working hours", "Expenses", "Sabbaticals", "Speaking up"]
    for theirs in ["22 days", "Your days and hours", "$60", "sabbatical of six weeks"] {
      expect tab.has_text(css(".pages"), theirs)
    }

    tab.type("Search", each("RECEIPTS hotel", "RECEIPTS\u{3000}hotel"))
    expect tab.texts(css(".pages h2")) == ["Expenses"]
    tab.type("Search", "£40")
    expect tab.is_visible("Nothing in your handbook matches “£40”.")
  })
}
