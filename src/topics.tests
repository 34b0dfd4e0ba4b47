import test_tabs { css, role }
import server/scenarios { TestClient, anonymous, kill, start }
import ./categories
import ./helpers { invited, owner_of_sample, revise, sample_with_reader, topic_called, write }
import ./main { play }
import ./passages

with scenarios

fn titles(writer: TestClient) -> List<Text> {
  writer.send(Server.topics.draft()).topics.map(it => Text(it.title))
}

test "a writer adds a topic, renames it and deletes it" with test_tabs {
  play(() => {
    tab = invited("wen", :writer).0.open_tab("/draft")
    expect tab.is_visible("There are no topics yet.")
    tab.type("New topic", "Leave")
    tab.click("Add topic")
    expect tab.texts(css("h1")) == ["Leave"] and tab.has_text(css("hgroup"), "Edited by wen")

    tab.click("More")
    tab.click("Rename topic")
    tab.type("Title", "Annual leave")
    tab.click("Save")
    expect tab.texts(css("h1")) == ["Annual leave"]

    tab.click("More")
    tab.click("Delete topic")
    tab.click("Delete")
    expect tab.address() == "/draft" and tab.is_visible("There are no topics yet.")
  })
}

test "Delete is stopped if a passage changes while the writer is being asked" with test_tabs {
  play(() => {
    owner = owner_of_sample()
    tab = invited("wen", :writer).0.open_tab("/draft/{topic_called(owner, "Speaking up").id}")
    tab.click("More")
    tab.click("Delete topic")
    revise(owner, "Speaking up", 0, "Tell anyone.")
    scenarios.wait(15s)
    tab.click("Delete")
    expect titles(owner).has("Speaking up")
  })
}

test "topics stay in the order that a writer gives them" with test_tabs {
  play(() => {
    (wen, _) = invited("wen", :writer)
    [leave, _, pay] =
      ["Leave", "Hours", "Pay"].map(it => wen.send(Server.topics.add(it))) else never
    wen.send(Server.topics.move(pay, leave))
    expect titles(wen) == ["Pay", "Leave", "Hours"]
    wen.send(Server.topics.move(leave, none))
    _ = wen.send(Server.topics.add("Travel"))
    tab = wen.open_tab("/draft")
    expect tab.texts(css(".topic-name a")) == ["Pay", "Hours", "Leave", "Travel"]

    tab.focus(css(".topics li:first-child button"))
    for key in ["space", "down", "space"] { tab.press(key) }
    expect titles(wen) == ["Hours", "Pay", "Leave", "Travel"]
  })
}

test "two topics can't have the same title" {
  play(() => {
    (wen, _) = invited("wen", :writer)
    _ = wen.send(Server.topics.add("Leave"))
    expect wen.send(Server.topics.add("leave ")) fails e
      and e.message == "There's already a topic called leave."
  })
}

test "two titles can't differ only in the spaces between words" {
  play(() => {
    (wen, _) = invited("wen", :writer)
    _ = wen.send(Server.topics.add("Annual leave"))
    expect wen.send(Server.topics.add(each("Annual  leave", "Annual\u{a0}leave"))) fails e
      and e.message == "There's already a topic called Annual leave."
  })
}

test "a topic is added once, even if it's sent again after the server is killed" {
  play(() => {
    (wen, _) = invited("wen", :writer)
    same_call = wen.with_header("idempotency-key", "k1")
    id = same_call.send(Server.topics.add("Leave"))
    kill()
    start([])
    expect same_call.send(Server.topics.add("Leave")) == id
    expect titles(wen) == ["Leave"]
  })
}

test "an employee who goes to the draft's address is told why they can't see it" with test_tabs {
  play(() => {
    (ann, _) = invited("ann")
    expect not ann.open_tab("/").is_visible("Draft")
    expect ann.open_tab("/draft")
      .is_visible("Only the handbook's writers and owners can see or change the draft.")
    expect anonymous().send(Server.topics.draft()) fails e and e.kind is :signed_out
  })
}

// ## Gaps and contradictions

test "the draft's report has each group with a problem, and an example" with test_tabs {
  play(() => {
    tab = owner_of_sample().open_tab("/draft")
    expect tab.texts(css(".topics .verdict"))
      == ["1 gap", "Covered", "1 contradiction", "Covered", "Covered"]
    expect tab.texts(css(".problem h3")) == ["Gap in Annual leave", "Contradiction in Expenses"]
    expect tab.texts(css(".problem li"))
      == ["Austin", "Any contract", "3 to under 5 years", "Berlin", "Fixed-term", "Any service"]
    expect tab.texts(css(".problem p")) == [
      "For example, someone in Austin (Full-time) with 3 years of service would get no passage.",
      "For example, someone in Berlin (Fixed-term) in their first year would get both B and D.",
    ]
  })
}

test "three passages for everyone are one contradiction, which Publish gives too" with test_tabs {
  play(() => {
    owner = sample_with_reader().0
    id = topic_called(owner, "Speaking up").id
    for text in ["Tell anyone.", "Tell nobody."] { write(owner, id, text) }
    example =
      "For example, someone in London (Full-time) in their first year would get all of A, B and C."
    tab = owner.open_tab("/draft")
    expect tab.texts(css(".problem h3")) == ["Contradiction in Speaking up"]
    expect tab.texts(css(".problem li")) == ["Everywhere", "Any contract", "Any service"]
    expect tab.texts(css(".problem p")) == [example]

    tab.click("Publish")
    expect tab.texts(css(".readiness :is(h2, p)")) == [
      "Edition 2 isn't ready",
      "Speaking up doesn't give everyone exactly one passage. {example}",
    ]
  })
}

test "a topic's map shows each career, for each location and contract" with test_tabs {
  play(() => {
    tab = owner_of_sample().open_tab("/draft")
    tab.click("Expenses")
    expect tab.texts(css(".coverage thead th"))
      == ["Location", "Full-time", "Part-time", "Fixed-term"]
    expect tab.texts(css(".stretch b")) == ["A", "A", "D", "B", "B", "B+D", "C", "C", "D"]
    expect tab.texts(css(".stretch.contradiction")) == ["B+D 0+"]

    tab.click("All topics")
    tab.click("Annual leave")
    expect tab.texts(css(".coverage tr > :last-child .stretch"))
      == ["A 0–1", "B 2+", "C 0+", "D 0–2", "None 3–4", "E 5+"]
    expect tab.count(css(".stretch.gap")) == 3

    // The bands begin at 0, 2, 3 and 5 years, so B spans three of them and A only one.
    widths = tab.bounding_boxes(css(".coverage tr > :last-child .stretch")).map(it => it.width)
    expect widths[1] > 2.0 * widths[0]
  })
}

test "a writer mends both problems from the report, and sees the effect before saving"
    with test_tabs {
  play(() => {
    _ = owner_of_sample()
    tab = invited("wen", :writer).0.open_tab("/draft")
    tab.click("Write their passage")
    expect tab.value("At least") == "3" and tab.value("And under") == "5"
    expect tab.texts(css(".verdict")) == ["Covered"]
    tab.type("And under", "6")
    expect tab.texts(css(".stretch.contradiction")) == ["E+F 5", "E+F 5", "E+F 5"]
    tab.type("And under", "5")
    tab.type("Text", "You have 18 days.")
    tab.click("Save to the draft")

    tab.click("All topics")
    tab.click("Edit D")
    tab.type("Location", "except")
    tab.type("Choose a location", "Berlin")
    tab.click(role(:option, name: "Berlin"))
    expect tab.texts(css(".verdict")) == ["Covered"]
    tab.click("Save to the draft")
    tab.click("All topics")
    expect tab.is_visible("There are none. Everyone gets exactly one passage on every topic.")
  })
}

test "a new location shows up as a gap wherever passages name the others" with test_tabs {
  play(() => {
    owner = owner_of_sample()
    owner.send(Server.categories.add(:location, "Oslo"))
    tab = owner.open_tab("/draft")
    expect tab.texts(css(".topics .verdict .badge"))
      == ["2 gaps", "Covered", "1 gap", "1 contradiction", "Covered", "Covered"]
    expect tab.is_visible("Full-time or Part-time")
  })
}

test "the form for a gap has just that gap's locations and contracts" with test_tabs {
  play(() => {
    owner = owner_of_sample()
    expenses = topic_called(owner, "Expenses")
    owner.send(Server.passages.remove(expenses.id, Seen.of(expenses.passages[3])))
    tab = owner.open_tab("/draft/{expenses.id}")
    tab.click("Write their passage")
    tab.type("Text", "Ask first.")
    tab.click("Save to the draft")
    expect tab.texts(css(".passage:last-child .audience li"))
      == ["London or Austin", "Fixed-term", "Any service"]
    expect tab.texts(css(".verdict")) == ["Covered"]
  })
}
