// Flags and Mark as read, as an employee's page shows them.
import test_tabs { css }
import server/scenarios { becomes_true, wait }
import ./helpers {
  acknowledge_now, add_topic, delete_topic, flagged, hired, owner_of_first_edition, publish_draft,
  revise,
}
import ./main { play }

with scenarios

test "an open page shows a new edition's changes, which the employee marks as read" with test_tabs {
  play(() => {
    owner = owner_of_first_edition()
    (ann, _) = hired("ann", "Austin", "Full-time", "2023-01-01")
    acknowledge_now(ann)
    tab = ann.open_tab("/")
    expect tab.count(css(".notice, .count, .dot")) == 0

    revise(owner, "Annual leave", 5, "You have 19 days.")
    revise(owner, "Expenses", 0, "This is only for London.")
    delete_topic(owner, "Speaking up")
    add_topic(owner, "Pets", "Dogs are welcome.")
    publish_draft(owner)
    expect becomes_true(15s, () => tab.is_visible("3 topics have changed for you"))
    expect tab.is_visible("Annual leave, Pets and Speaking up") and tab.has_text(css(".count"), "3")
    expect tab.texts(css(".pages .badge")) == ["Revised", "New", "No longer in the handbook"]
    expect tab.texts(css("aside a:has(.dot)")) == ["Annual leave", "Pets"]
    expect tab.texts(css("article:first-child del")) == ["18"]
    expect tab.texts(css("article:first-child ins")) == ["19"]

    expect tab.is_visible("Edition 2")
    tab.click("Show changes")
    expect tab.is_visible("You have 19 days.")
    tab.click("Mark as read")
    expect tab.count(css(".notice, .count, .dot, .pages .badge")) == 0
  })
}

test "Mark as read is stopped once if their text changes again under their eyes" with test_tabs {
  play(() => {
    owner = owner_of_first_edition()
    (ann, _) = hired("ann", "Berlin", "Full-time", "2020-01-01")
    acknowledge_now(ann)
    revise(owner, "Annual leave", 2, "You have 31 days.")
    publish_draft(owner)
    tab = ann.open_tab("/")
    revise(owner, "Annual leave", 2, "You have 20 days.")
    publish_draft(owner)
    wait(15s)
    tab.click("Mark as read")
    expect flagged(ann) == ["Annual leave: revision"]
    tab.click("Mark as read")
    expect flagged(ann) == []
  })
}

test "a change that a search hides can't be marked as read" with test_tabs {
  play(() => {
    owner = owner_of_first_edition()
    (ann, _) = hired("ann", "Berlin", "Full-time", "2020-01-01")
    acknowledge_now(ann)
    revise(owner, "Annual leave", 2, "You have 20 days.")
    publish_draft(owner)
    tab = ann.open_tab("/?search=hotel")
    expect tab.texts(css(".pages h2")) == ["Expenses"]
    expect not tab.is_visible("Mark as read")

    tab.click("Clear the search to see every change")
    expect tab.texts(css(".pages .badge")) == ["Revised"]
    tab.click("Mark as read")
    expect flagged(ann) == []
  })
}

test "Mark as read is offered just when every change and every topic is on the screen"
    with test_tabs {
  play(() => {
    owner = owner_of_first_edition()
    (ann, _) = hired("ann", "Berlin", "Full-time", "2020-01-01")
    acknowledge_now(ann)
    revise(owner, "Annual leave", each(0, 2), "Ask your manager about holidays.")  // Hers is 2.
    if each(false, true) { add_topic(owner, "Pets", "Ask your manager about dogs.") }

    if each(false, true) { delete_topic(owner, "Speaking up") }

    publish_draft(owner)
    (tab, count) = (ann.open_tab("/"), flagged(ann).size)
    headings = tab.texts(css(".pages h2"))
    for search in [
      "",
      "e",
      " ",
      "\u{200b}",
      "manager",
      "holidays",
      "dogs",
      "unsafe",
      "hotel",
      "nothing",
    ] {
      tab.type("Search", search)
      expect tab.is_visible("Mark as read")
        == (count > 0
          and tab.count(css(".pages .badge")) == count
          and tab.texts(css(".pages h2")) == headings)
    }
  })
}
