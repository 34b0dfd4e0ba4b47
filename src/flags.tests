import calls { Edit, Seen }
import tasks
import test_tabs { css }
import server/scenarios { becomes_true, kill, start, wait }
import ../share/handbook { Conditions }
import ./categories
import ./helpers {
  Cast, acknowledge_now, add_topic, anns_start, change_employment, delete_topic, deleting_topic,
  employment_at, flagged, flags_of, hired, invited, mark_all_read, marking_read, mend_sample,
  owner_of_first_edition, owner_of_sample, publish_days, publish_draft, publishing_now, retitle,
  revise, topic_called, two_readers, version_of, write, write_again,
}
import ./main { play }
import ./passages
import ./topics

with scenarios

test "a revision is flagged only for those who get the passage, until each has read it" {
  play(() => {
    owner = owner_of_sample()
    (ann, _) = hired("ann", "Berlin", "Full-time", "2020-01-01")
    mend_sample(owner)
    publish_draft(owner)
    (bo, _) = hired("bo", "Berlin", "Part-time", "2026-01-01")
    (cy, _) = hired("cy", "London", "Full-time", "2020-01-01")
    expect flagged(ann).is_empty() and flagged(bo).is_empty()

    revise(owner, "Annual leave", 2, "You have 31 days.")
    expect flagged(ann).is_empty()
    publish_draft(owner)
    expect flagged(ann) == ["Annual leave: revision"] and flagged(cy).is_empty()

    mark_all_read(ann)
    kill()
    start([])
    expect flagged(ann).is_empty() and flagged(bo) == ["Annual leave: revision"]
    expect flagged(hired("di", "Berlin", "Full-time", "2020-01-01").0).is_empty()
  })
}

test "an edition that leaves someone's words as they were flags nothing" {
  play(() => {
    owner = owner_of_first_edition()
    (ann, _) = hired("ann", "Berlin", "Full-time", "2020-01-01")
    topic = topic_called(owner, "Speaking up")
    passage = copy topic.passages[0]

    // Her passage is replaced by two for different groups, one of which differs only in its spaces.
    owner.send(Server.passages.remove(topic.id, Seen.of(passage)))
    write(owner, topic.id, "Tell your buddy.", conditions: Conditions { under_years: 1 })
    write(owner, topic.id, " {passage.text} \n\n", conditions: Conditions { min_years: 1 })
    _ = owner.send(Server.topics.rename(topic.id, Edit.of("Speaking up", "Concerns")))
    owner.send(Server.topics.move(topic.id, topic_called(owner, "Expenses").id))
    publish_draft(owner)
    expect version_of(ann).edition == 2 and flagged(ann).is_empty()
  })
}

test "an extra space of any kind flags nothing" {
  play(() => {
    owner = owner_of_first_edition()
    (ann, _) = hired("ann", "Berlin", "Full-time", "2020-01-01")
    text = copy version_of(ann).sections[0].text
    revise(
      owner,
      "Annual leave",
      2,
      text.replace(" ", each("\u{a0}", "\u{a0} ", " \u{2009}", "\u{3000}")),
    )
    revise(owner, "Annual leave", 0, "This is only for London.")
    publish_draft(owner)
    expect flagged(ann) == []
  })
}

test "a topic that's renamed in one edition and written again in another flags nobody" {
  play(() => {
    owner = owner_of_first_edition()
    (ann, _) = hired("ann", "Berlin", "Full-time", "2020-01-01")
    retitle(owner, "Speaking up", "Concerns")
    write_again(owner, "Expenses")
    publish_draft(owner)
    write_again(owner, "Concerns")
    retitle(owner, "Expenses", "Travel")
    publish_draft(owner)
    expect flagged(ann) == []
  })
}

test "a topic that took a deleted one's title isn't flagged when it's written again" {
  play(() => {
    owner = owner_of_first_edition()
    (ann, _) = hired("ann", "Berlin", "Full-time", "2020-01-01")
    delete_topic(owner, "Annual leave")
    retitle(owner, "Sabbaticals", "Annual leave")
    publish_draft(owner)
    [removal] = version_of(ann).flags else panic("only one topic has changed")
    expect removal.change.title == "Annual leave" and removal.change.after is none

    write_again(owner, "Annual leave")
    publish_draft(owner)
    expect version_of(ann).flags == [removal]
  })
}

test "a flag outlasts later editions, unless one takes the revision back" {
  play(() => {
    owner = owner_of_first_edition()
    (ann, _) = hired("ann", "Berlin", "Full-time", "2020-01-01")
    original = copy version_of(ann).sections[0].text
    revise(owner, "Annual leave", 2, "You have 31 days.")
    publish_draft(owner)
    revise(owner, "Annual leave", 0, "This is only for London.")
    publish_draft(owner)
    expect version_of(ann).flags.map(it => it.change.before) == [some(Text(original))]

    revise(owner, "Annual leave", 2, original)
    publish_draft(owner)
    expect flagged(ann).is_empty()
  })
}

test "an anniversary or a move isn't mistaken for a revision" {
  play(() => {
    owner = owner_of_first_edition()
    (ann, id) = hired("ann", "London", "Full-time", "2025-03-02")

    // This is the passage that she'll get tomorrow, so it isn't her text yet.
    revise(owner, "Annual leave", 1, "You have 29 days.")
    publish_draft(owner)
    expect flagged(ann).is_empty()
    wait(16h)
    expect flagged(ann) == ["Annual leave: service"]

    mark_all_read(ann)
    change_employment(owner, id, employment_at("London", "Part-time", "2025-03-02"))
    revise(owner, "Speaking up", 0, "Tell anyone.")
    publish_draft(owner)
    expect flagged(ann) == ["Working hours: details", "Speaking up: revision"]
  })
}

test "a new passage for longer service is a revision only for those who had reached it" {
  play(() => {
    owner = owner_of_first_edition()
    (ann, _) = hired("ann", "Berlin", "Full-time", "2026-03-02")
    (bo, _) = hired("bo", "Berlin", "Full-time", "2026-03-03")
    wait(16h)

    // Ann has had her first anniversary, and Bo's is tomorrow.
    topic = topic_called(owner, "Speaking up")
    owner.send(Server.passages.remove(topic.id, Seen.of(topic.passages[0])))
    write(owner, topic.id, topic.passages[0].text, conditions: Conditions { under_years: 1 })
    write(owner, topic.id, "Tell anyone.", conditions: Conditions { min_years: 1 })
    publish_draft(owner)
    expect flagged(bo).is_empty()
    wait(24h)
    expect flagged(ann) == ["Speaking up: revision"] and flagged(bo) == ["Speaking up: service"]
  })
}

test "a revision to another location isn't flagged as one when someone moves there" {
  play(() => {
    owner = owner_of_first_edition()
    (ann, id) = hired("ann", "London", "Fixed-term", "2020-01-01")
    revise(owner, "Annual leave", 2, "You have 31 days.")
    publish_draft(owner)
    change_employment(owner, id, employment_at("Berlin", "Fixed-term", "2020-01-01"))
    expect flagged(ann) == ["Annual leave: details", "Expenses: details"]
  })
}

test "a revision that came out while someone worked elsewhere isn't theirs" {
  play(() => {
    owner = owner_of_first_edition()
    (ann, ann_id) = hired("ann", "Berlin", "Full-time", "2020-01-01")
    (bo, bo_id) = hired("bo", "Austin", "Full-time", "2020-01-01")
    revise(owner, "Annual leave", 4, version_of(ann).sections[0].text)
    publish_draft(owner)
    mark_all_read(bo)

    // Both now have Berlin's words on leave, and neither is in Berlin when those change.
    change_employment(owner, ann_id, employment_at("Austin", "Full-time", "2020-01-01"))
    revise(owner, "Annual leave", 2, "You have 31 days.")
    publish_draft(owner)
    change_employment(owner, ann_id, employment_at("Berlin", "Full-time", "2020-01-01"))
    change_employment(owner, bo_id, employment_at("Berlin", "Full-time", "2020-01-01"))
    kill()
    start([])
    expect flagged(ann) == ["Annual leave: details"]
    expect flagged(bo) == ["Annual leave: details", "Expenses: details"]
  })
}

test "a corrected start date doesn't make an earlier revision someone's own" {
  play(() => {
    owner = owner_of_first_edition()
    (ann, id) = hired("ann", "London", "Full-time", "2026-06-01")
    revise(owner, "Annual leave", 1, "You have 29 days.")
    publish_draft(owner)
    change_employment(owner, id, employment_at("London", "Full-time", "2024-06-01"))
    expect flagged(ann) == ["Annual leave: service"]
  })
}

test "a revision is still called one after its topic is written again" {
  play(() => {
    owner = owner_of_first_edition()
    (ann, _) = hired("ann", "Berlin", "Full-time", "2020-01-01")
    revise(owner, "Speaking up", 0, "Tell anyone.")
    publish_draft(owner)
    write_again(owner, "Speaking up")
    publish_draft(owner)
    expect flagged(ann) == ["Speaking up: revision"]
  })
}

test "an anniversary isn't blamed on a revision that was taken back, or on a move that changed nothing" {
  play(() => {
    owner = owner_of_first_edition()
    (ann, _) = hired("ann", "London", "Full-time", "2025-03-02")
    (bo, id) = hired("bo", "London", "Full-time", "2025-03-02")
    original = copy version_of(ann).sections[0].text
    revise(owner, "Annual leave", 0, "You have 26 days.")
    publish_draft(owner)
    revise(owner, "Annual leave", 0, original)
    revise(owner, "Working hours", 1, version_of(bo).sections[1].text)
    publish_draft(owner)
    change_employment(owner, id, employment_at("London", "Part-time", "2025-03-02"))
    wait(16h)
    expect flagged(ann) == ["Annual leave: service"] and flagged(bo) == ["Annual leave: service"]
  })
}

test "nothing is flagged if a revision keeps someone's text the same across their anniversary" {
  play(() => {
    owner = owner_of_first_edition()
    (ann, _) = hired("ann", "London", "Full-time", "2025-03-02")
    revise(owner, "Annual leave", 1, version_of(ann).sections[0].text)
    publish_draft(owner)
    wait(16h)
    expect version_of(ann).profile.years == 2 and flagged(ann).is_empty()
  })
}

test "a change that came after someone looked isn't marked as read" {
  play(() => {
    owner = owner_of_first_edition()
    (ann, _) = hired("ann", "Berlin", "Full-time", "2020-01-01")
    acknowledge_now(ann)
    revise(owner, "Annual leave", 2, "You have 31 days.")
    publish_draft(owner)
    marking = marking_read(ann)
    revise(owner, "Annual leave", 2, "You have 20 days.")
    publish_draft(owner)
    expect ann.send(marking) fails e and e.message.contains("has changed again")
    expect flagged(ann) == ["Annual leave: revision"]
  })
}

test "a change at the end of a long passage stops both Mark as read and Delete" {
  play(() => {
    Cast { owner, ann, .. } = two_readers()
    acknowledge_now(ann)
    policy = "This is the policy. ".repeat(250)
    revise(owner, "Leave", 0, "{policy}You have 31 days.")
    publish_draft(owner)
    (wen, _) = invited("wen", :writer)
    (marking, deleting) = (marking_read(ann), deleting_topic(wen, "Leave"))
    revise(owner, "Leave", 0, "{policy}You have 20 days.")
    publish_draft(owner)
    if each(true, false) {
      expect ann.send(marking) fails e and e.message.contains("has changed again")
      expect flagged(ann) == ["Leave: revision"]
    } else {
      expect wen.send(deleting) fails e and e.code == "changed_elsewhere"
    }
  })
}

test "an edition that changes only other people's passages doesn't stop Mark as read"
    with test_tabs {
  play(() => {
    Cast { owner, ann, .. } = two_readers()
    acknowledge_now(ann)
    publish_days(owner, 26)
    (marking, tab) = (marking_read(ann), ann.open_tab("/"))
    revise(owner, "Leave", 2, "You have 31 days.")
    publish_draft(owner)
    if each(true, false) {
      ann.send(marking)
    } else {
      expect becomes_true(15s, () => tab.is_visible("Edition 3"))
      tab.click("Mark as read")
    }

    expect flagged(ann) == []
  })
}

test "nor does a heading, an anniversary or a move that leaves their flags as they were" {
  play(() => {
    owner = owner_of_first_edition()
    (ann, id) = hired("ann", "Berlin", "Full-time", "2020-03-02")
    acknowledge_now(ann)
    revise(owner, "Annual leave", 2, "You have 31 days.")
    publish_draft(owner)
    marking = marking_read(ann)
    match each(0..3) {
      0 => {
        retitle(owner, "Speaking up", "Concerns")
        publish_draft(owner)
      }
      1 => wait(16h)
      else => change_employment(owner, id, employment_at("Berlin", "Full-time", "2019-03-02"))
    }

    ann.send(marking)
    expect flagged(ann) == []
  })
}

test "words that someone was shown can't be marked as read once they replace other words" {
  play(() => {
    Cast { owner, ann, .. } = two_readers()
    acknowledge_now(ann)
    publish_days(owner, 26)
    marking = marking_read(ann)
    publish_days(owner, 27)
    mark_all_read(ann)
    publish_days(owner, 26)
    expect ann.send(marking) fails e and e.message.contains("has changed again")
    expect flagged(ann) == ["Leave: revision"]
  })
}

test "Mark as read is refused if only a flag's reason has changed" {
  play(() => {
    Cast { owner, ann, ann_id, .. } = two_readers()
    acknowledge_now(ann)
    publish_days(owner, 30)
    expect flags_of(ann) == ["You have 25 days. > You have 30 days. (revision)"]
    marking = marking_read(ann)
    publish_days(owner, 27)
    change_employment(owner, ann_id, employment_at("Berlin", "Full-time", anns_start))
    expect ann.send(marking) fails e and e.message.contains("has changed again")
    expect flags_of(ann) == ["You have 25 days. > You have 30 days. (details)"]
  })
}

test "that holds even if they're back at the very version that they were shown" {
  play(() => {
    Cast { owner, ann, ann_id, .. } = two_readers()
    acknowledge_now(ann)
    publish_days(owner, 26)
    marking = marking_read(ann)
    for location in ["Berlin", "London"] {
      change_employment(owner, ann_id, employment_at(location, "Full-time", anns_start))
    }

    expect ann.send(marking) fails e and e.message.contains("has changed again")
    expect flags_of(ann) == ["You have 25 days. > You have 26 days. (details)"]
  })
}

test "an edition that comes out just as someone marks their changes as read is still flagged" {
  play(() => {
    owner = owner_of_first_edition()
    (ann, _) = hired("ann", "Berlin", "Full-time", "2020-01-01")
    acknowledge_now(ann)
    revise(owner, "Annual leave", 2, "You have 31 days.")
    publish_draft(owner)
    revise(owner, "Speaking up", 0, "Tell anyone.")
    (marking, call) = (marking_read(ann), publishing_now(owner))
    simulate(only: [], () => {
      replies =
        tasks.map_index(2, i => if i == 0 { ann.post_call(marking) } else { owner.post_call(call) })
      expect replies[1].status() == 200
      if replies[0].status() == 200 {
        expect flagged(ann) == ["Speaking up: revision"]
      } else {
        expect replies[0].contains("has changed again")
        expect flagged(ann) == ["Annual leave: revision", "Speaking up: revision"]
      }
    })
  })
}

// The server refuses a request of over 2 MB, and nothing limits the size of a handbook.
test "a request to publish, to mark as read or to delete a topic doesn't grow with the text" {
  play(() => {
    owner = owner_of_first_edition()
    (ann, _) = hired("ann", "Berlin", "Full-time", "2020-01-01")
    acknowledge_now(ann)
    var marking_sizes = List<Int>()
    for length in [1, 10_000] {
      revise(owner, "Annual leave", 2, "x".repeat(length))
      expect publishing_now(owner).body.size < 200
      publish_draft(owner)
      marking_sizes.push(marking_read(ann).body.size)
      expect deleting_topic(owner, "Annual leave").body.size < 200
    }

    expect marking_sizes[0] == marking_sizes[1] and marking_sizes[0] < 300
  })
}

test "someone whose contract type is new gets their first version with no flags" {
  play(() => {
    owner = owner_of_first_edition()
    owner.send(Server.categories.add(:contract, "Seasonal"))
    (ann, _) = hired("ann", "Berlin", "Seasonal", "2020-01-01")
    publish_draft(owner)
    expect flagged(ann).is_empty()
    revise(owner, "Annual leave", 2, "You have 31 days.")
    publish_draft(owner)
    expect flagged(ann) == ["Annual leave: revision"]
  })
}

test "someone whose details are cleared and recorded again starts afresh" {
  play(() => {
    owner = owner_of_first_edition()
    (ann, id) = hired("ann", "Berlin", "Full-time", "2020-01-01")
    change_employment(owner, id, none)
    change_employment(owner, id, employment_at("London", "Part-time", "2027-01-01"))
    expect flagged(ann).is_empty()
  })
}

test "an open page shows a new edition's changes, which the employee marks as read" with test_tabs {
  play(() => {
    owner = owner_of_first_edition()
    (ann, _) = hired("ann", "Austin", "Full-time", "2023-01-01")
    acknowledge_now(ann)
    tab = ann.open_tab("/")
    expect tab.count(css(".notice, .count, .dot")) == 0

    revise(owner, "Annual leave", 5, "You have 19 days.")
    revise(owner, "Expenses", 0, "This is only for London.")
    delete_topic(owner, "Speaking up")
    add_topic(owner, "Pets", "Dogs are welcome.")
    publish_draft(owner)
    expect becomes_true(15s, () => tab.is_visible("3 topics have changed for you"))
    expect tab.is_visible("Annual leave, Pets and Speaking up") and tab.has_text(css(".count"), "3")
    expect tab.texts(css(".pages .badge")) == ["Revised", "New", "No longer in the handbook"]
    expect tab.texts(css("aside a:has(.dot)")) == ["Annual leave", "Pets"]
    expect tab.texts(css("article:first-child del")) == ["18"]
    expect tab.texts(css("article:first-child ins")) == ["19"]

    expect tab.is_visible("Edition 2")
    tab.click("Show changes")
    expect tab.is_visible("You have 19 days.")
    tab.click("Mark as read")
    expect tab.count(css(".notice, .count, .dot, .pages .badge")) == 0
  })
}

test "Mark as read is stopped once if their text changes again under their eyes" with test_tabs {
  play(() => {
    owner = owner_of_first_edition()
    (ann, _) = hired("ann", "Berlin", "Full-time", "2020-01-01")
    acknowledge_now(ann)
    revise(owner, "Annual leave", 2, "You have 31 days.")
    publish_draft(owner)
    tab = ann.open_tab("/")
    revise(owner, "Annual leave", 2, "You have 20 days.")
    publish_draft(owner)
    wait(15s)
    tab.click("Mark as read")
    expect flagged(ann) == ["Annual leave: revision"]
    tab.click("Mark as read")
    expect flagged(ann) == []
  })
}

test "a change that a search hides can't be marked as read" with test_tabs {
  play(() => {
    owner = owner_of_first_edition()
    (ann, _) = hired("ann", "Berlin", "Full-time", "2020-01-01")
    acknowledge_now(ann)
    revise(owner, "Annual leave", 2, "You have 20 days.")
    publish_draft(owner)
    tab = ann.open_tab("/?search=hotel")
    expect tab.texts(css(".pages h2")) == ["Expenses"]
    expect not tab.is_visible("Mark as read")

    tab.click("Clear the search to see every change")
    expect tab.texts(css(".pages .badge")) == ["Revised"]
    tab.click("Mark as read")
    expect flagged(ann) == []
  })
}

test "Mark as read is offered just when every change and every topic is on the screen"
    with test_tabs {
  play(() => {
    owner = owner_of_first_edition()
    (ann, _) = hired("ann", "Berlin", "Full-time", "2020-01-01")
    acknowledge_now(ann)
    revise(owner, "Annual leave", each(0, 2), "Ask your manager about holidays.")  // Hers is 2.
    if each(false, true) { add_topic(owner, "Pets", "Ask your manager about dogs.") }

    if each(false, true) { delete_topic(owner, "Speaking up") }

    publish_draft(owner)
    (tab, count) = (ann.open_tab("/"), flagged(ann).size)
    headings = tab.texts(css(".pages h2"))
    for search in [
      "",
      "e",
      " ",
      "\u{200b}",
      "manager",
      "holidays",
      "dogs",
      "unsafe",
      "hotel",
      "nothing",
    ] {
      tab.type("Search", search)
      expect tab.is_visible("Mark as read")
        == (count > 0
          and tab.count(css(".pages .badge")) == count
          and tab.texts(css(".pages h2")) == headings)
    }
  })
}
