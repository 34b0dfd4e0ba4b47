import tasks
import test_tabs { BrowserTab, css, role }
import server/scenarios
import ../share/handbook { all_but, only }
import ./categories
import ./helpers {
  deleting_topic, invited, passages_of, rewriting, set_up_company, signed_in, write,
}
import ./main { play }
import ./topics

with scenarios

test "a passage is saved with tidy text, and its locations in the company's order" {
  play(() => {
    owner = signed_in("owner")
    [berlin, leeds] = set_up_company(owner).locations.map(it => it.id) else never
    leave = owner.send(Server.topics.add("Leave"))
    conditions = Conditions {
      locations: only([leeds, berlin, leeds]),
      contracts: Scope { mode: :any, ids: ["left over"] },
    }

    write(owner, leave, " 25  days ", conditions: conditions)
    [saved] = passages_of(owner, leave) else never
    expect saved.text == "25 days"
    expect saved.conditions == Conditions { locations: only([berlin, leeds]) }
  })
}

test "conditions that make no sense are refused, with the reason" {
  play(() => {
    owner = signed_in("owner")
    leave = owner.send(Server.topics.add("Leave"))
    refusals = [
      (
        Conditions { min_years: 3, under_years: 3 },
        "Nobody has at least 3 and under 3 years of service.",
      ),
      (Conditions { locations: only([]) }, "Choose at least one location."),
      (
        Conditions { contracts: all_but(["gone"]) },
        "One of those contract types has been removed.",
      ),
    ]
    for (conditions, reason) in refusals {
      expect write(owner, leave, "25 days", conditions: conditions) fails e and e.message == reason
    }

    expect passages_of(owner, leave).is_empty()
  })
}

test "a text that's too long only once its paragraphs are spaced out is refused with its length" {
  play(() => {
    owner = signed_in("owner")
    leave = owner.send(Server.topics.add("Leave"))
    lines = "x\n".repeat(each(2, 100, 3000))
    room = 10_000 - lines.size - lines.size / 2
    write(owner, leave, lines + "x".repeat(room))
    expect write(owner, leave, lines + "x".repeat(room + 1)) fails e
      and e.message
        == "With a blank line between paragraphs, that's 10,001 characters. Write up to 10,000."
  })
}

test "of three writers who save one passage at once, one succeeds and the others are told" {
  play(() => {
    writers = ["wen", "xi", "yu"].map(name => invited(name, :writer).0)
    leave = writers[0].send(Server.topics.add("Leave"))
    write(writers[0], leave, "25 days")
    seen = copy passages_of(writers[0], leave)[0]
    replies = tasks.map_index(3, i => writers[i].post_call(rewriting(leave, seen, "{i} days")))
    expect replies.count(it => it.status() == 200) == 1
    winner = replies.find_where(it => it.status() == 200) else never
    expect passages_of(writers[0], leave)[0].text == "{winner} days"
  })
}

test "passages that are added to a topic at once are all kept" {
  play(() => {
    writers = ["wen", "xi", "yu"].map(name => invited(name, :writer).0)
    leave = writers[0].send(Server.topics.add("Leave"))
    _ = tasks.map_index(3, i => write(writers[i], leave, "{i}"))
    expect passages_of(writers[0], leave).map(it => Text(it.text)).sorted() == ["0", "1", "2"]
  })
}

test "nobody deletes a passage, or its topic, that has changed since they saw it" {
  play(() => {
    owner = signed_in("owner")
    leave = owner.send(Server.topics.add("Leave"))
    write(owner, leave, "25 days")
    (seen, deleting) = (owner.send(Server.topics.one(leave)).topic, deleting_topic(owner, "Leave"))
    _ = owner.send(rewriting(leave, seen.passages[0], "30 days"))
    expect owner.send(Server.passages.remove(leave, Seen.of(seen.passages[0]))) fails e
      and e.code == "changed_elsewhere"
    expect owner.send(deleting) fails e and e.code == "changed_elsewhere"

    owner.send(Server.passages.remove(leave, Seen.of(passages_of(owner, leave)[0])))
    expect owner.send(rewriting(leave, seen.passages[0], "28 days")) fails e
      and e.message == "That passage has been deleted."
  })
}

test "a location can't be removed while a passage names it" {
  play(() => {
    owner = signed_in("owner")
    berlin = copy set_up_company(owner).locations[0]
    leave = owner.send(Server.topics.add("Leave"))
    write(owner, leave, "25 days", conditions: Conditions { locations: all_but([berlin.id]) })
    expect owner.send(Server.categories.remove(:location, Seen.of(berlin))) fails e
      and e.message == "A passage on Leave names Berlin. Change that first."
  })
}

// ## Through the page

fn choose(tab: BrowserTab, label: Str, mode: Str, name: Str) {
  tab.type(label, mode)
  tab.type("Choose a {label.lower_ascii()}", name)
  tab.click(role(:option, name: name))
}

test "a writer adds a passage, edits it and deletes it" with test_tabs {
  play(() => {
    owner = signed_in("owner")
    _ = set_up_company(owner)
    tab = invited("wen", :writer).0.open_tab("/draft/{owner.send(Server.topics.add("Leave"))}")
    tab.click("Add a passage")
    choose(tab, "Location", "except", "Leeds")
    choose(tab, "Contract", "only", "Part-time")
    tab.type("At least", "2")
    tab.type("And under", "2")
    tab.type("Text", "You get:\n- 25 days\n- Your birthday")
    tab.click("Save to the draft")
    expect tab.texts(css(".service-fields .field-error"))
      == ["Nobody has at least 2 and under 2 years of service."]

    tab.type("And under", "5")
    tab.click("Save to the draft")
    expect tab.texts(css(".passage .audience li"))
      == ["Everywhere except Leeds", "Part-time", "2 to under 5 years"]
    expect tab.texts(css(".prose p, .prose li")) == ["You get:", "25 days", "Your birthday"]

    tab.click("Edit passage A")
    tab.type("Location", "any")
    tab.type("And under", "")
    tab.click("Save to the draft")
    expect tab.texts(css(".passage .audience li")) == ["Everywhere", "Part-time", "2 years or more"]

    tab.click("Delete passage A")
    tab.click("Delete")
    expect tab.count(css(".passage")) == 0
  })
}

test "a blank passage is refused as blank, and a long one as too long" with test_tabs {
  play(() => {
    owner = signed_in("owner")
    leave = owner.send(Server.topics.add("Leave"))
    write(owner, leave, "25 days")
    tab = owner.open_tab("/draft/{leave}")
    tab.click(each("Add a passage", "Edit passage A"))
    blanks: List<Text> = ["", "  \n\n ", "\u{200b}", "\u{a0}"]
    for text in blanks + ["x".repeat(10_001)] {
      tab.type("Text", "")
      tab.paste("Text", text)
      tab.click("Save to the draft")
      reason = if blanks.has(text) {
        "Write the passage's text."
      } else {
        "Write up to 10,000 characters."
      }

      expect tab.texts(css(".field-error")) == [reason]
    }

    expect passages_of(owner, leave).map(it => Text(it.text)) == ["25 days"]
  })
}

test "a writer is asked before their text replaces another's" with test_tabs {
  play(() => {
    owner = signed_in("owner")
    leave = owner.send(Server.topics.add("Leave"))
    write(owner, leave, "25 days")
    tab = invited("wen", :writer).0.open_tab("/draft/{leave}")
    tab.click("Edit passage A")
    tab.type("Text", "26 days")
    _ = owner.send(rewriting(leave, passages_of(owner, leave)[0], "30 days"))
    tab.click("Save to the draft")
    expect passages_of(owner, leave)[0].text == "30 days"
    tab.click("Keep mine")
    tab.click("Save to the draft")
    expect passages_of(owner, leave)[0].text == "26 days"
  })
}

test "a passage is added once, whatever the network does" with test_tabs {
  play(() => {
    owner = signed_in("owner")
    leave = owner.send(Server.topics.add("Leave"))
    tab = owner.open_tab("/draft/{leave}/new")
    tab.type("Text", "25 days")
    tab.set_network(each(:lost_request(1), :lost_reply(1), :repeat(5s)))
    tab.click("Save to the draft")
    scenarios.wait(45s)
    expect passages_of(owner, leave).size == 1

    tab.click("Add a passage")
    expect tab.value("Text") == ""
  })
}

test "typing is kept through a reload, and dropped by Cancel" with test_tabs {
  play(() => {
    owner = signed_in("owner")
    leave = owner.send(Server.topics.add("Leave"))
    tab = owner.open_tab("/draft/{leave}/new")
    tab.type("Text", "25 days")
    scenarios.wait(5s)
    tab.reload()
    expect tab.value("Text") == "25 days"
    tab.click("Cancel")
    tab.click("Add a passage")
    expect tab.value("Text") == "" and passages_of(owner, leave).is_empty()
  })
}
