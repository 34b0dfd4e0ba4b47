import tasks
import test_tabs { css }
import server/scenarios { TestClient, kill, start }
import ../share/company { Kind }
import ../share/handbook { only }
import ./categories
import ./helpers {
  delete_topic, invited, mend_sample, owner_of_first_edition, owner_of_sample, publish_draft,
  publishing_now, revise, sample_with_reader, set_up_company, signed_in, topic_called, write,
}
import ./main { play }
import ./passages
import ./topics

with scenarios

fn edition_count(writer: TestClient) -> Int { writer.send(Server.publishing.history()).size }

test "a draft with a gap or a contradiction is refused, with an example" {
  play(() => {
    owner = owner_of_sample()
    expect publish_draft(owner) fails e
      and e.message
        == "Annual leave doesn't give everyone exactly one passage. For example, someone in Austin (Full-time) with 3 years of service would get no passage."

    delete_topic(owner, "Annual leave")
    expect publish_draft(owner) fails e and e.message.ends_with("would get both B and D.")
    expect edition_count(owner) == 0
  })
}

test "an empty draft is refused, and so is a topic with no passages" {
  play(() => {
    owner = signed_in("owner")
    expect publish_draft(owner) fails e and e.message.contains("at least one location")
    _ = set_up_company(owner)
    expect publish_draft(owner) fails e and e.message == "It needs at least one topic."
    leave = owner.send(Server.topics.add("Leave"))
    expect publish_draft(owner) fails e and e.message.contains("would get no passage")
    write(owner, leave, "25 days")
    expect owner.send(publishing_now(owner)) == 1
  })
}

test "a writer can't publish" {
  play(() => {
    mend_sample(owner_of_sample())
    (wen, _) = invited("wen", :writer)
    expect publish_draft(wen) fails e and e.message == "Only the handbook's owner can do that."
  })
}

test "nothing is published that was saved after the owner looked" {
  play(() => {
    owner = owner_of_sample()
    mend_sample(owner)
    as_reviewed = publishing_now(owner)
    match each(0..4) {
      0 => revise(invited("wen", :writer).0, "Speaking up", 0, "Don't.")
      1 => owner.send(Server.topics.move(topic_called(owner, "Annual leave").id, none))
      2 => owner.send(Server.categories.add(:location, "Oslo"))
      else => owner.send(Server.categories.add(:contract, "Seasonal"))
    }

    expect owner.send(as_reviewed) fails e and e.message == changed_meanwhile
    expect edition_count(owner) == 0
  })
}

test "two owners who publish at once make one edition" {
  play(() => {
    owners = [owner_of_sample(), invited("olu", :owner).0]
    mend_sample(owners[0])
    call = publishing_now(owners[0])
    replies = tasks.map_index(2, i => owners[i].post_call(call))
    expect replies.count(it => it.status() == 200) == 1
    expect replies.any(it => it.contains("Nothing has changed since the last edition."))
    expect edition_count(owners[0]) == 1
  })
}

test "a passage that's deleted just as the owner publishes never leaves a gap in the edition" {
  play(() => {
    owner = owner_of_sample()
    mend_sample(owner)
    (wen, _) = invited("wen", :writer)
    topic = topic_called(wen, "Working hours")
    (reviewed, call) = (owner.send(Server.topics.draft()), publishing_now(owner))
    deleting = Server.passages.remove(topic.id, Seen.of(topic.passages[0]))
    simulate(only: [], () => {
      replies = tasks.map_index(2, i => if i == 0 {
        owner.post_call(call)
      } else {
        wen.post_call(deleting)
      })

      expected: Handbook? = if replies[0].status() == 200 { copy reviewed } else { none }
      expect owner.send(Server.publishing.review()).published == expected
      expect topic_called(wen, "Working hours").passages.size == 1
    })
  })
}

test "an edition is published once, even if the server crashes or its disk fails" {
  play(() => {
    owner = owner_of_sample()
    mend_sample(owner)
    (same_call, call) = (owner.with_header("idempotency-key", "k1"), publishing_now(owner))
    _ = simulate(() => same_call.post_call(call))
    expect same_call.send(call) == 1
    expect edition_count(owner) == 1
  })
}

test "an edition stays as it was through later edits and a restart" {
  play(() => {
    owner = owner_of_first_edition()
    first = owner.send(Server.topics.draft())
    revise(owner, "Speaking up", 0, "Don't.")
    owner.send(Server.categories.add(:location, "Oslo"))
    kill()
    start([])
    expect owner.send(Server.publishing.review()).published == first
  })
}

// ## Through the page

test "the owner is offered Publish only once the draft is sound" with test_tabs {
  play(() => {
    owner = owner_of_sample()
    tab = owner.open_tab("/publish")
    expect tab.is_visible("Edition 1 isn't ready") and not tab.is_visible("Publish edition 1")

    mend_sample(owner)
    writers_tab = invited("wen", :writer).0.open_tab("/publish")
    expect writers_tab.is_visible("Edition 1 is ready")
    expect not writers_tab.is_visible("Publish edition 1")

    tab.reload()
    tab.type(css("input[name=note]"), "At last")
    tab.click("Publish edition 1")
    expect tab.is_visible("Edition 1 is up to date")
    expect tab.has_text(css(".editions li"), "Edition 1: At last")
    expect tab.texts(css(".editions small")) == ["Mar 1, 2027, by Handbook owner"]
  })
}

test "the review shows just the passages that have changed" with test_tabs {
  play(() => {
    owner = owner_of_first_edition()
    revise(owner, "Annual leave", 5, "You have 19 days.")
    delete_topic(owner, "Speaking up")
    tab = owner.open_tab("/publish")
    expect tab.texts(css(".draft-change > h3")) == ["Outline", "Annual leave", "Speaking up"]
    leave = ".draft-change:nth-of-type(2)"
    expect tab.texts(css("{leave} del")) == ["18"] and tab.texts(css("{leave} ins")) == ["19"]
    expect tab.has_text(css(leave), "Austin · Any contract · 3 to under 5 years")
    expect not tab.has_text(css(leave), "London")
  })
}

test "the review says so if passages were only written again" with test_tabs {
  play(() => {
    owner = owner_of_first_edition()
    topic = topic_called(owner, "Speaking up")
    owner.send(Server.passages.remove(topic.id, Seen.of(topic.passages[0])))
    write(owner, topic.id, topic.passages[0].text)
    expect owner.open_tab("/publish").has_text(css("main"), "with the same words and conditions")
  })
}

test "the review doesn't blame passages if a location or a contract type was added again"
    with test_tabs {
  play(() => {
    (owner, kind) = (owner_of_first_edition(), each(Kind.location, :contract))
    owner.send(Server.categories.add(kind, "Remote"))
    for title in ["Annual leave", "Expenses"] {  // These would have a gap for a new location.
      delete_topic(owner, title)
    }

    publish_draft(owner)
    remote = copy owner.send(Server.categories.list()).categories(kind)[3]
    owner.send(Server.categories.remove(kind, Seen.of(remote)))
    owner.send(Server.categories.add(kind, "Remote"))
    expect owner.open_tab("/publish").has_text(css("main .empty"), kind.noun)
  })
}

test "Publish is stopped once if the draft changes under the owner's eyes" with test_tabs {
  play(() => {
    owner = owner_of_sample()
    mend_sample(owner)
    tab = owner.open_tab("/publish")
    tab.hide()
    revise(invited("wen", :writer).0, "Speaking up", 0, "Don't.")
    tab.show()
    tab.click("Publish edition 1")
    expect tab.has_text(css("main"), "this has changed since") and edition_count(owner) == 0
    tab.click("Publish edition 1")
    expect edition_count(owner) == 1
  })
}

test "a writer reads the draft as the example of each problem would" with test_tabs {
  play(() => {
    _ = owner_of_sample()
    tab = invited("wen", :writer).0.open_tab("/draft")
    tab.click(css(".problem.gap a", text: "Read as them"))
    expect tab.texts(css(".pages .badge")) == ["Gap"] and tab.value("Years of service") == "3"
    expect tab.texts(css(".letter")) == ["A", "C", "A", "A"]
    tab.type("Years of service", "5")
    expect tab.texts(css(".letter")) == ["E", "A", "C", "B", "A"]

    tab.visit("/draft")
    tab.click(css(".problem.contradiction a", text: "Read as them"))
    expect tab.texts(css(".pages .badge")) == ["Contradiction"]
    expect tab.texts(css(".letter")) == ["C", "A", "B", "D", "C", "A"]
  })
}

test "a writer reads an earlier edition as it was" with test_tabs {
  play(() => {
    owner = owner_of_first_edition()
    revise(owner, "Annual leave", 2, "You have 31 days.")
    publish_draft(owner)
    tab = owner.open_tab("/publish")
    expect tab.texts(css(".editions a")) == ["Edition 2", "Edition 1"]
    expect tab.texts(css(".editions li:has(.badge) a")) == ["Edition 2"]
    tab.click("Edition 1")
    tab.type("Location", owner.send(Server.topics.draft()).company.locations[1].id)
    expect tab.has_text(css(".pages"), "You have 30 days")
    tab.type("Version", "2")
    expect tab.is_visible("You have 31 days.")
    tab.type("Contract", owner.send(Server.topics.draft()).company.contracts[1].id)
    expect tab.is_visible("You have 31 days.")
      and tab.has_text(css(".pages"), "Your days and hours")
  })
}

test "a preview puts right an address that's out of range, unless there's no such edition"
    with test_tabs {
  play(() => {
    owner = sample_with_reader().0
    london = copy owner.send(Server.categories.list()).locations[0]
    for (years, letter, days) in [(75, "B", 28), (-3, "A", 25)] {
      tab = owner.open_tab("/preview?edition=1&location=nowhere&years={years}")
      expect london.name == "London" and tab.value("Location") == london.id
      expect tab.texts(css("article:first-child :is(h2, .letter)")) == ["Annual leave", letter]
      expect tab.has_text(css("article:first-child"), "You have {days} days")
    }

    expect owner.open_tab("/preview?edition=9").is_visible("There's no edition 9.")
  })
}
