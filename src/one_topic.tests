import tasks
import test_tabs { BrowserTab, css, in_row }
import server/scenarios { TestClient, wait }
import ../share/handbook { Conditions, only }
import ./categories
import ./helpers {
  Cast, add_topic, change_employment, delete_topic, draft_days, flags_of, hired, invited, mailed_by,
  mark_all_read, publish_draft, publish_just, publishing_just, records_of, rename_category, retitle,
  revise, rewriting, statuses, topic_called, two_readers, version_of, write, write_again,
}
import ./main { play }
import ./passages
import ./people
import ./reading
import ./topics

with scenarios

const new_expenses = "Send in your receipts within a month."

// The edition's number, and then each heading and passage.
fn read_by(employee: TestClient) -> Text {
  version = version_of(employee)
  "{version.edition}. {version.sections.map(it => "{it.title}: {it.text}").join(" ")}"
}

const first_edition = "1. Leave: You have 25 days. Expenses: Keep your receipts."
const with_26_days = "2. Leave: You have 26 days. Expenses: Keep your receipts."

test "one topic goes out with its flags, mail and records, and the rest follow later" {
  play(() => {
    Cast { owner, ann, bo, .. } = two_readers().up_to_date()
    draft_days(owner, 26)
    revise(owner, "Expenses", 0, new_expenses)
    pets = owner.send(Server.topics.add("Pets"))
    draft = owner.send(Server.topics.draft())
    expect mailed_by(() => publish_just(owner, "Leave")) == ["ann"]
    expect read_by(ann) == with_26_days
    expect flags_of(ann) == ["You have 25 days. > You have 26 days. (revision)"]
    expect flags_of(bo) == []
    expect owner.send(Server.people.list()).map(it => it.standing)[1..] == [:unread(1), :unread(0)]

    mark_all_read(ann)
    expect records_of(ann)[0]
      == "2, London, Full-time, 1. Leave: You have 26 days. Expenses: Keep your receipts."
    expect owner.send(Server.topics.draft()) == draft
    write(owner, pets, "Dogs are welcome.")
    publish_draft(owner)
    for reader in [ann, bo] {
      expect version_of(reader).edition == 3
      expect version_of(reader).flags.map(it => it.change.title) == ["Expenses", "Pets"]
    }
  })
}

test "a topic that's unchanged, new, deleted or written again can't go out alone" {
  play(() => {
    Cast { owner, ann, .. } = two_readers().up_to_date()
    expect publish_just(owner, "Leave") fails e
      and e.message == "Nothing in Leave has changed since the last edition."
    draft_days(owner, 26)
    (call, stamp) = (
      publishing_just(owner, "Leave"),
      owner.send(Server.one_topic.review(topic_called(owner, "Leave").id)).stamp,
    )
    write_again(owner, "Leave")
    expect owner.send(call) fails e and e.message == "That topic has been deleted."
    add_topic(owner, "Pets", "Dogs are welcome.")
    for title in ["Leave", "Pets"] {
      id = topic_called(owner, title).id
      expect owner.send(Server.one_topic.publish(id, Seen.of(stamp), "")) fails e
        and e.message == is_new
    }

    expect read_by(ann) == first_edition
  })
}

test "a title that another topic of the edition has is refused, and a full edition goes through" {
  play(() => {
    Cast { owner, ann, .. } = two_readers().up_to_date()
    delete_topic(owner, "Expenses")
    retitle(owner, "Leave", "expenses")
    expect publish_just(owner, "expenses") fails e
      and e.message
        == "The latest edition has another topic called Expenses, so the title expenses has to wait."
    expect read_by(ann) == first_edition
    publish_draft(owner)
    expect read_by(ann) == "2. expenses: You have 25 days."
  })
}

test "a gap or a contradiction in the topic itself is refused, even where nobody is today" {
  play(() => {
    Cast { owner, ann, .. } = two_readers().up_to_date()
    leave = topic_called(owner, "Leave")
    if each(true, false) {
      write(owner, leave.id, "You have 40 days.", conditions: Conditions { min_years: 40 })
    } else {
      owner.send(Server.passages.remove(leave.id, Seen.of(leave.passages[2])))
    }

    expect publish_just(owner, "Leave") fails e
      and e.message.starts_with("Leave doesn't give everyone exactly one passage. For example,")
    expect read_by(ann) == first_edition
  })
}

test "nothing else in the draft stops it while the owner is deciding" {
  play(() => {
    Cast { owner, ann, .. } = two_readers().up_to_date()
    draft_days(owner, 26)
    (call, wen) = (publishing_just(owner, "Leave"), invited("wen", :writer).0)
    revise(wen, "Expenses", 0, new_expenses)
    _ = wen.send(Server.topics.add("Pets"))
    wen.send(Server.topics.move(topic_called(wen, "Leave").id, none))
    owner.send(Server.categories.add(:location, "Oslo"))
    expect owner.send(call) == 2 and read_by(ann) == with_26_days
  })
}

test "it's refused after an edit to the topic, or another edition" {
  play(() => {
    Cast { owner, ann, .. } = two_readers().up_to_date()
    draft_days(owner, 26)
    (call, olu) = (publishing_just(owner, "Leave"), invited("olu", :owner).0)
    match each(0..5) {
      0 => draft_days(olu, 27)
      1 => for days in [27, 26] { draft_days(olu, days) }
      2 => retitle(olu, "Leave", "Holiday")
      3 => publish_draft(olu)
      else => {
        revise(olu, "Expenses", 0, new_expenses)
        publish_just(olu, "Expenses")
      }
    }

    before = read_by(ann)
    expect owner.send(call) fails e and e.message == changed_meanwhile
    expect read_by(ann) == before
  })
}

test "a writer's or an employee's request is refused" {
  play(() => {
    Cast { owner, ann, .. } = two_readers().up_to_date()
    draft_days(owner, 26)
    for other in [copy ann, invited("wen", :writer).0] {
      expect other.send(publishing_just(owner, "Leave")) fails e and e.kind is :forbidden
      expect other.send(Server.one_topic.review(topic_called(owner, "Leave").id)) fails e
        and e.kind is :forbidden
    }

    expect read_by(ann) == first_edition
  })
}

test "changes to the locations and contract types wait for a full edition" {
  play(() => {
    Cast { owner, ann, .. } = two_readers().up_to_date()
    owner.send(Server.categories.add(:location, "Oslo"))
    (cy, _) = hired("cy", "Oslo", "Full-time", "2020-01-01")
    rename_category(owner, :location, 0, "London (closing)")
    draft_days(owner, 26)
    oslo = Conditions { locations: only([owner.send(Server.categories.list()).locations[2].id]) }
    if each(false, true) {
      write(owner, topic_called(owner, "Leave").id, "You have 27 days.", conditions: oslo)
    }

    expect mailed_by(() => publish_just(owner, "Leave")) == ["ann"]
    expect read_by(ann) == with_26_days and version_of(ann).profile.location == "London"
    expect cy.send(Server.reading.mine()) == :waiting(:not_covered)
  })
}

test "a topic has to cover a location until a full edition has removed that" {
  play(() => {
    Cast { owner, ann, bo_id, .. } = two_readers()
    change_employment(owner, bo_id, none)
    leave = topic_called(owner, "Leave")
    owner.send(Server.passages.remove(leave.id, Seen.of(leave.passages[2])))
    berlin = copy owner.send(Server.categories.list()).locations[1]
    owner.send(Server.categories.remove(:location, Seen.of(berlin)))
    expect publish_just(owner, "Leave") fails e and e.message.contains("someone in Berlin")
    publish_draft(owner)
    expect read_by(ann) == "2. Leave: You have 25 days. Expenses: Keep your receipts."
  })
}

test "two owners and a writer who act at once make one edition, of a topic as it was shown" {
  play(() => {
    Cast { owner, ann, .. } = two_readers().up_to_date()
    draft_days(owner, 26)
    revise(owner, "Expenses", 0, new_expenses)
    (olu, wen) = (invited("olu", :owner).0, invited("wen", :writer).0)
    (first, second) = (publishing_just(owner, "Leave"), publishing_just(olu, "Expenses"))
    leave = topic_called(wen, "Leave")
    editing = rewriting(leave.id, leave.passages[0], "You have 27 days.")
    simulate(only: [], () => {
      codes = tasks.map_index(3, i => match i {
        0 => owner.post_call(first).status()
        1 => olu.post_call(second).status()
        else => wen.post_call(editing).status()
      })

      expect (codes[0] == 200) != (codes[1] == 200) and codes[2] == 200
      with_expenses = "2. Leave: You have 25 days. Expenses: {new_expenses}"
      expect read_by(ann) == if codes[0] == 200 { with_26_days } else { with_expenses }
      expect topic_called(wen, "Leave").passages[0].text == "You have 27 days."
    })
  })
}

test "a topic is published once, even if the server crashes or its disk fails" {
  play(() => {
    Cast { owner, ann, .. } = two_readers().up_to_date()
    draft_days(owner, 26)
    (same_call, call) =
      (owner.with_header("idempotency-key", "k1"), publishing_just(owner, "Leave"))
    _ = simulate(() => same_call.post_call(call))
    expect same_call.send(call) == 2 and read_by(ann) == with_26_days
  })
}

// ## Through the page

const confirm = "Confirm and publish"

fn listed(tab: BrowserTab) -> List<Text> { tab.texts(css(".draft-change > h3")) }
fn offered(tab: BrowserTab) -> List<Text> { tab.texts(css(".draft-change:has(a) > h3")) }
fn choose(tab: BrowserTab, title: Str) { tab.click(in_row(title, "Publish just this topic")) }

test "the owner sees one topic's changes and whom they touch, and the rest stay listed"
    with test_tabs {
  play(() => {
    Cast { owner, ann, .. } = two_readers().up_to_date()
    draft_days(owner, 26)
    revise(owner, "Expenses", 0, new_expenses)
    _ = owner.send(Server.topics.add("Pets"))
    tab = owner.open_tab("/publish")
    expect tab.is_visible("Edition 2 isn't ready") and offered(tab) == ["Leave", "Expenses"]

    choose(tab, "Leave")
    expect tab.texts(css("del")) == ["25"] and tab.texts(css("ins")) == ["26"]
    expect tab.texts(css(".impact p, .impact li"))
      == ["The text changes for 1 of 2 people with a handbook.", "Leave: ann"]
    tab.click(confirm)
    expect tab.address() == "/publish" and tab.is_visible("Changes since edition 2")
    expect listed(tab) == ["Outline", "Expenses"] and tab.has_text(css("ins"), "Pets")
    expect read_by(ann) == with_26_days
    expect statuses(owner) == ["Unread changes", "Mar 1, 2027", "Up to date", "Mar 1, 2027"]
  })
}

test "a new title goes out alone, and its new place waits" with test_tabs {
  play(() => {
    Cast { owner, ann, bo, .. } = two_readers().up_to_date()
    retitle(owner, "Leave", "Holiday")
    owner.send(Server.topics.move(topic_called(owner, "Holiday").id, none))
    tab = owner.open_tab("/publish")
    expect offered(tab) == ["Holiday"]

    choose(tab, "Holiday")
    expect tab.texts(css("del")) == ["Leave"] and tab.texts(css("ins")) == ["Holiday"]
    expect tab.is_visible("The text changes for 0 of 2 people with a handbook.")
    expect mailed_by(() => tab.click(confirm)) == []
    expect read_by(ann) == "2. Holiday: You have 25 days. Expenses: Keep your receipts."
    expect flags_of(ann) == [] and flags_of(bo) == []
    expect listed(tab) == ["Outline"] and offered(tab) == []
  })
}

test "a topic that's new, deleted or written again isn't offered" with test_tabs {
  play(() => {
    owner = two_readers().up_to_date().owner
    draft_days(owner, 26)
    write_again(owner, "Leave")
    delete_topic(owner, "Expenses")
    add_topic(owner, "Pets", "Dogs are welcome.")
    tab = owner.open_tab("/publish")
    expect listed(tab) == ["Outline", "Leave", "Pets", "Leave", "Expenses"] and offered(tab) == []
  })
}

test "the owner is told why a topic can't go out alone" with test_tabs {
  play(() => {
    owner = two_readers().up_to_date().owner
    delete_topic(owner, "Expenses")
    retitle(owner, "Leave", "expenses")
    tab = owner.open_tab("/publish")
    choose(tab, "expenses")
    expect tab.has_text(css(".readiness"), "another topic called Expenses")
    expect not tab.is_visible(confirm)
  })
}

test "confirming is stopped once if the topic or the edition changes under the owner's eyes"
    with test_tabs {
  play(() => {
    Cast { owner, ann, .. } = two_readers().up_to_date()
    draft_days(owner, 26)
    (tab, olu) = (owner.open_tab("/publish"), invited("olu", :owner).0)
    choose(tab, "Leave")
    meanwhile = each("other topic", "this topic", "edition")
    revise(olu, "Expenses", 0, new_expenses)
    if meanwhile == "this topic" { draft_days(olu, 27) }
    if meanwhile == "edition" { publish_just(olu, "Expenses") }
    wait(each(0s, 1m))

    if meanwhile != "other topic" {
      before = read_by(ann)
      tab.click(confirm)
      expect read_by(ann) == before and tab.has_text(css("form"), "since")
    }

    tab.click(confirm)
    expect read_by(ann) == match meanwhile {
      "other topic" => with_26_days
      "this topic" => "2. Leave: You have 27 days. Expenses: Keep your receipts."
      else => "3. Leave: You have 26 days. Expenses: {new_expenses}"
    }
  })
}

test "a full edition is still stopped by a change to the draft, after one topic has gone out"
    with test_tabs {
  play(() => {
    Cast { owner, ann, .. } = two_readers().up_to_date()
    draft_days(owner, 26)
    (tab, olu) = (owner.open_tab("/publish"), invited("olu", :owner).0)
    revise(olu, "Expenses", 0, new_expenses)
    wait(each(0s, 1m))
    publish_just(olu, "Leave")
    wait(1m)
    tab.click("Publish edition 3")
    expect read_by(ann) == with_26_days
    tab.click("Publish edition 3")
    expect version_of(ann).edition == 3
  })
}

test "only an owner is offered it, and their note is listed with the edition" with test_tabs {
  play(() => {
    owner = two_readers().up_to_date().owner
    draft_days(owner, 26)
    writers_tab = invited("wen", :writer).0.open_tab("/publish")
    expect listed(writers_tab) == ["Leave"] and offered(writers_tab) == []

    tab = owner.open_tab("/publish")
    choose(tab, "Leave")
    tab.type(css("input[name=note]"), "Urgent fix")
    tab.click(confirm)
    expect tab.is_visible("Edition 2 is up to date")
    expect tab.has_text(css(".editions li"), "Edition 2: Urgent fix")
    tab.visit("/publish/{topic_called(owner, "Leave").id}")
    expect tab.is_visible("This topic is up to date") and not tab.is_visible(confirm)
  })
}

test "the owner is told that a new location waits, and its passage keeps its name" with test_tabs {
  play(() => {
    owner = two_readers().up_to_date().owner
    owner.send(Server.categories.add(:location, "Oslo"))
    _ = hired("cy", "Oslo", "Full-time", "2020-01-01")
    oslo = Conditions { locations: only([owner.send(Server.categories.list()).locations[2].id]) }
    write(owner, topic_called(owner, "Leave").id, "You have 27 days.", conditions: oslo)
    tab = owner.open_tab("/publish")
    choose(tab, "Leave")
    expect tab.has_text(css(".draft-change"), "Oslo · Any contract")
    expect tab.has_text(css(".readiness"), "Changes to those wait for a full edition.")
    expect tab.texts(css(".impact p")) == [
      "1 person with no handbook now will have to wait for a full edition.",
      "The text changes for 0 of 2 people with a handbook.",
    ]

    tab.click(confirm)
    expect listed(tab) == ["Outline"] and tab.has_text(css("ins"), "Oslo")
    revise(owner, "Leave", 3, "You have 28 days.")
    tab.reload()
    expect tab.texts(css(".draft-change:has(a) :is(del, ins)")) == ["27", "28"]
  })
}
