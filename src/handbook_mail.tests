import calls { Seen }
import test_tabs
import server/scenarios { checkpoint, kill, set_peer, start, wait }
import ./categories
import ./helpers {
  Cast, acknowledge_now, add_absentees, anns_start, bring_relay_back, change_employment,
  delete_topic, draft_days, employment_at, flags_of, hired, mailed_by, mend_sample, owner_of_sample,
  publish_days, publish_draft, publishing_now, records_of, rename_category, retitle, revise,
  signed_in, statuses, two_readers, write_again,
}
import ./main { play }
import ./people
import ./publishing

with scenarios

test "an edition mails just those whom it leaves something new to acknowledge" with test_tabs {
  play(() => {
    Cast { owner, ann, bo, .. } = two_readers()
    acknowledge_now(ann)
    acknowledge_now(bo)
    add_absentees(owner)
    expect mailed_by(() => publish_days(owner, 26)) == ["ann"]
    expect mailed_by(() => publish_days(owner, 25)) == []
    expect statuses(owner)[0] == "Up to date" and records_of(ann).size == 1
  })
}

test "a mail goes to one person, links to their handbook, and says nothing of what's in it" {
  play(() => {
    owner = two_readers().owner
    draft_days(owner, 26)
    revise(owner, "Leave", 2, "You have 31 days.")
    seen = Seen.of(owner.send(Server.publishing.review()).draft_revision)
    since = checkpoint()
    expect mailed_by(() => _ = owner.send(Server.publishing.publish(seen, "Union deal")))
      == ["ann", "bo"]
    [sent] = since.outgoing_calls("MAIL ann@example.com") else panic("she gets one")
    expect sent.body.lines() == [
      "Your handbook needs your attention. Please read it, and acknowledge it.",
      "",
      "https://app.example/",
    ]
    for secret in ["26 days", "Leave", "London", "Full-time", anns_start, "Union", "bo@"] {
      expect not sent.contains(secret)
    }
  })
}

test "a new name, a move or an anniversary mails nobody" with test_tabs {
  play(() => {
    Cast { owner, ann, bo_id, .. } = two_readers()
    acknowledge_now(ann)
    retitle(owner, "Leave", "Holiday")
    rename_category(owner, :location, 0, "London HQ")
    expect mailed_by(() => publish_draft(owner)) == []
    expect statuses(owner)[0] == "Up to date"
    expect mailed_by(() => {
      change_employment(owner, bo_id, employment_at("London HQ", "Full-time", "2020-01-01"))
      wait(4 * scenarios.day)
    }) == []

    // Both have a flag now, and this passage was Ann's until her anniversary.
    revise(owner, "Holiday", 0, "You have 26 days.")
    expect mailed_by(() => publish_draft(owner)) == []
  })
}

test "someone who hasn't acknowledged is mailed at each change to their text, even one back" {
  play(() => {
    owner = two_readers().owner
    expect mailed_by(() => publish_days(owner, 26)) == ["ann"]
    expect mailed_by(() => publish_days(owner, 25)) == ["ann"]
    delete_topic(owner, "Expenses")
    expect mailed_by(() => publish_draft(owner)) == ["ann", "bo"]
  })
}

test "a topic that's written again mails only those for whom it's another topic" {
  play(() => {
    Cast { owner, ann, .. } = two_readers()
    retitle(owner, "Expenses", "Travel")
    publish_draft(owner)
    acknowledge_now(ann)
    write_again(owner, "Travel")
    expect mailed_by(() => publish_draft(owner)) == []

    // Bo's first version had it under this title, and Ann last read it under the other.
    write_again(owner, "Travel")
    retitle(owner, "Travel", "Expenses")
    expect mailed_by(() => publish_draft(owner)) == ["ann"]
    expect flags_of(ann).size == 2 and flags_of(signed_in("bo")) == []
  })
}

test "the first edition mails everyone who gets it" {
  play(() => {
    owner = owner_of_sample()
    _ = hired("ann", "Berlin", "Full-time", "2020-01-01")
    add_absentees(owner)
    mend_sample(owner)
    expect mailed_by(() => publish_draft(owner)) == ["ann"]
  })
}

test "someone who had no version is mailed, unless they've acknowledged the text that they get" {
  play(() => {
    Cast { owner, ann, ann_id, bo_id, .. } = two_readers()
    acknowledge_now(ann)
    owner.send(Server.categories.add(:contract, "Seasonal"))
    location = each("London", "Berlin")
    for id in [ann_id, bo_id] {
      change_employment(owner, id, employment_at(location, "Seasonal", anns_start))
    }

    _ = hired("cy", "London", "Seasonal", "2020-01-01")
    expected: List<Text> = if location == "London" { ["bo", "cy"] } else { ["ann", "bo", "cy"] }
    expect mailed_by(() => publish_draft(owner)) == expected
  })
}

test "mail waits for the relay, through a restart, unless its person is disabled meanwhile" {
  play(() => {
    Cast { owner, ann_id, .. } = two_readers()
    set_peer("smtp", each(:down, :stall))
    draft_days(owner, 26)
    expect owner.with_timeout(1s).send(publishing_now(owner)) == 2
    wait(each(1m, 5 * scenarios.day))
    kill()
    start([])

    switches: List<Bool> = each([], [true], [true, false])
    for is_disabled in switches { owner.send(Server.people.set_disabled(ann_id, is_disabled)) }
    expected: List<Text> = if switches.is_empty() { ["ann"] } else { [] }
    expect mailed_by(() => bring_relay_back()) == expected
  })
}

test "with no mail set up, an edition is published, and the screen says that nobody will be told"
    with test_tabs {
  play(() => {
    owner = two_readers().owner
    warning = "Mail isn't set up, so nobody will be told of a new edition."
    expect not owner.open_tab("/publish").is_visible(warning)
    start(["SMTP="])
    draft_days(owner, 26)
    expect mailed_by(() => {
      tab = owner.open_tab("/publish")
      expect tab.is_visible(warning)
      tab.click("Publish edition 2")
      expect tab.is_visible("Edition 2 is up to date")
      start(["SMTP={scenarios.mail_relay_address("smtp")}"])
    }) == []

    expect mailed_by(() => publish_days(owner, 27)) == ["ann"]
  })
}
