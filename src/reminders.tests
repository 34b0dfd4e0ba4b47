import tasks
import test_tabs { css }
import server/scenarios { kill, set_peer, start, wait }
import ./helpers {
  Cast, acknowledge_now, add_absentees, bring_relay_back, hired, invited, mailed_by, publish_days,
  remind, two_readers,
}
import ./main { play }
import ./people

with scenarios

test "reminders go to everyone with something to acknowledge, once in each UTC day" with test_tabs {
  play(() => {
    Cast { owner, ann, .. } = two_readers()
    acknowledge_now(ann)
    add_absentees(owner)
    (wen, _) = invited("wen", :writer)  // They have no details.
    tab = owner.open_tab("/people")
    for (answer, expected) in [("Cancel", 0), ("Send", 1)] {
      expect mailed_by(() => {
        tab.click("Send reminders")
        expect tab.is_visible("Send 1 reminder?")
        tab.click(answer)
      }) == List.filled(expected, Text("bo"))
    }

    expect mailed_by(() => publish_days(owner, 26)) == ["ann"]
    expect mailed_by(() => { expect remind(owner) == 1 }) == ["ann"]
    kill()
    start([])
    expect mailed_by(() => { expect remind(owner) == 0 }) == []
    tab.click("Send reminders")
    expect tab.has_text(css(".toasts"), "Nobody is due a reminder.")

    wait(14h + 50m)
    expect remind(owner) == 0
    wait(10m)
    expect wen.send(Server.reminders.count()) fails e and e.kind is :forbidden
    expect wen.send(Server.reminders.send(Seen.of(2))) fails e and e.kind is :forbidden
    expect mailed_by(() => { expect remind(owner) == 2 }) == ["ann", "bo"]
  })
}

test "none goes if their number has changed since the owner was told" with test_tabs {
  play(() => {
    owner = two_readers().owner
    tab = owner.open_tab("/people")
    tab.click("Send reminders")
    expect tab.is_visible("Send 2 reminders?")
    _ = hired("cy", "London", "Full-time", "2020-01-01")
    expect mailed_by(() => {
      tab.click("Send")
      expect tab.has_text(css("body"), "so none were sent")
    }) == []

    expect remind(owner) == 3
  })
}

test "two owners who remind at once send each person one" {
  play(() => {
    owners = [two_readers().owner, invited("olu", :owner).0]
    simulate(only: [], () => {
      expect mailed_by(() => {
        replies = tasks.map_index(2, i => owners[i].post_call(Server.reminders.send(Seen.of(2))))
        expect replies.count(it => it.status() == 200) == 1
      }) == ["ann", "bo"]
    })
  })
}

test "a reminder that the relay holds up until the next day is that day's only one" {
  play(() => {
    owner = two_readers().owner
    set_peer("smtp", :down)
    expect remind(owner) == 2
    wait(16h)
    kill()
    start([])
    expect remind(owner) == 0
    expect mailed_by(() => bring_relay_back()) == ["ann", "bo"]
    expect remind(owner) == 0
    wait(24h)
    expect mailed_by(() => _ = remind(owner)) == ["ann", "bo"]
  })
}

test "disabling someone drops their waiting reminder, and they can have another later" {
  play(() => {
    Cast { owner, ann_id, .. } = two_readers()
    set_peer("smtp", :down)
    expect remind(owner) == 2
    wait(16h)
    for is_disabled in [true, false] { owner.send(Server.people.set_disabled(ann_id, is_disabled)) }
    expect mailed_by(() => bring_relay_back()) == ["bo"]
    expect mailed_by(() => _ = remind(owner)) == ["ann"]
  })
}

test "with no mail set up, reminders are refused" with test_tabs {
  play(() => {
    owner = two_readers().owner
    start(["SMTP="])
    refusal = "Mail isn't set up, so no reminders can be sent."
    expect owner.send(Server.reminders.send(Seen.of(2))) fails e and e.message == refusal
    tab = owner.open_tab("/people")
    tab.click("Send reminders")
    expect tab.has_text(css("body"), refusal)
  })
}
