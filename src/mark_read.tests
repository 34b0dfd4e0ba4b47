// What stops Mark as read, and what doesn't. acknowledging.tests has the first acknowledgement.
import tasks
import test_tabs
import server/scenarios { becomes_true, wait }
import ./helpers {
  Cast, acknowledge_now, anns_start, change_employment, deleting_topic, employment_at, flagged,
  flags_of, hired, invited, mark_all_read, marking_read, owner_of_first_edition, publish_days,
  publish_draft, publishing_now, retitle, revise, two_readers,
}
import ./main { play }

with scenarios

test "a change that came after someone looked isn't marked as read" {
  play(() => {
    owner = owner_of_first_edition()
    (ann, _) = hired("ann", "Berlin", "Full-time", "2020-01-01")
    acknowledge_now(ann)
    revise(owner, "Annual leave", 2, "You have 31 days.")
    publish_draft(owner)
    marking = marking_read(ann)
    revise(owner, "Annual leave", 2, "You have 20 days.")
    publish_draft(owner)
    expect ann.send(marking) fails e and e.message.contains("has changed again")
    expect flagged(ann) == ["Annual leave: revision"]
  })
}

test "a change at the end of a long passage stops both Mark as read and Delete" {
  play(() => {
    Cast { owner, ann, .. } = two_readers()
    acknowledge_now(ann)
    policy = "This is the policy. ".repeat(250)
    revise(owner, "Leave", 0, "{policy}You have 31 days.")
    publish_draft(owner)
    (wen, _) = invited("wen", :writer)
    (marking, deleting) = (marking_read(ann), deleting_topic(wen, "Leave"))
    revise(owner, "Leave", 0, "{policy}You have 20 days.")
    publish_draft(owner)
    if each(true, false) {
      expect ann.send(marking) fails e and e.message.contains("has changed again")
      expect flagged(ann) == ["Leave: revision"]
    } else {
      expect wen.send(deleting) fails e and e.code == "changed_elsewhere"
    }
  })
}

test "an edition that changes only other people's passages doesn't stop Mark as read"
    with test_tabs {
  play(() => {
    Cast { owner, ann, .. } = two_readers()
    acknowledge_now(ann)
    publish_days(owner, 26)
    (marking, tab) = (marking_read(ann), ann.open_tab("/"))
    revise(owner, "Leave", 2, "You have 31 days.")
    publish_draft(owner)
    if each(true, false) {
      ann.send(marking)
    } else {
      expect becomes_true(15s, () => tab.is_visible("Edition 3"))
      tab.click("Mark as read")
    }

    expect flagged(ann) == []
  })
}

test "nor does a heading, an anniversary or a move that leaves their flags as they were" {
  play(() => {
    owner = owner_of_first_edition()
    (ann, id) = hired("ann", "Berlin", "Full-time", "2020-03-02")
    acknowledge_now(ann)
    revise(owner, "Annual leave", 2, "You have 31 days.")
    publish_draft(owner)
    marking = marking_read(ann)
    match each(0..3) {
      0 => {
        retitle(owner, "Speaking up", "Concerns")
        publish_draft(owner)
      }
      1 => wait(16h)
      else => change_employment(owner, id, employment_at("Berlin", "Full-time", "2019-03-02"))
    }

    ann.send(marking)
    expect flagged(ann) == []
  })
}

test "words that someone was shown can't be marked as read once they replace other words" {
  play(() => {
    Cast { owner, ann, .. } = two_readers()
    acknowledge_now(ann)
    publish_days(owner, 26)
    marking = marking_read(ann)
    publish_days(owner, 27)
    mark_all_read(ann)
    publish_days(owner, 26)
    expect ann.send(marking) fails e and e.message.contains("has changed again")
    expect flagged(ann) == ["Leave: revision"]
  })
}

test "Mark as read is refused if only a flag's reason has changed" {
  play(() => {
    Cast { owner, ann, ann_id, .. } = two_readers()
    acknowledge_now(ann)
    publish_days(owner, 30)
    expect flags_of(ann) == ["You have 25 days. > You have 30 days. (revision)"]
    marking = marking_read(ann)
    publish_days(owner, 27)
    change_employment(owner, ann_id, employment_at("Berlin", "Full-time", anns_start))
    expect ann.send(marking) fails e and e.message.contains("has changed again")
    expect flags_of(ann) == ["You have 25 days. > You have 30 days. (details)"]
  })
}

test "that holds even if they're back at the very version that they were shown" {
  play(() => {
    Cast { owner, ann, ann_id, .. } = two_readers()
    acknowledge_now(ann)
    publish_days(owner, 26)
    marking = marking_read(ann)
    for location in ["Berlin", "London"] {
      change_employment(owner, ann_id, employment_at(location, "Full-time", anns_start))
    }

    expect ann.send(marking) fails e and e.message.contains("has changed again")
    expect flags_of(ann) == ["You have 25 days. > You have 26 days. (details)"]
  })
}

test "an edition that comes out just as someone marks their changes as read is still flagged" {
  play(() => {
    owner = owner_of_first_edition()
    (ann, _) = hired("ann", "Berlin", "Full-time", "2020-01-01")
    acknowledge_now(ann)
    revise(owner, "Annual leave", 2, "You have 31 days.")
    publish_draft(owner)
    revise(owner, "Speaking up", 0, "Tell anyone.")
    (marking, call) = (marking_read(ann), publishing_now(owner))
    simulate(only: [], () => {
      replies =
        tasks.map_index(2, i => if i == 0 { ann.post_call(marking) } else { owner.post_call(call) })
      expect replies[1].status() == 200
      if replies[0].status() == 200 {
        expect flagged(ann) == ["Speaking up: revision"]
      } else {
        expect replies[0].contains("has changed again")
        expect flagged(ann) == ["Annual leave: revision", "Speaking up: revision"]
      }
    })
  })
}

// The server refuses a request of over 2 MB, and nothing limits the size of a handbook.
test "a request to publish, to mark as read or to delete a topic doesn't grow with the text" {
  play(() => {
    owner = owner_of_first_edition()
    (ann, _) = hired("ann", "Berlin", "Full-time", "2020-01-01")
    acknowledge_now(ann)
    var marking_sizes = List<Int>()
    for length in [1, 10_000] {
      revise(owner, "Annual leave", 2, "x".repeat(length))
      expect publishing_now(owner).body.size < 200
      publish_draft(owner)
      marking_sizes.push(marking_read(ann).body.size)
      expect deleting_topic(owner, "Annual leave").body.size < 200
    }

    expect marking_sizes[0] == marking_sizes[1] and marking_sizes[0] < 300
  })
}
