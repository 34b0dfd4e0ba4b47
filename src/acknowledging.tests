// The first acknowledgement, and how Mark as read follows it.
import calls { Seen }
import tasks
import test_tabs { css }
import server/scenarios { becomes_true, stored_rows }
import ./helpers {
  Cast, acknowledge_now, add_topic, anns_start, change_employment, choose_password, delete_topic,
  employment_at, first_acknowledgement, flags_of, have_read, invitee, mark_all_read, marking_read,
  publish_days, publish_draft, retitle, revise, signed_in, two_readers, version_of,
}
import ./main { play }
import ./reading

with scenarios

fn record_count() -> Int { stored_rows("records").size }

test "someone is asked to acknowledge until they have, and that clears their flags" with test_tabs {
  play(() => {
    Cast { owner, ann, .. } = two_readers()
    publish_days(owner, 26)
    tab = ann.open_tab("/")
    expect tab.has_text(css("main > .alert"), "You haven't acknowledged your handbook yet.")
    expect tab.is_visible("1 topic has changed for you") and not tab.is_visible("Mark as read")
    expect ann.send(marking_read(ann)) fails e and e.message.starts_with("Read your whole handbook")

    tab.click(have_read)
    expect tab.count(css("main > .alert, .notice, .count")) == 0 and not tab.is_visible(have_read)
    expect flags_of(ann) == [] and record_count() == 1

    publish_days(owner, 27)
    tab.reload()
    expect tab.has_text(css(".notice"), "Marking as read acknowledges your handbook")
    expect not tab.is_visible(have_read)
    tab.click("Mark as read")
    mark_all_read(ann)
    expect flags_of(ann) == [] and record_count() == 2
  })
}

test "it isn't offered while a search hides a topic, even one that has gone" with test_tabs {
  play(() => {
    Cast { owner, ann, .. } = two_readers()
    tab = ann.open_tab("/")
    for (search, is_offered) in [("receipts", false), ("zzz", false), ("you", true), (" ", true)] {
      tab.type("Search", search)
      expect tab.is_visible(have_read) == is_offered
    }

    delete_topic(owner, "Expenses")
    publish_draft(owner)
    tab.visit("/?search=days")
    expect tab.texts(css(".pages h2")) == ["Leave"] and not tab.is_visible(have_read)
    tab.click("Clear the search to acknowledge your handbook")
    expect tab.texts(css(".pages h2")) == ["Leave", "Expenses"] and tab.is_visible(have_read)
  })
}

test "Mark as read waits while a search hides a topic that hasn't changed" with test_tabs {
  play(() => {
    Cast { owner, ann, .. } = two_readers()
    acknowledge_now(ann)
    publish_days(owner, 26)
    (tab, clear) = (ann.open_tab("/?search=days"), "Clear the search to mark this as read")
    expect tab.texts(css(".pages h2")) == ["Leave"] and not tab.is_visible("Mark as read")
    tab.click(clear)
    expect tab.is_visible("Mark as read")

    tab.type("Search", "you")
    expect tab.texts(css(".pages h2")) == ["Leave", "Expenses"] and not tab.is_visible(clear)
    tab.click("Mark as read")
    expect flags_of(ann) == [] and record_count() == 2
  })
}

test "it's refused if their text has changed in any way since it was shown" {
  play(() => {
    Cast { owner, ann, ann_id, .. } = two_readers()
    call = first_acknowledgement(ann)
    match each(0..6) {
      0 => publish_days(owner, 26)
      1 => {
        delete_topic(owner, "Expenses")
        publish_draft(owner)
      }
      2 => {
        add_topic(owner, "Pets", "Keep your receipts.")
        publish_draft(owner)
      }
      3 => scenarios.wait(4 * scenarios.day)
      4 => change_employment(owner, ann_id, employment_at("Berlin", "Full-time", anns_start))
      else => change_employment(owner, ann_id, none)
    }

    expect ann.send(call) fails e and e.message.contains("has changed again")
    expect record_count() == 0
  })
}

test "a new heading, someone else's passage or a move to the same text doesn't stop it"
    with test_tabs {
  play(() => {
    Cast { owner, ann, ann_id, .. } = two_readers()
    publish_days(owner, 30)
    (call, tab) = (first_acknowledgement(ann), ann.open_tab("/"))
    match each(0..3) {
      0 => {
        retitle(owner, "Leave", "Holiday")
        publish_draft(owner)
      }
      1 => {
        revise(owner, "Leave", 2, "You have 31 days.")
        publish_draft(owner)
      }
      else => {
        change_employment(owner, ann_id, employment_at("Berlin", "Full-time", anns_start))
        publish_days(owner, 27)
      }
    }

    expect becomes_true(15s, () => tab.is_visible("Edition 3"))
    if each(true, false) { ann.send(call) } else { tab.click(have_read) }
    expect flags_of(ann) == [] and record_count() == 1
  })
}

test "nobody can make a record of a version that wasn't theirs, or that lacks today's text" {
  play(() => {
    Cast { owner, ann, bo, .. } = two_readers()
    is_first = each(true, false)
    if not is_first { acknowledge_now(ann) }
    earlier = version_of(ann).version_key

    // Berlin's words are now hers too, and so are those for longer service.
    revise(owner, "Leave", 1, "You have 30 days.")
    publish_days(owner, 30)
    version = version_of(ann)
    (edition, location, contract, years) = version.version_key
    for forged in [
      earlier,
      version_of(bo).version_key,
      (edition, location, contract, years + 1),
      (edition + 1, location, contract, years),
      (Int.max_value(), "", "", -1),
    ] {
      call = if is_first {
        Server.reading.acknowledge(Seen.of(version.text_stamp else never), forged)
      } else {
        Server.reading.mark_read(Seen.of(version.stamp else never), forged)
      }

      expect ann.send(call) fails e and e.kind is :invalid
    }

    expect record_count() == if is_first { 0 } else { 1 }
  })
}

test "nor of one from before they accepted their invitation" {
  play(() => {
    Cast { owner, ann, .. } = two_readers()
    (hire, first) = (
      invitee("nia", employment: employment_at("London", "Full-time", anns_start)),
      version_of(ann).version_key,
    )
    retitle(owner, "Leave", "Holiday")
    publish_draft(owner)
    choose_password(hire.code)
    nia = signed_in("nia")
    stamp = version_of(nia).text_stamp else never
    expect nia.send(Server.reading.acknowledge(Seen.of(stamp), first)) fails e
      and e.kind is :invalid
  })
}

test "a page from before their first acknowledgement can't clear a later flag" {
  play(() => {
    Cast { owner, ann, .. } = two_readers()
    stale = first_acknowledgement(ann)
    publish_days(owner, 26)
    acknowledge_now(ann)
    publish_days(owner, 25)
    expect ann.send(stale) fails e and e.message.contains("has changed again")
    expect flags_of(ann) == ["You have 26 days. > You have 25 days. (revision)"]
  })
}

test "two tabs that acknowledge just as an edition comes out make one record" {
  play(() => {
    Cast { owner, bo, .. } = two_readers()
    call = first_acknowledgement(bo)
    simulate(only: [], () => {
      _ = tasks.map_index(3, i => if i == 0 { publish_days(owner, 26) } else { bo.send(call) })
      expect record_count() == 1
    })
  })
}

test "an acknowledgement is recorded once, even if the server crashes or its disk fails" {
  play(() => {
    ann = two_readers().ann
    call = first_acknowledgement(ann)
    _ = simulate(() => ann.post_call(call))
    ann.send(call)
    expect record_count() == 1 and version_of(ann).text_stamp is none
  })
}
