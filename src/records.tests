import calls { Edit }
import test_tabs { css }
import server/scenarios { becomes_true, kill, start, wait }
import ./employees { Details }
import ./helpers {
  Cast, acknowledge_now, anns_start, change_employment, employment_at, first_acknowledgement,
  flags_of, have_read, invited, mark_all_read, marking_read, publish_days, publish_draft,
  records_of, rename_category, retitle, sample_with_reader, signed_in, two_readers,
}
import ./main { play }
import ./people

with scenarios

const expenses = "Expenses: Keep your receipts."

test "acknowledging from two tabs leaves one record, of the whole version" with test_tabs {
  play(() => {
    ann = two_readers().ann
    (first, second) = (ann.open_tab("/"), ann.open_tab("/"))
    second.set_network(:offline)
    first.click(have_read)
    second.set_network(:ok)
    second.click(have_read)
    expect second.is_visible("Your acknowledgement is on record.")
    expect records_of(ann) == ["1, London, Full-time, 1. Leave: You have 25 days. {expenses}"]
  })
}

test "an edition stops only those whose text it changes, and a record says what was shown"
    with test_tabs {
  play(() => {
    Cast { owner, ann, bo, .. } = two_readers()
    (anns_tab, bos_tab) = (ann.open_tab("/"), bo.open_tab("/"))
    (anns_call, bos_call) = (first_acknowledgement(ann), first_acknowledgement(bo))
    publish_days(owner, 26)
    expect becomes_true(
      15s,
      () => anns_tab.is_visible("Edition 2") and bos_tab.is_visible("Edition 2"),
    )

    // Their pages may or may not have heard of it by the time that they press.
    if each(true, false) {
      bos_tab.click(have_read)
      anns_tab.click(have_read)
      expect anns_tab.has_text(css("body"), "has changed since")
    } else {
      bo.send(bos_call)
      expect ann.send(anns_call) fails e and e.message.contains("has changed again")
    }

    expect records_of(bo) == ["1, Berlin, Full-time, 7. Leave: You have 30 days. {expenses}"]
    expect records_of(ann) == []

    anns_tab.reload()
    expect anns_tab.texts(css("del")) == ["25"] and anns_tab.texts(css("ins")) == ["26"]
    expect not anns_tab.is_visible("Mark as read")
    anns_tab.click(have_read)
    expect flags_of(ann) == []
    expect records_of(ann) == ["2, London, Full-time, 1. Leave: You have 26 days. {expenses}"]
  })
}

test "a record has the headings and the names that were on the screen" with test_tabs {
  play(() => {
    Cast { owner, ann, .. } = two_readers()
    is_first = each(true, false)
    if not is_first { acknowledge_now(ann) }
    publish_days(owner, 26)
    (tab, call) =
      (ann.open_tab("/"), if is_first { first_acknowledgement(ann) } else { marking_read(ann) })
    retitle(owner, "Expenses", "Travel")
    rename_category(owner, :contract, 0, "Permanent")
    publish_draft(owner)
    if each(true, false) {
      ann.send(call)
      expect records_of(ann)[0] == "2, London, Full-time, 1. Leave: You have 26 days. {expenses}"
    } else {
      expect becomes_true(15s, () => tab.is_visible("Edition 3"))
      tab.click(if is_first { have_read } else { "Mark as read" })
      expect records_of(ann)[0]
        == "3, London, Permanent, 1. Leave: You have 26 days. Travel: Keep your receipts."
    }
  })
}

test "each record keeps its own edition's words and names, and the newest is first" with test_tabs {
  play(() => {
    Cast { owner, ann, .. } = two_readers()
    expect ann.open_tab("/records").is_visible("Nothing has been acknowledged yet.")
    acknowledge_now(ann)
    publish_days(owner, 26)
    mark_all_read(ann)
    retitle(owner, "Leave", "Holiday")
    rename_category(owner, :location, 0, "London HQ")
    publish_draft(owner)
    mark_all_read(ann)
    wait(4 * scenarios.day + 14h + 30m)
    mark_all_read(ann)
    kill()
    start([])
    expect records_of(ann) == [
      "3, London HQ, Full-time, 2. Holiday: You have 28 days. {expenses}",
      "2, London, Full-time, 1. Leave: You have 26 days. {expenses}",
      "1, London, Full-time, 1. Leave: You have 25 days. {expenses}",
    ]

    tab = ann.open_tab("/")
    tab.click("Records")
    expect tab.texts(css(".records small")) == [
      "Edition 3 · London HQ · Full-time · 2 years of service",
      "Edition 2 · London · Full-time · 1 year of service",
      "Edition 1 · London · Full-time · 1 year of service",
    ]
    tab.click(css(".records li:first-child a"))
    facts = tab.texts(css("dd"))
    expect facts[0].starts_with("Mar 5, 2027, 11:30:") and facts[0].ends_with("PM UTC")
    expect facts[1..] == ["3", "London HQ", "Full-time", "2 years"]
    expect tab.texts(css("h1, .pages h2, .pages p")) == [
      "Acknowledgement by ann",
      "Holiday",
      "You have 28 days.",
      "Expenses",
      "Keep your receipts.",
    ]
    tab.click("All records")
    expect tab.is_visible("My records")
  })
}

test "a colleague or a writer can't list or open someone's records, or tell if there are any" {
  play(() => {
    Cast { ann, ann_id, bo, .. } = two_readers()
    acknowledge_now(ann)
    for outsider in [copy bo, invited("wen", :writer).0] {
      expect outsider.send(Server.records.list(ann_id)) fails e and e.kind is :forbidden
      for number in [1, 2] {
        expect outsider.send(Server.records.one(ann_id, number)) fails e and e.kind is :forbidden
      }

      expect records_of(outsider) == []
    }

    expect ann.send(Server.records.one(ann_id, each(0, 2))) fails e and e.kind is :not_found
  })
}

test "a record outlasts a move, a disabled account and cleared details" {
  play(() => {
    Cast { owner, ann, ann_id, .. } = two_readers()
    acknowledge_now(ann)
    (opening, listed) = (Server.records.one(ann_id, 1), records_of(ann))
    record = owner.send(opening)
    change_employment(owner, ann_id, employment_at("Berlin", "Full-time", anns_start))
    owner.send(Server.people.set_disabled(ann_id, true))
    expect owner.send(opening) == record
    expect owner.send(Server.records.list(ann_id)).records == [record.summary]

    owner.send(Server.people.set_disabled(ann_id, false))
    change_employment(owner, ann_id, none)
    expect records_of(signed_in("ann")) == listed and owner.send(opening) == record
  })
}

test "a Mark as read that's refused for a flag's new reason leaves no record" {
  play(() => {
    Cast { owner, ann, ann_id, .. } = two_readers()
    acknowledge_now(ann)
    publish_days(owner, 30)
    expect flags_of(ann) == ["You have 25 days. > You have 30 days. (revision)"]
    marking = marking_read(ann)
    publish_days(owner, 27)
    change_employment(owner, ann_id, employment_at("Berlin", "Full-time", anns_start))
    expect flags_of(ann) == ["You have 25 days. > You have 30 days. (details)"]
    expect ann.send(marking) fails e and e.message.contains("has changed again")
    expect records_of(ann).size == 1
  })
}

test "an owner opens a record from People, under both its names, and prints it" with test_tabs {
  play(() => {
    Cast { owner, ann, ann_id, .. } = two_readers()
    acknowledge_now(ann)
    saved = Details { name: "ann", employment: employment_at("London", "Full-time", anns_start) }
    _ = owner.send(Server.employees.update(ann_id, Edit.of(saved, Details {
      ..saved,
      name: "Anna",
    })))

    tab = owner.open_tab("/people")
    tab.click("Edit Anna")
    tab.click("Records of what they've acknowledged")
    expect tab.is_visible("Records of Anna")
    tab.click(css(".records a"))
    menus = [css("nav"), css(".brand"), css(".me"), css(".back"), css(".record button")]
    expect menus.all(it => tab.is_visible(it))

    tab.set_printing(true)
    expect not menus.any(it => tab.is_visible(it))
    for words in [
      "Acknowledgement by ann",
      "Their name is now Anna.",
      "London",
      "You have 25 days.",
    ] {
      expect tab.is_visible(words)
    }
  })
}

test "someone who opens a record that they don't have is told so" with test_tabs {
  play(() => {
    (_, reader, id) = sample_with_reader()
    expect reader.open_tab("/records/{id}/9").is_visible("There's no such record.")
  })
}
