import calls { Edit }
import test_tabs { css }
import server/scenarios { TestClient, wait }
import ./categories
import ./helpers {
  Cast, acknowledge_now, anns_start, change_employment, choose_password, delete_topic,
  employment_at, forecast, hired, invitee, mark_all_read, owner_of_first_edition, publish_days,
  publish_draft, revise, sample_with_reader, signed_in, statuses, topic_called, two_readers,
  version_of,
}
import ./main { play }
import ./people
import ./topics

with scenarios

test "before publishing, the owner sees whose text would change" with test_tabs {
  play(() => {
    owner = owner_of_first_edition()
    owner.send(Server.categories.add(:contract, "Seasonal"))
    _ = hired("ann", "Berlin", "Full-time", "2020-01-01")
    _ = hired("bo", "Berlin", "Part-time", "2026-01-01")
    _ = hired("cy", "London", "Full-time", "2020-01-01")
    _ = hired("di", "Berlin", "Seasonal", "2020-01-01")
    owner.send(Server.people.set_disabled(hired("ed", "Berlin", "Full-time", "2020-01-01").1, true))
    revise(owner, "Annual leave", 2, "You have 31 days.")
    revise(owner, "Working hours", 1, "See your contract.")

    tab = owner.open_tab("/publish")
    expect tab.texts(css(".impact p")) == [
      "1 person with no handbook now will get one.",
      "The text changes for 2 of 3 people with a handbook.",
    ]
    expect tab.texts(css(".impact li")) == ["Annual leave: ann and bo", "Working hours: bo"]
  })
}

test "nobody is named twice, or called a first-time reader after a move" with test_tabs {
  play(() => {
    owner = owner_of_first_edition()
    _ = hired("ann", "Berlin", "Full-time", "2020-01-01")
    (_, bo_id) = hired("bo", "Berlin", "Part-time", "2020-01-01")
    owner.send(Server.categories.add(:contract, "Seasonal"))
    change_employment(owner, bo_id, employment_at("Berlin", "Seasonal", "2020-01-01"))

    // One topic goes, and another is revised and takes its title.
    delete_topic(owner, "Annual leave")
    revise(owner, "Sabbaticals", 1, "You have 31 days.")
    id = topic_called(owner, "Sabbaticals").id
    _ = owner.send(Server.topics.rename(id, Edit.of("Sabbaticals", "Annual leave")))

    expect forecast(owner) == [
      "1 person with no handbook now will get one.",
      "The text changes for 1 of 1 person with a handbook.",
      "Annual leave: ann",
    ]
  })
}

test "the owner is given up to seven names, and then six and a count" with test_tabs {
  play(() => {
    owner = sample_with_reader().0
    for name in ["B", "C", "D", "E", "F", "G"] {
      _ = hired(name, "Berlin", "Full-time", "2020-01-01")
    }

    revise(owner, "Speaking up", 0, "Tell anyone.")
    expect forecast(owner) == [
      "The text changes for 7 of 7 people with a handbook.",
      "Speaking up: A, B, C, D, E, F and G",
    ]

    _ = hired("H", "Berlin", "Full-time", "2020-01-01")
    expect forecast(owner) == [
      "The text changes for 8 of 8 people with a handbook.",
      "Speaking up: A, B, C, D, E, F and 2 others",
    ]
  })
}

type Place = Int where 0 <= it < 5
type DraftEdit = reword(Place, Place) | delete(Place) | take_title(Place, Place)
type DraftEdits = List<DraftEdit> where it.size <= 4  // The sample has five topics, so one is left.

fn make_edit(owner: TestClient, draft_edit: DraftEdit) {
  var draft = owner.send(Server.topics.draft()).topics
  match draft_edit {
    :reword(place, passage) => {
      topic = draft[place % draft.size]
      revise(owner, topic.title, passage % topic.passages.size, "Ask your manager.")
    }
    :delete(place) => delete_topic(owner, draft[place % draft.size].title)
    :take_title(from, to) => {
      deleted = draft.remove(from % draft.size)
      heir = draft[to % draft.size]
      delete_topic(owner, deleted.title)
      _ = owner.send(Server.topics.rename(heir.id, Edit.of(heir.title, deleted.title)))
    }
  }
}

test "the owner is told of just the flags that publishing then brings" (edits: DraftEdits) {
  set_time_limit(5m)
  play(() => {
    owner = owner_of_first_edition()
    owner.send(Server.categories.add(:contract, "Seasonal"))
    readers = [
      ("ann", hired("ann", "Berlin", "Full-time", "2020-01-01").0),
      ("bo", hired("bo", "London", "Part-time", "2026-01-01").0),
      ("cy", hired("cy", "Berlin", "Seasonal", "2020-01-01").0),
    ]

    // These accept only after the edition, which then brings them nothing.
    invitees = [("di", "Full-time"), ("ed", "Seasonal")].map(((name, contract)) => {
      (name, invitee(name, employment: employment_at("Berlin", contract, "2020-01-01")).code)
    })

    for draft_edit in edits { make_edit(owner, draft_edit) }
    told = owner.send(Server.readership.impact())
    publish_draft(owner)

    var happened = Impact { readers: 3, waiting: 1 }
    for (name, reader) in readers {
      titles = Set.of(version_of(reader).flags.map(it => Text(it.change.title)))
      if titles.size > 0 { happened.changed += 1 }
      for title in titles { happened.names_by_topic.get_or_insert(title, []).push(name) }
    }

    expect told == happened
    for (name, code) in invitees {
      choose_password(code)
      expect version_of(signed_in(name)).flags == []
    }
  })
}

test "the owner sees who has unread changes, and who has nothing to read" with test_tabs {
  play(() => {
    owner = owner_of_first_edition()
    (ann, _) = hired("ann", "Berlin", "Full-time", "2020-01-01")
    acknowledge_now(hired("bo", "Berlin", "Full-time", "2020-01-01").0)
    acknowledge_now(hired("cy", "London", "Full-time", "2020-01-01").0)
    revise(owner, "Annual leave", 2, "You have 31 days.")
    publish_draft(owner)
    mark_all_read(ann)
    owner.send(Server.categories.add(:location, "Oslo"))
    _ = hired("di", "Oslo", "Full-time", "2020-01-01")

    expect owner.open_tab("/people").texts(css(".people .status"))
      == ["Up to date", "Unread changes", "Up to date", "Not in this edition", "No details"]
  })
}

test "people are not acknowledged until they are, and again once their details are recorded afresh"
    with test_tabs {
  play(() => {
    Cast { owner, ann, ann_id, .. } = two_readers()
    expect statuses(owner) == ["Not acknowledged", "", "Not acknowledged", ""]
    publish_days(owner, 26)
    expect statuses(owner) == ["Not acknowledged", "", "Not acknowledged", ""]
    acknowledge_now(ann)
    expect statuses(owner) == ["Up to date", "Mar 1, 2027", "Not acknowledged", ""]
    publish_days(owner, 27)
    expect statuses(owner)[..2] == ["Unread changes", "Mar 1, 2027"]
    wait(15h)
    mark_all_read(ann)
    expect statuses(owner)[..2] == ["Up to date", "Mar 2, 2027"]

    wait(24h)
    change_employment(owner, ann_id, none)
    expect statuses(owner)[..2] == ["No details", "Mar 2, 2027"]
    change_employment(owner, ann_id, employment_at("London", "Full-time", anns_start))
    expect statuses(owner)[..2] == ["Not acknowledged", "Mar 2, 2027"]
    acknowledge_now(ann)
    expect statuses(owner)[..2] == ["Up to date", "Mar 3, 2027"]
  })
}

test "the owner sorts people by their latest record, and finds those who haven't acknowledged"
    with test_tabs {
  play(() => {
    bo = two_readers().bo
    _ = hired("cy", "Berlin", "Full-time", "2020-01-01")
    _ = invitee("di", employment: employment_at("Berlin", "Full-time", "2020-01-01"))

    // As text, April would come before March.
    acknowledge_now(bo)
    wait(31 * scenarios.day)
    acknowledge_now(signed_in("ann"))
    (tab, names) = (signed_in("owner").open_tab("/people"), css(".person b"))
    tab.click(css("th button", text: "Last record"))
    expect tab.texts(names)[..2] == ["bo", "ann"]
    tab.click(css("th button", text: "Last record"))
    expect tab.texts(names)[..2] == ["ann", "bo"]
    tab.click("Filter by Status")
    tab.click("Not acknowledged")
    expect tab.texts(names) == ["cy"]
  })
}
