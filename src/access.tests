import calls { Edit, Seen }
import server/access_test { Customer }
import server/scenarios { TestClient, anonymous }
import server/two_worlds
import ../share/handbook { Conditions, Mode, Scope, only }
import ./categories
import ./employees { Details }
import ./helpers {
  acknowledge_now, employment_at, hired, invited, mark_all_read, owner_of_first_edition,
  publish_draft, publish_just, revise, rewriting, signed_in, topic_called, version_of, write,
}
import ./main { play }
import ./people
import ./reading
import ./stamps { FlagStamp }
import ./topics

with scenarios

// This fails if a user can see or change what's another's, or use what's for a higher role. It
// finds each export by itself.
test "each route keeps users apart" {
  set_time_limit(10m)
  access_test.run(play_with_edition, set_up_users, [
    :shared("/_calls/account/join"),
    :shared("/_calls/reset/*"),
  ])
}

// Each user has a location of their own, whose passages have their name in them.
fn play_with_edition(scene: fn()) {
  play(() => {
    owner = signed_in("owner")
    owner.send(Server.categories.add(:contract, "Full-time"))
    leave = owner.send(Server.topics.add("Leave"))
    for i, name in access_test.names {
      owner.send(Server.categories.add(:location, name))
      locations = only([owner.send(Server.categories.list()).locations[i].id])
      write(owner, leave, "{name} has 25 days.", conditions: Conditions {
        locations,
        under_years: 2,
      })

      write(owner, leave, "{name} has 30 days.", conditions: Conditions { locations, min_years: 2 })
    }

    publish_draft(owner)
    scene()
  })
}

// These list what each role may use, so that a route that's added later has to refuse them.
const for_everyone = """
  /_calls/account/* /_calls/reset/* /_calls/session /_calls/sign_out /_calls/reading/*
  /_calls/anniversaries/* /_calls/records/*
  """

const for_writers = """
  /_calls/topics/* /_calls/passages/* /_calls/publishing/review /_calls/publishing/history
  /_calls/publishing/edition_or_draft
  """

// This is called for each of two users, on one server.
fn set_up_users(name: Str) -> Customer {
  owner = signed_in("owner")
  tomorrow = if name == access_test.names[0] { "03-02" } else { "03-03" }
  (employee, _) = hired(name, name, "Full-time", "2025-{tomorrow}")

  // Their anniversary changes their text, which leaves them with two records.
  acknowledge_now(employee)
  scenarios.wait(24h)
  mark_all_read(employee)

  (signed_out, _) = invited("old-{name}")
  expect signed_out.post("/_calls/sign_out", "").status() == 204
  (writer, _) = invited("writer-{name}", :writer)
  (leaver, leaver_id) = invited("left-{name}", :owner)
  owner.send(Server.categories.add(:location, "Unused {name}"))
  owner.send(Server.categories.add(:contract, "Unused {name}"))
  lists = owner.send(Server.categories.list())
  topic_id = writer.send(Server.topics.add("About {name}"))
  write(writer, topic_id, "Not yet, {name}.", conditions: Conditions {
    locations: only([lists.locations[0].id]),
  })

  for mode in [Mode.only, :except] {
    write(writer, topic_id, "Later, {name}.", conditions: Conditions {
      locations: Scope { mode, ids: [lists.locations[0].id] },
      contracts: Scope { mode, ids: [lists.contracts[0].id] },
    })
  }

  revise(writer, "About {name}", 0, "Soon, {name}.")
  unused = lists.contracts.last() else never
  _ = owner.send(
    Server.categories.rename(:contract, unused.id, Edit.of(unused.name, "Spare {name}"))
  )
  Customer {
    people: [employee],
    staff: [copy owner, copy writer],
    staff_only: ["/_calls/* except {for_everyone}"],
    refused: [
      (signed_out, "/_calls/account/me"),
      (writer, "/_calls/* except {for_everyone} {for_writers}"),
    ],
    leavers: [(leaver, owner.new_call(Server.people.set_disabled(leaver_id, true)))],
  }
}

// ## Secrets
// Each of these plays a scene twice, changing only a secret, and fails if any route then sends an
// outsider something different.

test "an employee can't tell that the draft has changed" {
  set_time_limit(10m)
  two_worlds.run(play, worlds => {
    owner = owner_of_first_edition()
    (ann, _) = hired("ann", "Berlin", "Full-time", "2022-06-01")
    topic = topic_called(owner, "Sabbaticals")
    _ = worlds.secretly(owner: owner, outsiders: [copy ann, anonymous()], () => {
      _ = owner.send(Server.topics.add("Redundancy"))
      _ = owner.send(rewriting(topic.id, topic.passages[1], "There are none from next year."))
      owner.post_call(rewriting(topic.id, topic.passages[0], "There are none."))
    })

    try_owners_calls(owner, ann)
    try_acknowledging(owner, ann)
  })
}

test "an employee can't tell what another topic's draft says, once one topic is published" {
  set_time_limit(10m)
  two_worlds.run(play, worlds => {
    owner = owner_of_first_edition()
    (ann, _) = hired("ann", "Berlin", "Full-time", "2022-06-01")
    topic = topic_called(owner, "Speaking up")
    _ = worlds.secretly(owner: owner, outsiders: [copy ann, anonymous()], () => {
      _ = owner.send(Server.topics.add("Redundancy"))
      owner.send(Server.topics.move(topic_called(owner, "Expenses").id, none))
      owner.post_call(rewriting(topic.id, topic.passages[0], "Don't."))
    })

    revise(owner, "Annual leave", 2, "You have 31 days.")
    publish_just(owner, "Annual leave")
    try_owners_calls(owner, ann)
    try_acknowledging(owner, ann)
  })
}

test "an employee can't tell what's published for another location" {
  set_time_limit(10m)
  two_worlds.run(play, worlds => {
    owner = owner_of_first_edition()
    (ann, _) = hired("ann", "Berlin", "Full-time", "2022-06-01")
    topic = topic_called(owner, "Annual leave")
    _ = worlds.secretly_either(
      owner: owner,
      outsiders: [ann, anonymous()],
      () => owner.post_call(rewriting(topic.id, topic.passages[0], "London has 26 days.")),
      () => owner.post_call(rewriting(topic.id, topic.passages[0], "London has 40 days.")),
    )
    publish_draft(owner)
    try_owners_calls(owner, ann)
    try_acknowledging(owner, ann)
  })
}

test "a colleague or a writer can't tell what someone's details or email address are" {
  set_time_limit(10m)
  two_worlds.run(play, worlds => {
    owner = owner_of_first_edition()
    (bo, _) = hired("bo", "Berlin", "Full-time", "2020-01-01")
    (wen, _) = invited("wen", :writer)
    one = Details { name: "Ann", employment: employment_at("Berlin", "Full-time", "2020-01-01") }
    other = Details { name: "Ann", employment: employment_at("Austin", "Part-time", "2026-01-01") }
    _ = worlds.secretly_either(
      owner: owner,
      outsiders: [bo, wen, anonymous()],
      () => owner.post_call(Server.people.invite(one, "ann@example.com", :employee)),
      () => owner.post_call(Server.people.invite(other, "amy@example.com", :employee)),
    )
    try_owners_calls(owner, bo)
    try_owners_calls(owner, wen)
    try_acknowledging(owner, bo)
  })
}

// two_worlds can't make up arguments for these by itself.
fn try_owners_calls(owner: TestClient, outsider: TestClient) {
  austin = copy owner.send(Server.categories.list()).locations[2]
  newest = owner.send(Server.people.list()).last() else never
  expect outsider.post_call(Server.categories.remove(:location, Seen.of(austin))).status() == 403
  expect outsider.post_call(Server.people.invite_again(newest.id)).status() == 403
}

// They pass off London's version as the one that they were shown, and then send their own.
fn try_acknowledging(owner: TestClient, outsider: TestClient) {
  version = version_of(outsider)
  (own, seen) = (version.version_key, Seen.of(version.text_stamp else never))
  (edition, _, contract, _) = own
  londons = (edition, Text(owner.send(Server.categories.list()).locations[0].id), contract, 0)
  expect outsider.post_call(Server.reading.acknowledge(seen, londons)).status() == 400
  outsider.send(Server.reading.acknowledge(seen, own))
  stamp = FlagStamp { last_read: own, changed: londons, causes: [] }
  outsider.send(Server.reading.mark_read(Seen.of(stamp), londons))
}

test "a writer who is made an employee loses the draft at once" {
  play(() => {
    (owner, (wen, id)) = (owner_of_first_edition(), invited("wen", :writer))
    topic = topic_called(wen, "Speaking up")
    owner.send(Server.people.set_role(id, :employee))
    expect wen.send(Server.topics.one(topic.id)) fails e and e.kind is :forbidden
    expect wen.send(rewriting(topic.id, topic.passages[0], "No.")) fails e and e.kind is :forbidden
  })
}
