// The reason that each flag gives.
import calls { Seen }
import server/scenarios { TestClient, kill, start, wait }
import ../share/handbook { Conditions }
import ./categories
import ./helpers {
  Cast, anns_start, change_employment, employment_at, flagged, flags_of, hired, mark_all_read,
  owner_of_first_edition, publish_draft, publish_just, revise, topic_called, two_readers,
  version_of, write, write_again,
}
import ./main { play }
import ./passages

with scenarios

test "an anniversary or a move isn't mistaken for a revision" {
  play(() => {
    owner = owner_of_first_edition()
    (ann, id) = hired("ann", "London", "Full-time", "2025-03-02")

    // This is the passage that she'll get tomorrow, so it isn't her text yet.
    revise(owner, "Annual leave", 1, "You have 29 days.")
    publish_draft(owner)
    expect flagged(ann).is_empty()
    wait(16h)
    expect flagged(ann) == ["Annual leave: service"]

    mark_all_read(ann)
    change_employment(owner, id, employment_at("London", "Part-time", "2025-03-02"))
    revise(owner, "Speaking up", 0, "Tell anyone.")
    publish_draft(owner)
    expect flagged(ann) == ["Working hours: details", "Speaking up: revision"]
  })
}

test "a new passage for longer service is a revision only for those who had reached it" {
  play(() => {
    owner = owner_of_first_edition()
    (ann, _) = hired("ann", "Berlin", "Full-time", "2026-03-02")
    (bo, _) = hired("bo", "Berlin", "Full-time", "2026-03-03")
    wait(16h)

    // Ann has had her first anniversary, and Bo's is tomorrow.
    topic = topic_called(owner, "Speaking up")
    owner.send(Server.passages.remove(topic.id, Seen.of(topic.passages[0])))
    write(owner, topic.id, topic.passages[0].text, conditions: Conditions { under_years: 1 })
    write(owner, topic.id, "Tell anyone.", conditions: Conditions { min_years: 1 })
    publish_draft(owner)
    expect flagged(bo).is_empty()
    wait(24h)
    expect flagged(ann) == ["Speaking up: revision"] and flagged(bo) == ["Speaking up: service"]
  })
}

test "a revision to another location isn't flagged as one when someone moves there" {
  play(() => {
    owner = owner_of_first_edition()
    (ann, id) = hired("ann", "London", "Fixed-term", "2020-01-01")
    revise(owner, "Annual leave", 2, "You have 31 days.")
    publish_draft(owner)
    change_employment(owner, id, employment_at("Berlin", "Fixed-term", "2020-01-01"))
    expect flagged(ann) == ["Annual leave: details", "Expenses: details"]
  })
}

test "a revision that came out while someone worked elsewhere isn't theirs" {
  play(() => {
    owner = owner_of_first_edition()
    (ann, ann_id) = hired("ann", "Berlin", "Full-time", "2020-01-01")
    (bo, bo_id) = hired("bo", "Austin", "Full-time", "2020-01-01")
    revise(owner, "Annual leave", 4, version_of(ann).sections[0].text)
    publish_draft(owner)
    mark_all_read(bo)

    // Both now have Berlin's words on leave, and neither is in Berlin when those change.
    change_employment(owner, ann_id, employment_at("Austin", "Full-time", "2020-01-01"))
    revise(owner, "Annual leave", 2, "You have 31 days.")
    publish_draft(owner)
    change_employment(owner, ann_id, employment_at("Berlin", "Full-time", "2020-01-01"))
    change_employment(owner, bo_id, employment_at("Berlin", "Full-time", "2020-01-01"))
    kill()
    start([])
    expect flagged(ann) == ["Annual leave: details"]
    expect flagged(bo) == ["Annual leave: details", "Expenses: details"]
  })
}

test "a corrected start date doesn't make an earlier revision someone's own" {
  play(() => {
    owner = owner_of_first_edition()
    (ann, id) = hired("ann", "London", "Full-time", "2026-06-01")
    revise(owner, "Annual leave", 1, "You have 29 days.")
    publish_draft(owner)
    change_employment(owner, id, employment_at("London", "Full-time", "2024-06-01"))
    expect flagged(ann) == ["Annual leave: service"]
  })
}

test "a revision is still called one after its topic is written again" {
  play(() => {
    owner = owner_of_first_edition()
    (ann, _) = hired("ann", "Berlin", "Full-time", "2020-01-01")
    revise(owner, "Speaking up", 0, "Tell anyone.")
    publish_draft(owner)
    write_again(owner, "Speaking up")
    publish_draft(owner)
    expect flagged(ann) == ["Speaking up: revision"]
  })
}

test "an anniversary isn't blamed on a revision that was taken back, or on a move that changed nothing" {
  play(() => {
    owner = owner_of_first_edition()
    (ann, _) = hired("ann", "London", "Full-time", "2025-03-02")
    (bo, id) = hired("bo", "London", "Full-time", "2025-03-02")
    original = copy version_of(ann).sections[0].text
    revise(owner, "Annual leave", 0, "You have 26 days.")
    publish_draft(owner)
    revise(owner, "Annual leave", 0, original)
    revise(owner, "Working hours", 1, version_of(bo).sections[1].text)
    publish_draft(owner)
    change_employment(owner, id, employment_at("London", "Part-time", "2025-03-02"))
    wait(16h)
    expect flagged(ann) == ["Annual leave: service"] and flagged(bo) == ["Annual leave: service"]
  })
}

// ## Getting a handbook back, after a time with none

// Ann is moved to a new location, and misses an edition of this one topic. She's back in London
// after this many days, with this start date.
fn ann_after_missing(title: Str, text: Str, days: Int, start: Str = anns_start) -> TestClient {
  Cast { owner, ann, ann_id, .. } = two_readers().up_to_date()
  owner.send(Server.categories.add(:location, "Oslo"))
  change_employment(owner, ann_id, employment_at("Oslo", "Full-time", anns_start))
  revise(owner, title, 0, text)
  publish_just(owner, title)
  wait(days * scenarios.day)
  change_employment(owner, ann_id, employment_at("London", "Full-time", start))
  ann
}

const longer_service = "You have 25 days. > You have 28 days. (service)"

test "a topic that no edition changed isn't called revised when someone gets their handbook back" {
  play(() => {
    (days, start) = each((5, anns_start), (0, "2020-03-04"))
    expect flags_of(ann_after_missing("Expenses", "Send them in.", days, start: start))
      == [longer_service, "Keep your receipts. > Send them in. (revision)"]
  })
}

test "the editions that they missed count first, and a change in their service last" {
  play(() => {
    (days, flag) =
      each((1, "You have 25 days. > You have 26 days. (revision)"), (5, longer_service))
    expect flags_of(ann_after_missing("Leave", "You have 26 days.", days)) == [flag]
  })
}
