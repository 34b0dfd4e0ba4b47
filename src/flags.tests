// Which topics are flagged, and for whom.
import calls { Edit, Seen }
import server/scenarios { kill, start, wait }
import ../share/handbook { Conditions }
import ./categories
import ./helpers {
  change_employment, employment_at, flagged, hired, mark_all_read, mend_sample,
  owner_of_first_edition, owner_of_sample, publish_draft, revise, topic_called, version_of, write,
}
import ./main { play }
import ./passages
import ./topics

with scenarios

test "a revision is flagged only for those who get the passage, until each has read it" {
  play(() => {
    owner = owner_of_sample()
    (ann, _) = hired("ann", "Berlin", "Full-time", "2020-01-01")
    mend_sample(owner)
    publish_draft(owner)
    (bo, _) = hired("bo", "Berlin", "Part-time", "2026-01-01")
    (cy, _) = hired("cy", "London", "Full-time", "2020-01-01")
    expect flagged(ann).is_empty() and flagged(bo).is_empty()

    revise(owner, "Annual leave", 2, "You have 31 days.")
    expect flagged(ann).is_empty()
    publish_draft(owner)
    expect flagged(ann) == ["Annual leave: revision"] and flagged(cy).is_empty()

    mark_all_read(ann)
    kill()
    start([])
    expect flagged(ann).is_empty() and flagged(bo) == ["Annual leave: revision"]
    expect flagged(hired("di", "Berlin", "Full-time", "2020-01-01").0).is_empty()
  })
}

test "an edition that leaves someone's words as they were flags nothing" {
  play(() => {
    owner = owner_of_first_edition()
    (ann, _) = hired("ann", "Berlin", "Full-time", "2020-01-01")
    topic = topic_called(owner, "Speaking up")
    passage = copy topic.passages[0]

    // Her passage is replaced by two for different groups, one of which differs only in its spaces.
    owner.send(Server.passages.remove(topic.id, Seen.of(passage)))
    write(owner, topic.id, "Tell your buddy.", conditions: Conditions { under_years: 1 })
    write(owner, topic.id, " {passage.text} \n\n", conditions: Conditions { min_years: 1 })
    _ = owner.send(Server.topics.rename(topic.id, Edit.of("Speaking up", "Concerns")))
    owner.send(Server.topics.move(topic.id, topic_called(owner, "Expenses").id))
    publish_draft(owner)
    expect version_of(ann).edition == 2 and flagged(ann).is_empty()
  })
}

test "an extra space of any kind flags nothing" {
  play(() => {
    owner = owner_of_first_edition()
    (ann, _) = hired("ann", "Berlin", "Full-time", "2020-01-01")
    text = copy version_of(ann).sections[0].text
    revise(
      owner,
      "Annual leave",
      2,
      text.replace(" ", each("\u{a0}", "\u{a0} ", " \u{2009}", "\u{3000}")),
    )
    revise(owner, "Annual leave", 0, "This is only for London.")
    publish_draft(owner)
    expect flagged(ann) == []
  })
}

test "a flag outlasts later editions, unless one takes the revision back" {
  play(() => {
    owner = owner_of_first_edition()
    (ann, _) = hired("ann", "Berlin", "Full-time", "2020-01-01")
    original = copy version_of(ann).sections[0].text
    revise(owner, "Annual leave", 2, "You have 31 days.")
    publish_draft(owner)
    revise(owner, "Annual leave", 0, "This is only for London.")
    publish_draft(owner)
    expect version_of(ann).flags.map(it => it.change.before) == [some(Text(original))]

    revise(owner, "Annual leave", 2, original)
    publish_draft(owner)
    expect flagged(ann).is_empty()
  })
}

test "nothing is flagged if a revision keeps someone's text the same across their anniversary" {
  play(() => {
    owner = owner_of_first_edition()
    (ann, _) = hired("ann", "London", "Full-time", "2025-03-02")
    revise(owner, "Annual leave", 1, version_of(ann).sections[0].text)
    publish_draft(owner)
    wait(16h)
    expect version_of(ann).profile.years == 2 and flagged(ann).is_empty()
  })
}

test "someone whose contract type is new gets their first version with no flags" {
  play(() => {
    owner = owner_of_first_edition()
    owner.send(Server.categories.add(:contract, "Seasonal"))
    (ann, _) = hired("ann", "Berlin", "Seasonal", "2020-01-01")
    publish_draft(owner)
    expect flagged(ann).is_empty()
    revise(owner, "Annual leave", 2, "You have 31 days.")
    publish_draft(owner)
    expect flagged(ann) == ["Annual leave: revision"]
  })
}

test "someone whose details are cleared and recorded again starts afresh" {
  play(() => {
    owner = owner_of_first_edition()
    (ann, id) = hired("ann", "Berlin", "Full-time", "2020-01-01")
    change_employment(owner, id, none)
    change_employment(owner, id, employment_at("London", "Part-time", "2027-01-01"))
    expect flagged(ann).is_empty()
  })
}
