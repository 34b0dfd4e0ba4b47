import test_tabs { css }
import server/scenarios
import ./categories
import ./employees { hired }
import ./flags { mark_all_read }
import ./main { play }
import ./people
import ./publishing { owner_of_first_edition, publish_draft, revise }

with scenarios

test "before publishing, the owner sees whose text would change" with test_tabs {
  play(() => {
    owner = owner_of_first_edition()
    owner.send(Server.categories.add(:contract, "Seasonal"))
    _ = hired("ann", "Berlin", "Full-time", "2020-01-01")
    _ = hired("bo", "Berlin", "Part-time", "2026-01-01")
    _ = hired("cy", "London", "Full-time", "2020-01-01")
    _ = hired("di", "Berlin", "Seasonal", "2020-01-01")
    owner.send(Server.people.set_disabled(hired("ed", "Berlin", "Full-time", "2020-01-01").1, true))
    revise(owner, "Annual leave", 2, "You have 31 days.")
    revise(owner, "Working hours", 1, "See your contract.")

    tab = owner.open_tab("/publish")
    expect tab.texts(css(".impact p")) == [
      "1 person will get a handbook for the first time.",
      "The text changes for 2 of 3 people with a handbook.",
    ]
    expect tab.texts(css(".impact li")) == ["Annual leave: ann and bo", "Working hours: bo"]
  })
}

test "the owner sees who has unread changes, and who has nothing to read" with test_tabs {
  play(() => {
    owner = owner_of_first_edition()
    (ann, _) = hired("ann", "Berlin", "Full-time", "2020-01-01")
    _ = hired("bo", "Berlin", "Full-time", "2020-01-01")
    _ = hired("cy", "London", "Full-time", "2020-01-01")
    revise(owner, "Annual leave", 2, "You have 31 days.")
    publish_draft(owner)
    mark_all_read(ann)
    owner.send(Server.categories.add(:location, "Oslo"))
    _ = hired("di", "Oslo", "Full-time", "2020-01-01")

    expect owner.open_tab("/people").texts(css(".people .status"))
      == ["Up to date", "Unread changes", "Up to date", "Not in this edition", "No details"]
  })
}
