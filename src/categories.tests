import test_tabs { css }
import server/scenarios
import ./helpers { signed_in }
import ./main { play }

with scenarios

test "an owner adds, renames and removes locations and contract types" with test_tabs {
  play(() => {
    tab = signed_in("owner").open_tab("/company")
    expect tab.is_visible("There are no locations yet.")
    for name in ["Oslo", " Berlin "] {
      tab.type("New location", name)
      tab.click("Add location")
    }

    tab.type("New contract type", "Full-time")
    tab.click("Add contract type")
    expect tab.texts(css("[aria-label=Locations] li")) == ["Oslo", "Berlin"]
    expect tab.texts(css("[aria-label='Contract types'] li")) == ["Full-time"]

    tab.click("Rename Oslo")
    tab.type("Name", "Bergen")
    tab.click("Save")
    tab.click("Remove Berlin")
    tab.click("Remove")
    expect tab.texts(css("[aria-label=Locations] li")) == ["Bergen"]
  })
}

test "two locations can't have the same name, however it's written" {
  play(() => {
    owner = signed_in("owner")
    owner.send(Server.categories.add(:location, "Zürich"))
    expect owner.send(Server.categories.add(:location, " ZÜRICH")) fails e
      and e.message == "There's already a location called ZÜRICH."
    owner.send(Server.categories.add(:contract, "Zürich"))

    owner.send(Server.categories.add(:location, "New York"))
    expect owner.send(Server.categories.add(:location, each("New  York", "New\u{a0}York"))) fails e
      and e.message == "There's already a location called New York."
  })
}

test "a location isn't renamed or removed from a screen that's out of date" {
  play(() => {
    owner = signed_in("owner")
    owner.send(Server.categories.add(:location, "Oslo"))
    oslo = copy owner.send(Server.categories.list()).locations[0]
    _ = owner.send(Server.categories.rename(:location, oslo.id, Edit.of("Oslo", "Bergen")))
    expect owner.send(Server.categories.rename(:location, oslo.id, Edit.of("Oslo", "Bodø"))) fails _
    expect owner.send(Server.categories.remove(:location, Seen.of(oslo))) fails e
      and e.code == "changed_elsewhere"
    expect owner.send(Server.categories.list()).locations[0].name == "Bergen"
  })
}
