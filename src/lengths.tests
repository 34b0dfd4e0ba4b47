// The limits on what's typed into one line. They count characters, and an é takes two bytes.
import test_tabs { BrowserTab, css }
import server/scenarios
import ./categories
import ./helpers { revise, sample_with_reader }
import ./main { play }
import ./people
import ./publishing
import ./topics

with scenarios

// Sends a form with one character too many, and then with just enough.
fn try_limit(tab: BrowserTab, field: Str, button: Str, limit: Int, refusal: Str) {
  tab.type(field, "\u{e9}".repeat(limit + 1))
  tab.click(button)
  expect tab.texts(css(".field-error")) == [refusal]
  tab.type(field, "\u{e9}".repeat(limit))
  tab.click(button)
}

test "a note, a title and a name are refused at one character over their limit" with test_tabs {
  play(() => {
    (owner, _, id) = sample_with_reader()
    revise(owner, "Speaking up", 0, "Tell anyone.")
    tab = owner.open_tab("/publish")
    note = "A note for the record, which employees don't see"
    try_limit(tab, note, "Publish edition 2", 300, "Keep the note to 300 characters.")
    expect owner.send(Server.publishing.history())[0].note == "\u{e9}".repeat(300)

    tab.visit("/draft")
    try_limit(tab, "New topic", "Add topic", 80, "Enter a title of up to 80 characters.")
    expect owner.send(Server.topics.draft()).topics.last()?.title == "\u{e9}".repeat(80)

    tab.visit("/company")
    try_limit(tab, "New location", "Add location", 40, "Enter a name of up to 40 characters.")
    expect owner.send(Server.categories.list()).locations.last()?.name == "\u{e9}".repeat(40)

    tab.visit("/people")
    tab.click("Edit A")
    try_limit(tab, "Name", "Save", 100, "Enter a name of up to 100 characters.")
    expect owner.send(Server.people.list()).first_where(it => it.id == id)?.details.name
      == "\u{e9}".repeat(100)
  })
}
