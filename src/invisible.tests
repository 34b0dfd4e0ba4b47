// Characters that nobody can see, which come along when text is pasted from a word processor.
import test_tabs { css, role }
import server/scenarios
import ./categories
import ./main { play }
import ./publishing { owner_and_londoner, publish_draft, revise }
import ./reading { flags_of }
import ./sample { topic_called }
import ./topics

with scenarios

// The soft hyphen, the zero-width space, the word joiner and the byte order mark.
const dropped: List<Text> = ["\u{ad}", "\u{200b}", "\u{2060}", "\u{feff}"]

test "the same words with an invisible character aren't a change" {
  play(() => {
    (owner, _) = owner_and_londoner()
    revise(owner, "Leave", 0, "You ha{each(dropped)}ve 25 days.")
    expect publish_draft(owner) fails e
      and e.message == "Nothing has changed since the last edition."
  })
}

test "a zero-width non-joiner is kept, published and flagged" {
  play(() => {
    (owner, ann) = owner_and_londoner()
    revise(owner, "Leave", 0, "You ha\u{200c}ve 25 days.")
    publish_draft(owner)
    expect flags_of(ann) == ["You have 25 days. > You ha\u{200c}ve 25 days. (revision)"]
  })
}

test "an invisible character doesn't make a name or a title another one" {
  play(() => {
    ((owner, _), unseen) = (owner_and_londoner(), each(dropped))
    expect owner.send(Server.categories.add(:location, "Ber{unseen}lin")) fails e
      and e.message == "There's already a location called Berlin."
    expect owner.send(Server.topics.add("Le{unseen}ave")) fails e
      and e.message == "There's already a topic called Leave."
  })
}

test "a name, a title or a passage can't be just invisible characters" {
  play(() => {
    ((owner, _), unseen) = (owner_and_londoner(), dropped.join(" "))
    expect owner.send(Server.categories.add(:contract, unseen)) fails e
      and e.message == "Enter a name."
    expect owner.send(Server.topics.add(unseen)) fails e and e.message == "Enter a title."
    expect revise(owner, "Leave", 0, unseen) fails e and e.message == "Write the passage's text."
  })
}

test "a search of the handbook ignores an invisible character" with test_tabs {
  play(() => {
    tab = owner_and_londoner().1.open_tab("/")
    for unseen in dropped {
      tab.type("Search", "da{unseen}ys")
      expect tab.texts(css(".pages h2")) == ["Leave"]
    }
  })
}

test "so does a search for a person, or for a passage's location" with test_tabs {
  play(() => {
    ((owner, _), unseen) = (owner_and_londoner(), each(dropped))
    tab = owner.open_tab("/people")
    tab.type(css("input[type=search]"), "Lon{unseen}don")
    expect tab.texts(css(".person b")) == ["ann"]

    tab.visit("/draft/{topic_called(owner, "Leave").id}/new")
    tab.type("Location", "only")
    tab.type("Choose a location", "Ber{unseen}lin")
    expect tab.texts(css("[role=option]")) == ["Berlin"]
  })
}
