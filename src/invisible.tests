// Characters that nobody can see, which come along when text is pasted from a word processor.
import calls { Edit, Seen }
import test_tabs { css }
import server/scenarios { TestClient }
import ../share/company { Category, CategoryName, Kind }
import ../share/handbook { Title }
import ../share/prose
import ./categories
import ./employees { Details }
import ./helpers {
  Cast, delete_topic, flags_of, passages_of, publish_draft, revise, signed_in, topic_called,
  two_readers, write,
}
import ./main { play }
import ./people
import ./topics

with scenarios

// The soft hyphen, the zero-width space, the word joiner and the byte order mark.
const dropped: List<Text> = ["\u{ad}", "\u{200b}", "\u{2060}", "\u{feff}"]

test "the same words with an invisible character aren't a change" {
  play(() => {
    owner = two_readers().owner
    revise(owner, "Leave", 0, "You ha{each(dropped)}ve 25 days.")
    expect publish_draft(owner) fails e
      and e.message == "Nothing has changed since the last edition."
  })
}

test "a zero-width non-joiner is kept, published and flagged" {
  play(() => {
    Cast { owner, ann, .. } = two_readers()
    revise(owner, "Leave", 0, "You ha\u{200c}ve 25 days.")
    publish_draft(owner)
    expect flags_of(ann) == ["You have 25 days. > You ha\u{200c}ve 25 days. (revision)"]
  })
}

test "an invisible character doesn't make a name or a title another one" {
  play(() => {
    (owner, unseen) = (two_readers().owner, each(dropped))
    expect owner.send(Server.categories.add(:location, "Ber{unseen}lin")) fails e
      and e.message == "There's already a location called Berlin."
    expect owner.send(Server.topics.add("Le{unseen}ave")) fails e
      and e.message == "There's already a topic called Leave."
  })
}

test "a name, a title or a passage can't be just invisible characters" {
  play(() => {
    (owner, unseen) = (two_readers().owner, dropped.join(" "))
    expect owner.send(Server.categories.add(:contract, unseen)) fails e
      and e.message == "Enter a name."
    expect owner.send(Server.topics.add(unseen)) fails e and e.message == "Enter a title."
    expect revise(owner, "Leave", 0, unseen) fails e and e.message == "Write the passage's text."
  })
}

test "a search of the handbook ignores an invisible character" with test_tabs {
  play(() => {
    tab = two_readers().ann.open_tab("/")
    for unseen in dropped {
      tab.type("Search", "da{unseen}ys")
      expect tab.texts(css(".pages h2")) == ["Leave"]
    }
  })
}

test "so does a search for a person, or for a passage's location" with test_tabs {
  play(() => {
    (owner, unseen) = (two_readers().owner, each(dropped))
    tab = owner.open_tab("/people")
    tab.type(css("input[type=search]"), "Lon{unseen}don")
    expect tab.texts(css(".person b")) == ["ann"]

    tab.visit("/draft/{topic_called(owner, "Leave").id}/new")
    tab.type("Location", "only")
    tab.type("Choose a location", "Ber{unseen}lin")
    expect tab.texts(css("[role=option]")) == ["Berlin"]
  })
}

test "the list of people finds a name that has one, and still sorts and turns its pages"
    with test_tabs {
  play(() => {
    owner = signed_in("owner")
    for number in 10..40 {
      details = Details { name: "Hi\u{200b}re {number}", employment: none }
      owner.send(Server.people.invite(details, "{number}@example.com", :employee))
    }

    tab = owner.open_tab("/people")
    tab.type(css("input[type=search]"), each("Hire", "Hi\u{200b}re"))
    tab.click(css("th button", text: "Name"))
    tab.click("Next page")
    expect tab.texts(css(".person b")) == ["Hire 14", "Hire 13", "Hire 12", "Hire 11", "Hire 10"]
  })
}

// ## Any text

// An invisible character may come between a letter and its accent, two spaces, or a dash and the
// space that makes it a bullet.
table Piece  | text: Str {
  letter     | "e"
  accent     | "\u{301}"
  space      | " "
  line       | "\n"
  dash       | "-"
  non_joiner | "\u{200c}"
  joiner     | "\u{200d}"
}

type Unseen = Int where 0 <= it < 4
type Pasted = List<(Piece, Unseen?)> where it.size <= 15

// Saves the text in each way that there is, and returns what was kept.
fn saved_forms(owner: TestClient, text: Str) -> List<Text> {
  (title, name) = (Title.of("T{text}") else never, CategoryName.of("N{text}") else never)
  id = owner.send(Server.topics.add(title))
  write(owner, id, "{text}.")
  added = owner.send(Server.topics.one(id)).topic
  revise(owner, added.title, 0, "{text}!")
  renamed = owner.send(Server.topics.rename(id, Edit.of(added.title, title)))
  var forms: List<Text> = [
    added.title,
    renamed,
    added.passages[0].text,
    passages_of(owner, id)[0].text,
  ]
  delete_topic(owner, renamed)

  for kind in Kind.all {
    owner.send(Server.categories.add(kind, name))
    category = copy owner.send(Server.categories.list()).categories(kind)[0]
    new_name = owner.send(Server.categories.rename(kind, category.id, Edit.of(category.name, name)))
    forms.extend([category.name, new_name])
    owner.send(Server.categories.remove(kind, Seen.of(Category { ..category, name: new_name })))
  }

  forms
}

test "what's saved is the same with invisible characters as without them" (pasted: Pasted) {
  set_time_limit(5m)
  play(() => {
    owner = signed_in("owner")
    plain = pasted.map(((piece, _)) => Text(piece.text)).join("")
    sprinkled =
      pasted.map(((piece, unseen)) => "{unseen.map(i => copy dropped[i]) else ""}{piece.text}")
    expect saved_forms(owner, sprinkled.join("")) == saved_forms(owner, plain)
  })
}

test "no character is dropped but those four" {
  set_time_limit(2m)
  var lost = List<Text>()
  for code in 0..=0x10ffff {
    character = Char.of(code) else continue
    if prose.single_spaced("a{character}b") == "ab" { lost.push("{character}") }
  }

  expect lost == dropped
}

type Blank = Int where 0 <= it < 9
type Blanks = List<Blank> where it.size <= 4

test "any mix of spaces, line breaks and invisible characters is refused as a blank passage" (
  drawn: Blanks,
) with test_tabs {
  set_time_limit(5m)
  play(() => {
    owner = signed_in("owner")
    blanks = dropped + [" ", "\t", "\n", "\u{a0}", "\u{3000}"]
    tab = owner.open_tab("/draft/{owner.send(Server.topics.add("Leave"))}/new")
    tab.paste("Text", drawn.map(i => copy blanks[i]).join(""))
    tab.click("Save to the draft")
    expect tab.texts(css(".field-error")) == ["Write the passage's text."]
  })
}
