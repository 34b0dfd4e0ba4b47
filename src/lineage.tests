import unicode

fn topic(id: Str, title: Title) -> Topic { Topic { id, title } }

fn topics_of(version: [Section]) -> List<Topic> { version.map(it => topic(it.id, it.title)) }

// Returns the ids that "1", Leave, and "2", Hours, have after these editions.
fn ids_after(editions: [List<Topic>]) -> List<Text> {
  var lineages = start([topic("1", "Leave"), topic("2", "Hours")])
  for i, topics in editions { follow(edit lineages, i + 2, topics) }
  lineages.map(it => it.id)
}

test "a topic is followed through a new title, and then a new id" {
  expect ids_after([[topic("1", "Time off")], [topic("3", "Time off")]]) == ["3", "2"]
  expect ids_after([[topic("3", "Leave")], [topic("3", "Time off")]]) == ["3", "2"]
}

test "a topic that was gone for an edition is known by its last title, or the one that was read" {
  expect ids_after([[topic("1", "Time off")], [], [topic("3", "Time off")]]) == ["3", "2"]
  expect ids_after([[topic("1", "Time off")], [], [topic("3", "Leave")]]) == ["3", "2"]
}

test "a topic isn't followed into another that took its title, or one with a new id and title" {
  expect ids_after([[topic("2", "Leave")]]) == ["1", "2"]
  expect ids_after([[topic("3", "Time off")]]) == ["1", "2"]
}

test "a topic that's written again is one change at most, and not two" {
  leave = Section { id: "1", title: "Leave", text: "25 days" }
  var lineages = start([topic("1", "Leave")])
  follow(edit lineages, 2, [topic("3", "Leave")])
  (same, reworded) =
    ([Section { ..leave, id: "3" }], [Section { ..leave, id: "3", text: "28 days" }])
  expect changes.between(as_read([leave], ids_of_rewritten(lineages), same), same) == []
  expect changes.between(as_read([leave], ids_of_rewritten(lineages), reworded), reworded)
    == [Change { id: "3", title: "Leave", before: "25 days", after: "28 days" }]
}

// With four titles for three topics, a topic often takes one that another has had.
type Place = Int where 0 <= it < 3
type Step = rename(Place) | swap_titles(Place, Place) | write_again(Bool, Bool, Bool)

test "no run of editions that only rename topics or write them again flags anything" (
  steps: List<Step>,
) {
  var spare_title: Title = "D"
  var version: List<Section> = [
    Section { id: "1", title: "A", text: "a" },
    Section { id: "2", title: "B", text: "b" },
    Section { id: "3", title: "C", text: "c" },
  ]
  first = copy version
  var lineages = start(topics_of(first))
  for at, step in steps {
    match step {
      :rename(place) => spare_title = replace(edit version[place].title, spare_title)
      :swap_titles(one, other) => {
        title = copy version[one].title
        version[one].title = replace(edit version[other].title, title)
      }
      :write_again(a, b, c) => for place, is_written in [a, b, c] {
        if is_written { version[place].id += "+" }
      }
    }

    follow(edit lineages, at + 2, topics_of(version))
    expect changes.between(as_read(first, ids_of_rewritten(lineages), version), version) == []
  }
}

// What an edition does to one topic. It's renamed or restored only if the title is free.
type Name = a | b | c | d
type Fate = keep | rename(Name) | write_again | delete_or_restore

test "whoever has had its title, a topic is flagged only while it's deleted" (
  editions: List<(Fate, Fate, Fate)>,
) {
  first: List<Section> = [
    Section { id: "1", title: "a", text: "one" },
    Section { id: "2", title: "b", text: "two" },
    Section { id: "3", title: "c", text: "three" },
  ]
  var sections = copy first, is_deleted = [false; 3], lineages = start(topics_of(first))
  var last_holders = Map.of(first, it => (Text(it.title), Text(it.text)))
  for at, (one, two, three) in editions {
    for place, fate in [one, two, three] {
      taken = [0, 1, 2].filter(i => not is_deleted[i]).map(i => Text(sections[i].title))
      edit section = sections[place]
      match (fate, is_deleted[place]) {
        (:rename(name), false) if not taken.has(name.name) => section.title = name.name
        (:write_again, false) => section.id += "+"
        (:delete_or_restore, false) => is_deleted[place] = true

        // If another has been published under its title since, this would be that one coming back.
        (:delete_or_restore, true)
            if not taken.has(section.title) and last_holders[section.title] == section.text => {
          section.id += "+"
          is_deleted[place] = false
        }
        else => {}
      }
    }

    version = [0, 1, 2].filter(i => not is_deleted[i]).map(i => copy sections[i])
    for section in version { last_holders[section.title] = section.text }
    follow(edit lineages, at + 2, topics_of(version))
    flagged = changes.between(as_read(first, ids_of_rewritten(lineages), version), version)
    expect flagged.map(it => "{it.before else "new"} to {it.after else "gone"}")
      == [0, 1, 2].filter(i => is_deleted[i]).map(i => "{first[i].text} to gone")
  }
}

// ## Titles that count as one

// Only an accent tells two of these apart.
table Wording | title: Str {
  accented    | "congés payés"
  unaccented  | "conges payes"
  other       | "frais généraux"
}

// An earlier release could save a title with extra spaces or invisible characters.
data Spelling { is_upper: Bool, is_decomposed: Bool, is_spaced: Bool, has_invisible: Bool }

fn spelled(wording: Wording, spelling: Spelling) -> Title {
  var title = Text(wording.title)
  if spelling.is_upper { title = unicode.upper(title) }
  if spelling.is_decomposed { title = unicode.nfd(title) }
  if spelling.is_spaced { title = title.replace(" ", " \u{a0}") }
  if spelling.has_invisible { title = title.replace(" ", "\u{ad} ") }
  title
}

test "a topic is written again just if the draft would refuse the two titles as duplicates" (
  first: (Wording, Spelling),
  second: (Wording, Spelling),
) {
  (title, new_title) = (spelled(first.0, first.1), spelled(second.0, second.1))
  var lineages = start([topic("1", title)])
  follow(edit lineages, 2, [topic("2", new_title)])
  expect (lineages[0].id == "2") == (first.0 == second.0)
  expect prose.is_same_name(title, new_title) == (first.0 == second.0)
}

// A topic as one edition has it.
data Entry { wording: Wording, spelling: Spelling, is_written_again: Bool }

test "how titles are spelled never changes which topics are the same" (
  editions: List<(Entry?, Entry?, Entry?)>,
) {
  var ids: List<Text> = ["1", "2", "3"]
  var plain = start([topic("1", Wording.accented.title), topic("2", Wording.other.title)])
  var respelled = copy plain
  for at, (one, two, three) in editions {
    var plain_topics = List<Topic>(), respelled_topics = List<Topic>()
    for place, drawn in [one, two, three] {
      if drawn is not some(entry) or plain_topics.any(it => it.title == entry.wording.title) {
        ids[place] += "+"
        continue
      }

      if entry.is_written_again { ids[place] += "+" }
      plain_topics.push(topic(ids[place], entry.wording.title))
      respelled_topics.push(topic(ids[place], spelled(entry.wording, entry.spelling)))
    }

    follow(edit plain, at + 2, plain_topics)
    follow(edit respelled, at + 2, respelled_topics)
    expect ids_of_rewritten(respelled) == ids_of_rewritten(plain)
  }
}
