// Topics that are deleted and written again, as flags, mail and the Publish screen see them.
import test_tabs
import server/scenarios { TestClient }
import ../share/handbook { Title }
import ../share/versions { Section }
import ./helpers {
  Cast, add_topic, anns_start, delete_topic, draft_days, flagged, flags_of, forecast, hired,
  mailed_by, mark_all_read, owner_of_first_edition, publish_draft, retitle, revise, statuses,
  two_readers, version_of, write_again,
}
import ./main { play }
import ./publishing
import ./readership
import ./topics

with scenarios

const receipts = "Keep your receipts."

// Ann and Bo have the same text, and have both acknowledged it.
fn alike_and_up_to_date() -> Cast {
  two_readers(bos_location: "London", bos_start: anns_start).up_to_date()
}

fn replace_topic(writer: TestClient, title: Str, new_title: Title, text: Str) {
  delete_topic(writer, title)
  add_topic(writer, new_title, text)
}

fn changes_for(count: Int) -> Text { "The text changes for {count} of 2 people with a handbook." }

const more_leave = "You have 25 days. > You have 26 days. (revision)"

test "a topic that's renamed in one edition and written again in another flags nobody" {
  play(() => {
    owner = owner_of_first_edition()
    (ann, _) = hired("ann", "Berlin", "Full-time", "2020-01-01")
    retitle(owner, "Speaking up", "Concerns")
    write_again(owner, "Expenses")
    publish_draft(owner)
    write_again(owner, "Concerns")
    retitle(owner, "Expenses", "Travel")
    publish_draft(owner)
    expect flagged(ann) == []
  })
}

test "a topic that took a deleted one's title isn't flagged when it's written again" {
  play(() => {
    owner = owner_of_first_edition()
    (ann, _) = hired("ann", "Berlin", "Full-time", "2020-01-01")
    delete_topic(owner, "Annual leave")
    retitle(owner, "Sabbaticals", "Annual leave")
    publish_draft(owner)
    [removal] = version_of(ann).flags else panic("only one topic has changed")
    expect removal.change.title == "Annual leave" and removal.change.after is none

    write_again(owner, "Annual leave")
    publish_draft(owner)
    expect version_of(ann).flags == [removal]
  })
}

test "Publish counts a topic that's written again only for those to whom it's another topic"
    with test_tabs {
  play(() => {
    Cast { owner, ann, bo, .. } = alike_and_up_to_date()
    retitle(owner, "Expenses", "Receipts")
    draft_days(owner, 26)
    _ = mailed_by(() => publish_draft(owner))
    replace_topic(owner, "Receipts", "Expenses", receipts)
    if each(true, false) {
      mark_all_read(bo)
      expect forecast(owner) == [changes_for(1), "Expenses: bo", "Receipts: bo"]
      expect mailed_by(() => publish_draft(owner)) == ["bo"]
    } else {
      expect forecast(owner) == [changes_for(0)]
      expect mailed_by(() => publish_draft(owner)) == []
    }

    expect flags_of(ann) == [more_leave]
  })
}

test "Publish counts a revision that's taken back, even for someone who never read it"
    with test_tabs {
  play(() => {
    Cast { owner, bo, .. } = alike_and_up_to_date()
    revise(owner, "Expenses", 0, "Oops.")
    _ = mailed_by(() => publish_draft(owner))
    mark_all_read(bo)
    revise(owner, "Expenses", 0, receipts)
    expect forecast(owner) == [changes_for(2), "Expenses: ann and bo"]
    expect mailed_by(() => publish_draft(owner)) == ["bo"]
    expect statuses(owner)[0] == "Up to date"
  })
}

test "a topic that goes is counted and mailed, even if one that they haven't read takes its title"
    with test_tabs {
  play(() => {
    Cast { owner, ann, .. } = alike_and_up_to_date()
    add_topic(owner, "Travel", "Take the train.")
    _ = mailed_by(() => publish_draft(owner))
    delete_topic(owner, "Expenses")
    retitle(owner, "Travel", "Expenses")
    told = forecast(owner)
    expect mailed_by(() => publish_draft(owner)) == ["ann", "bo"]

    // To them, Expenses is revised and Travel has gone.
    expect flags_of(ann) == ["{receipts} > Take the train. (revision)"]
    expect told == [changes_for(2), "Expenses: ann and bo", "Travel: ann and bo"]
  })
}

test "titles that the draft refuses as duplicates are one title when a topic is written again"
    with test_tabs {
  play(() => {
    Cast { owner, ann, bo, .. } = alike_and_up_to_date()
    titles: [Title] =
      each(["Conge\u{301}s", "Cong\u{e9}s", "CONG\u{c9}S"], ["Travel", "travel", "TRAVEL"])
    retitle(owner, "Expenses", titles[0])
    publish_draft(owner)
    expect owner.send(Server.topics.add(titles[1])) fails e and e.message.contains("already")

    replace_topic(owner, titles[0], titles[1], receipts)
    expect forecast(owner) == [changes_for(0)]
    expect mailed_by(() => publish_draft(owner)) == []
    expect flags_of(ann) == [] and flags_of(bo) == []
    expect statuses(owner) == ["Up to date", "Mar 1, 2027", "Up to date", "Mar 1, 2027"]

    replace_topic(owner, titles[1], titles[2], "Send them in.")
    expect forecast(owner) == [changes_for(2), "{titles[2]}: ann and bo"]
    expect mailed_by(() => publish_draft(owner)) == ["ann", "bo"]
    for reader in [ann, bo] {
      expect flags_of(reader) == ["{receipts} > Send them in. (revision)"]
    }
  })
}

// ## Any run of editions
// There are four titles for up to three topics besides Leave, so a title often comes back.

type Name = a | b | c | d
type Place = Int where 0 <= it < 3
type TopicEdit = rename(Name) | write_again(Name) | reword | delete
type TopicEdits = List<(Place, TopicEdit)> where it.size <= 2

// Ann marks some of them as read, and Bo none.
data DrawnEdition { edits: TopicEdits, is_read: Bool }
type DrawnEditions = List<DrawnEdition> where 6 <= it.size <= 12

// Each place holds a topic's title and words, or none. No other topic has had `fresh_words`.
fn edit_place(owner: TestClient, edit held: (Title, Text)?, change: TopicEdit, fresh_words: Str) {
  is_free = match change {
    :rename(name) | :write_again(name) => owner.send(Server.topics.draft()).topics
      .all(it => it.title == held?.0 or it.title != name.name)
    else => true
  }

  if not is_free { return }
  match (copy held, change) {
    (some((title, words)), :rename(name)) => {
      retitle(owner, title, name.name)
      held = (name.name, words)
    }
    (some((title, words)), :write_again(name)) => {
      replace_topic(owner, title, name.name, words)
      held = (name.name, words)
    }
    (some((title, _)), :reword) => {
      revise(owner, title, 0, fresh_words)
      held = (title, fresh_words)
    }
    (some((title, _)), :delete) => {
      delete_topic(owner, title)
      held = none
    }
    (none, :rename(name) | :write_again(name)) => {
      add_topic(owner, name.name, fresh_words)
      held = (name.name, fresh_words)
    }
    (none, _) => {}
  }
}

fn words_in(sections: [Section]) -> List<Text> { sections.map(it => Text(it.text)).sorted() }

test "Publish, the mail and the flags agree, whatever each person last read" (
  editions: DrawnEditions,
) {
  set_time_limit(10m)
  play(() => {
    Cast { owner, ann, bo, .. } = alike_and_up_to_date()
    retitle(owner, "Expenses", "a")
    add_topic(owner, "b", "Take the train.")
    _ = mailed_by(() => publish_draft(owner))
    readers = [("ann", ann), ("bo", bo)]
    for (_, reader) in readers { mark_all_read(reader) }

    var places: List<(Title, Text)?> = [("a", receipts), ("b", "Take the train."), none]
    for number, edition in editions {
      for i, (place, change) in edition.edits {
        edit_place(owner, edit places[place], change, "Words {number}.{i}")
      }

      if owner.send(Server.publishing.review()).refusal is not none { continue }
      earlier = readers.map(((_, reader)) => version_of(reader))
      told = owner.send(Server.readership.impact())
      mailed = mailed_by(() => publish_draft(owner))
      expect told.changed == Set.of(told.names_by_topic.values().flat_map(it => copy it)).size

      for i, (name, reader) in readers {
        (before, after) = (earlier[i], version_of(reader))
        named_under = told.names_by_topic.filter((_, names) => names.has(name)).keys()
        expect mailed.has(name) == (named_under.size > 0 and after.flags.size > 0)
        if words_in(before.sections) != words_in(after.sections) { expect named_under.size > 0 }

        // If they were up to date, their flags are just what this edition did. One that has gone
        // has the title that they read, where Publish has its last.
        if before.flags.is_empty() {
          flagged = after.flags.map(flag => if flag.change.after is none {
            before.sections.first_where(it => it.text == flag.change.before)?.title else never
          } else {
            flag.change.title
          })

          expect Set.of(named_under) == Set.of(flagged.map(it => Text(it)))
        }
      }

      if edition.is_read { mark_all_read(ann) }
    }
  })
}
