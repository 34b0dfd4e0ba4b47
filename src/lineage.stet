// Follows a topic through the editions, so that one which is deleted and written again counts as
// the same topic. One edition may rename it and another write it again, after which it has neither
// its id nor its title. So following starts at the edition that someone last read. It looks only at
// ids and titles, and is the same for everyone who last read the same edition.
//
// The flags, the mail and the Publish screen agree because all three start there, and take each
// step by `follow`, in lineage_step.stet:
// - Flags follow topics up to the latest edition, by `new_ids`. People and reminders count
//   everyone's flags, and get the same answer from a `SinceRead`.
// - The Publish screen follows them that far, and then one step on into the draft, by a
//   `NextEdition`.
// - The mail takes that same step, by a `NextEdition` too, once the draft has become an edition.
//
// written_again.tests checks that they agree, through drawn editions.
import ../share/changes
import ../share/changes { Change }
import ../share/handbook { Title, Topic }
import ../share/prose
import ../share/versions { Section }
import ./state { State }

part lineage_step
part lineage_proof

// For each topic that has been written again, the id that it has now, by the one that it had.
pub type NewIds = Map<Text, Text>

// ## Since someone last read

// The ids that the topics of the edition `last_read` have in `edition`.
pub fn new_ids(db: State, last_read: Int, edition: Int) -> NewIds {
  if keeps_ids(db, last_read, topic_ids(db, edition)) { return Map() }
  ids_of_rewritten(follow_through(db, last_read, edition))
}

// For a request that goes over everyone. Following topics is slow, so this does it once for each
// edition that people last read.
pub type SinceRead { ids_by_last_read: Map<Int, NewIds> = Map() }

pub fn SinceRead.new() -> SinceRead { SinceRead {} }

pub fn SinceRead.ids_in_latest(edit self, db: State, last_read: Int) -> NewIds {
  @ids_by_last_read.get_or_insert_by(last_read, () => new_ids(db, last_read, db.latest_edition()))
}

// What they read, with each topic under the id that it has in `current`.
pub fn as_read(take sections: List<Section>, ids: NewIds, current: [Section]) -> List<Section> {
  claim result.size == (old sections).size
  claim every i, earlier in old sections {
    result[i].text == earlier.text
      and result[i].title == earlier.title
      and (result[i].id == earlier.id or not any it in current { it.id == earlier.id })
  }

  for edit section in sections {
    if ids.get(section.id) is some(id) and not current.any(it => it.id == section.id) {
      section.id = id
    }
  }

  sections
}

// ## From one edition to the next

// The topics that come after the edition `previous`, in the draft or as they were published. This
// too follows topics once for each edition that people last read.
pub type NextEdition {
  previous: Int,
  topics: List<Topic>,
  ids_by_last_read: Map<Int, NewIds> = Map(),
}

pub fn NextEdition.new(previous: Int, topics: [Topic]) -> NextEdition {
  NextEdition { previous, topics: topics.map(it => Topic { id: it.id, title: it.title }) }
}

// What it changes for someone who had `before` in the previous edition, and gets `after`.
pub fn NextEdition.changes_for(
  edit self,
  db: State,
  last_read: Int,
  take before: List<Section>,
  after: [Section],
) -> List<Change> {
  if not @ids_by_last_read.has(last_read) {
    @ids_by_last_read[last_read] = @find_ids(db, last_read)
  }

  ids = @ids_by_last_read[last_read]
  for edit section in before {
    if ids.get(section.id) is some(id) { section.id = id }
  }

  changes.between(before, after)
}

fn NextEdition.find_ids(self, db: State, last_read: Int) -> NewIds {
  if keeps_ids(db, @previous, @topics.map(it => it.id)) { return Map() }
  followed = follow_through(db, last_read, @previous)
  db.editions.read(@previous, it => ids_in_next(followed, @previous, it.handbook.topics, @topics))
    else panic("no edition is skipped")
}

// ## Through the saved editions

// Most topics keep their ids, and then nothing has to be followed.
fn keeps_ids(db: State, edition: Int, later_ids: [Text]) -> Bool {
  kept = Set.of(later_ids)
  topic_ids(db, edition).all(id => kept.has(id))
}

fn topic_ids(db: State, edition: Int) -> List<Text> {
  db.editions.read(edition, it => it.handbook.topics.map(topic => topic.id))
    else panic("no edition is skipped")
}

// Follows the topics of the edition `first` through each later one, up to `last`.
fn follow_through(db: State, first: Int, last: Int) -> List<Lineage> {
  claim identical(lineages_at(db, first, last), some(result))

  var followed = start_at(db, first) else panic("no edition is skipped")
  for previous in first..last {
    invariant identical(lineages_at(db, first, previous), some(followed))

    follow_into(db, previous + 1, edit followed)
  }

  followed
}

pub fn start_at(db: State, edition: Int) -> List<Lineage>? {
  db.editions.read(edition, it => start(it.handbook.topics))
}

pub fn follow_into(db: State, edition: Int, edit followed: List<Lineage>) {
  _ = db.editions.read(edition, it => follow(edit followed, edition, it.handbook.topics))
}
