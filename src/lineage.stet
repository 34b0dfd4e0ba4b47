// Which topics have been written again since someone last read their handbook.
import ../share/handbook { Topic }
import ../share/traces
import ../share/traces { NewIds, Trace }
import ./state { State }

part lineage_proof

// The ids that the topics of the edition `first` have in `last`.
pub fn new_ids(db: State, first: Int, last: Int) -> NewIds {
  if keeps_ids(db, first, topic_ids(db, last)) { return Map() }
  traces.new_ids(follow_through(db, first, last))
}

// For a request that goes over everyone. Following topics through the editions is slow, but it's
// the same for all who last read the same one, so this does it once for each.
pub type Memo { to_latest: Map<Int, NewIds> = Map(), into_latest: Map<Int, NewIds> = Map() }

pub fn Memo.new() -> Memo { Memo {} }

// The ids that the topics of the edition `last_read` have in the latest.
pub fn Memo.since(edit self, db: State, last_read: Int) -> NewIds {
  @to_latest.get_or_insert_by(last_read, () => new_ids(db, last_read, db.latest_edition()))
}

// The ids that the latest edition gave to the topics of the one before it.
pub fn Memo.given_by_latest(edit self, db: State, last_read: Int) -> NewIds {
  latest = db.latest_edition()
  @into_latest.get_or_insert_by(last_read, () => {
    db.editions.read(latest, it => ids_in_next(db, last_read, latest - 1, it.handbook.topics))
      else panic("no edition is skipped")
  })
}

// The ids that the topics of `edition` have in `next`, for someone who last read `last_read`.
pub fn ids_in_next(db: State, last_read: Int, edition: Int, next: [Topic]) -> NewIds {
  if keeps_ids(db, edition, next.map(it => it.id)) { return Map() }
  followed = follow_through(db, last_read, edition)
  db.editions.read(edition, it => traces.ids_in_next(followed, edition, it.handbook.topics, next))
    else panic("no edition is skipped")
}

// Most topics keep their ids, and then nothing has to be followed.
fn keeps_ids(db: State, edition: Int, later_ids: [Text]) -> Bool {
  kept = Set.of(later_ids)
  topic_ids(db, edition).all(id => kept.has(id))
}

fn topic_ids(db: State, edition: Int) -> List<Text> {
  db.editions.read(edition, it => it.handbook.topics.map(topic => topic.id))
    else panic("no edition is skipped")
}

// Follows the topics of the edition `first` through each later one, up to `last`.
fn follow_through(db: State, first: Int, last: Int) -> List<Trace> {
  claim identical(traces_at(db, first, last), some(result))

  var followed = start_at(db, first) else panic("no edition is skipped")
  for previous in first..last {
    invariant identical(traces_at(db, first, previous), some(followed))

    follow_into(db, previous + 1, edit followed)
  }

  followed
}

pub fn start_at(db: State, edition: Int) -> List<Trace>? {
  db.editions.read(edition, it => traces.start(it.handbook.topics))
}

pub fn follow_into(db: State, edition: Int, edit followed: List<Trace>) {
  _ = db.editions.read(edition, it => traces.follow(edit followed, edition, it.handbook.topics))
}
