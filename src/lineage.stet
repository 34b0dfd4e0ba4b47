// Which topics have been written again since someone last read their handbook.
import ../share/traces
import ../share/traces { NewIds, Trace }
import ./state { State }

part lineage_proof

// The ids that the topics of the edition `first` have in `last`.
pub fn new_ids(db: State, first: Int, last: Int) -> NewIds {
  // Most topics keep their ids, and then the editions in between don't matter.
  kept = Set.of(topic_ids(db, last))
  if topic_ids(db, first).all(id => kept.has(id)) { return Map() }
  traces.new_ids(follow_through(db, first, last))
}

fn topic_ids(db: State, edition: Int) -> List<Text> {
  db.editions.read(edition, it => it.handbook.topics.map(topic => topic.id))
    else panic("no edition is skipped")
}

// Follows the topics of the edition `first` through each later one, up to `last`.
pub fn follow_through(db: State, first: Int, last: Int) -> List<Trace> {
  claim identical(result, traces_at(db, first, last))

  var followed = start_at(db, first)
  for previous in first..last {
    invariant identical(followed, traces_at(db, first, previous))

    follow_into(db, previous + 1, edit followed)
  }

  followed
}

pub fn start_at(db: State, edition: Int) -> List<Trace> {
  db.editions.read(edition, it => traces.start(it.handbook.topics))
    else panic("no edition is skipped")
}

pub fn follow_into(db: State, edition: Int, edit followed: List<Trace>) {
  _ = db.editions.read(edition, it => traces.follow(edit followed, edition, it.handbook.topics))
}
