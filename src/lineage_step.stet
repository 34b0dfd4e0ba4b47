// One step in following topics: which of an edition's topics each earlier one leads to. These
// functions take plain values, and lineage.stet gives them the saved editions.
part of lineage

// A topic as they read it, with the id and the title that it has had most recently. `edition` is
// the last one that had the topic, or 0 if none has since they read it. The keys are its titles'.
pub data Lineage {
  read_id: Text,
  read_key: Text,
  id: Text,
  title: Title,
  title_key: Text,
  edition: Int = 0,
}

fn start(topics: [Topic]) -> List<Lineage> {
  topics.map(topic => {
    title_key = prose.name_key(topic.title)
    Lineage { read_id: topic.id, read_key: title_key, id: topic.id, title: topic.title, title_key }
  })
}

// Takes the lineages on to the next edition, which has these topics.
fn follow(edit lineages: List<Lineage>, edition: Int, topics: [Topic]) {
  var unclaimed = Map<Str, read Topic>(), lost = List<Int>()
  for topic in topics { unclaimed[topic.id] = topic }
  for i in 0..lineages.size {
    match unclaimed.swap_remove(lineages[i].id) {
      some(topic) => lineages[i].reach(topic, edition)
      none => lost.push(i)
    }
  }

  if lost.is_empty() or unclaimed.is_empty() { return }

  // If its id has gone, it leads to a topic with its last title, or else with the one that was
  // read. A title that several deleted topics have had goes to the one last published with it.
  var by_title = Map<Text, read Topic>()
  for _, topic in unclaimed { by_title[prose.name_key(topic.title)] = topic }
  lost.sort_by(i => lineages[i].edition)
  for i in reverse lost {
    if by_title.swap_remove(lineages[i].title_key) is some(topic) {
      lineages[i].reach(topic, edition)
    }
  }

  for i in lost.filter(i => lineages[i].edition != edition) {
    if by_title.swap_remove(lineages[i].read_key) is some(topic) {
      lineages[i].reach(topic, edition)
    }
  }
}

// Most editions leave a topic's id and title alone, and comparing is quicker than copying.
fn Lineage.reach(edit self, topic: Topic, edition: Int) {
  if @id != topic.id { @id = topic.id }
  if @title != topic.title {
    @title = topic.title
    @title_key = prose.name_key(topic.title)
  }

  @edition = edition
}

fn ids_of_rewritten(lineages: [Lineage]) -> NewIds {
  Map.of(lineages.filter(it => it.id != it.read_id), it => (it.read_id, it.id))
}

// The ids that an edition's topics have in `next`, for someone whose lineages have got as far as
// that edition. What they read comes first, as it does for their flags.
fn ids_in_next(lineages: [Lineage], edition: Int, topics: [Topic], next: [Topic]) -> NewIds {
  var followed: List<Lineage> = copy lineages
  follow(edit followed, edition + 1, next)
  var led_to = Map<Str, Str>()
  for i, lineage in lineages {
    if topics.any(it => it.id == lineage.id) { led_to[lineage.id] = followed[i].id }
  }

  // Any other topic is new to them, and goes by its own id or title. If one that they read has led
  // to its id, it gets one that no topic has, so that two topics never count as one.
  var own = start(topics)
  for edit lineage in own {
    if led_to.get(lineage.id) is some(id) {
      lineage.id = id
    } else if led_to.any((_, id) => id == lineage.id) {
      lineage.id = ""
    }
  }

  follow(edit own, edition + 1, next)
  ids_of_rewritten(own)
}
