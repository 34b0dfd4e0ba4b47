// Follows the topics that someone has read through later editions. One edition may rename a topic,
// and another delete it and write it again, after which it has neither its id nor its title. This
// looks only at ids and titles, so it's the same for everyone who read the same edition.
import ./changes
import ./changes { Change }
import ./handbook { Title, Topic }
import ./prose
import ./versions { Section }

// A topic as they read it, with the id and the title that it has had most recently. `edition` is
// the last one that had the topic, or 0 if none has since they read it. The keys are its titles'.
pub data Trace {
  read_id: Text,
  read_key: Text,
  id: Text,
  title: Title,
  title_key: Text,
  edition: Int = 0,
}

// For each topic that has been written again, the id that it has now, by the one that it had.
pub type NewIds = Map<Text, Text>

pub fn start(topics: [Topic]) -> List<Trace> {
  topics.map(topic => {
    title_key = prose.name_key(topic.title)
    Trace { read_id: topic.id, read_key: title_key, id: topic.id, title: topic.title, title_key }
  })
}

// Takes the traces on to the next edition, which has these topics.
pub fn follow(edit traces: List<Trace>, edition: Int, topics: [Topic]) {
  var untraced = Map<Str, read Topic>(), lost = List<Int>()
  for topic in topics { untraced[topic.id] = topic }
  for i in 0..traces.size {
    match untraced.swap_remove(traces[i].id) {
      some(topic) => traces[i].reach(topic, edition)
      none => lost.push(i)
    }
  }

  if lost.is_empty() or untraced.is_empty() { return }

  // If its id has gone, it leads to a topic with its last title, or else with the one that was
  // read. A title that several deleted topics have had goes to the one last published with it.
  var by_title = Map<Text, read Topic>()
  for _, topic in untraced { by_title[prose.name_key(topic.title)] = topic }
  lost.sort_by(i => traces[i].edition)
  for i in reverse lost {
    if by_title.swap_remove(traces[i].title_key) is some(topic) { traces[i].reach(topic, edition) }
  }

  for i in lost.filter(i => traces[i].edition != edition) {
    if by_title.swap_remove(traces[i].read_key) is some(topic) { traces[i].reach(topic, edition) }
  }
}

// Most editions leave a topic's id and title alone, and comparing is quicker than copying.
fn Trace.reach(edit self, topic: Topic, edition: Int) {
  if @id != topic.id { @id = topic.id }
  if @title != topic.title {
    @title = topic.title
    @title_key = prose.name_key(topic.title)
  }

  @edition = edition
}

pub fn new_ids(traces: [Trace]) -> NewIds {
  Map.of(traces.filter(it => it.id != it.read_id), it => (it.read_id, it.id))
}

// The ids that an edition's topics have in `next`, for someone whose traces have got as far as that
// edition. What they read comes first, as it does for their flags.
pub fn ids_in_next(traces: [Trace], edition: Int, topics: [Topic], next: [Topic]) -> NewIds {
  var followed: List<Trace> = copy traces
  follow(edit followed, edition + 1, next)
  var led_to = Map<Str, Str>()
  for i, trace in traces {
    if topics.any(it => it.id == trace.id) { led_to[trace.id] = followed[i].id }
  }

  // Any other topic is new to them, and goes by its own id or title. If one that they read has led
  // to its id, it gets one that no topic has, so that two topics never count as one.
  var own = start(topics)
  for edit trace in own {
    if led_to.get(trace.id) is some(id) {
      trace.id = id
    } else if led_to.any((_, id) => id == trace.id) {
      trace.id = ""
    }
  }

  follow(edit own, edition + 1, next)
  new_ids(own)
}

// What changes from one edition to the next, given those ids. Both the Publish screen and the mail
// go by this.
pub fn changes_in_next(take before: List<Section>, ids: NewIds, after: [Section]) -> List<Change> {
  for edit section in before {
    if ids.get(section.id) is some(id) { section.id = id }
  }

  changes.between(before, after)
}

// What they read, with each topic under the id that it has in `current`.
pub fn as_read(take sections: List<Section>, ids: NewIds, current: [Section]) -> List<Section> {
  claim result.size == (old sections).size
  claim every i, earlier in old sections {
    result[i].text == earlier.text
      and result[i].title == earlier.title
      and (result[i].id == earlier.id or not any it in current { it.id == earlier.id })
  }

  for edit section in sections {
    if ids.get(section.id) is some(id) and not current.any(it => it.id == section.id) {
      section.id = id
    }
  }

  sections
}
