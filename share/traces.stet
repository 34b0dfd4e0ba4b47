// Follows the topics that someone has read through later editions. One edition may rename a topic,
// and another delete it and write it again, after which it has neither its id nor its title.
import ./handbook { Title, Topic }
import ./versions { Section }

// A section as they read it, with the id and the title that its topic has had most recently.
// `edition` is the last one that had the topic, or 0 if none has since they read it.
pub data Trace { section: Section, id: Text, title: Title, edition: Int = 0 }

pub fn start(sections: [Section]) -> List<Trace> {
  sections.map(section => Trace { section, id: section.id, title: section.title })
}

// Takes the traces on to the next edition, which has these topics.
pub fn follow(edit traces: List<Trace>, edition: Int, topics: [Topic]) {
  claim traces.size == (old traces).size
  claim every i, trace in traces { trace.section == (old traces)[i].section }

  for i in 0..traces.size {
    topic = successor(traces[i], traces, topics) else continue
    traces[i].id = topic.id
    traces[i].title = topic.title
    traces[i].edition = edition
  }
}

// If its id has gone, that's a topic with its title which no other trace has led to. A title that
// several deleted topics have had goes to the one that was last published with it.
fn successor(trace: Trace, traces: [Trace], topics: [Topic]) -> read Topic? {
  from topics

  topics.first_where(it => it.id == trace.id)
    else topics.first_where(
      it => it.title == trace.title
        and is_untraced(it, traces)
        and last_edition_with(it.title, traces, topics) == trace.edition
    )
    else topics.first_where(
      it => it.title == trace.section.title
        and is_untraced(it, traces)
        and last_edition_with(it.title, traces, topics) is none
    )
}

fn is_untraced(topic: Topic, traces: [Trace]) -> Bool { not traces.any(it => it.id == topic.id) }

// Looks only at the topics that had this title when they were deleted.
fn last_edition_with(title: Str, traces: [Trace], topics: [Topic]) -> Int? {
  traces
    .filter(trace => trace.title == title and not topics.any(it => it.id == trace.id))
    .map(it => it.edition)
    .max()
}

// What they read, with each topic under the id that it has in `current`.
pub fn as_read(traces: [Trace], current: [Section]) -> List<Section> {
  claim result.size == traces.size
  claim every i, section in result {
    section.text == traces[i].section.text
      and section.title == traces[i].section.title
      and (section.id == traces[i].section.id
        or not any it in current { it.id == traces[i].section.id })
  }

  traces.map(trace => if current.any(it => it.id == trace.section.id) {
    copy trace.section
  } else {
    Section { ..trace.section, id: trace.id }
  })
}
