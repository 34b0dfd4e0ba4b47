// The reason that a flag gives, which is whatever last changed the reader's text on that topic.
import ./lineage
import ./past_versions
import ./readers { Reader }
import ./state
import ./state { State, Version }

pub table Cause | label: Str {
  revision      | "Revised"
  service       | "Changed with your service"
  details       | "Changed with your details"
}

// Goes through the versions that they've had, and returns what last changed each topic that they
// read. Topics go by the ids that they have today.
pub fn by_topic(db: State, reader: Reader) -> Map<Text, Cause> {
  last_read = reader.last_read
  var followed = lineage.start_at(db, last_read.edition) else panic("a bookmark has a version")
  var edition = last_read.edition, previous = last_read
  var texts = db.known_sections(last_read).map(it => some(Text(it.text)))
  var causes = List.filled(followed.size, Cause.revision)
  for version in past_versions.from_edition_read(db, reader) {
    if version.edition != edition { lineage.follow_into(db, version.edition, edit followed) }
    edition = version.edition

    // They have nothing to read while their location or contract type is newer than the edition.
    if not state.has_version(db.editions, version) { continue }
    for step in steps_between(previous, version) {
      sections = db.known_sections(step)
      for i, topic in followed {
        text = sections.first_where(it => it.id == topic.id).map(it => Text(it.text))
        if text != texts[i] { causes[i] = cause_between(previous, step) }
        texts[i] = text
      }

      previous = step
    }
  }

  var by_id = Map<Text, Cause>()
  for i, topic in followed { by_id[topic.id] = causes[i] }
  by_id
}

// Someone who gets a handbook back, in the location and contract type that they left, has the
// editions that they missed first, and any change in their service last.
fn steps_between(from: Version, to: Version) -> List<Version> {
  if cause_between(from, to) is :service and from.edition != to.edition {
    [Version { ..from, edition: to.edition }, to]
  } else {
    [to]
  }
}

fn cause_between(from: Version, to: Version) -> Cause {
  // An edition gets the blame only if nothing about the reader has changed.
  claim if result is :revision { from.audience == to.audience }

  if (from.audience.location, from.audience.contract)
      != (to.audience.location, to.audience.contract) {
    :details
  } else if from.audience.years != to.audience.years {
    :service
  } else {
    :revision
  }
}
