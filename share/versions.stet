// One person's version of a handbook.
import ./coverage
import ./handbook { Audience, Handbook, PassageText, Title, Topic }

// A topic as one person reads it. It has the topic's id, and nothing about other passages.
pub data Section { key id: Text, title: Title, text: PassageText }

pub spec fn is_theirs(section: Section, topic: Topic, audience: Audience) -> Bool {
  section.id == topic.id and section.title == topic.title and any passage in topic.passages {
    passage.text == section.text
      and passage.conditions.includes(audience.location, audience.contract, audience.years)
  }
}

fn section_for(topic: Topic, audience: Audience) -> Section? {
  claim (result is none)
    == (topic.count_for(audience.location, audience.contract, audience.years) == 0)
  claim if result is some(section) { is_theirs(section, topic, audience) }

  Audience { location, contract, years } = audience
  passage = try topic.passages.first_where(it => it.conditions.includes(location, contract, years))
  Section { id: topic.id, title: topic.title, text: passage.text }
}

// Whether `version_for` would give them one.
pub fn has_version(book: Handbook, audience: Audience) -> Bool {
  book.company.has(audience.location, audience.contract)
    and book.topics.all(
      it => it.count_for(audience.location, audience.contract, audience.years) > 0
    )
}

// Returns none for a location or a contract type that was added after the handbook was checked. A
// passage for "everywhere" would fit, but nobody has decided that it should.
pub fn version_for(book: Handbook, audience: Audience) -> List<Section>? {
  claim (result is not none) == has_version(book, audience)

  // They get every topic, in order, and only passages that are meant for them.
  claim if result is some(sections) {
    sections.size == book.topics.size
      and every i in 0..sections.size { is_theirs(sections[i], book.topics[i], audience) }
  }

  // A handbook that could be published leaves nobody out.
  claim if coverage.is_publishable(book) and audience.years >= 0 {
    (result is not none)
      == ((any it in book.company.locations { it.id == audience.location })
        and (any it in book.company.contracts { it.id == audience.contract }))
  }

  if not book.company.has(audience.location, audience.contract) { return none }
  var sections = List<Section>()
  for topic in book.topics { sections.push(try section_for(topic, audience)) }

  sections
}
