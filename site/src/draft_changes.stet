// How the draft differs from the latest edition.
import extra/prose_diff { Paragraph }
import ../../share/company { Category }
import ../../share/handbook { Handbook, Passage }
import ../../share/wording
import ./text_diff { TextDiff, paragraph, paragraphs }

data Part { title: Text, before: List<Paragraph>, after: List<Paragraph> }

pub view DraftChanges(published: Handbook, draft: Handbook) {
  live changed = parts(published, draft).filter(part => part.before != part.after)

  if @changed.is_empty() {
    <p class="empty">
      "A passage, a location or a contract type was removed and added again, with the same words and conditions."
    </p>
  }
  for i, part in @changed key i {
    <article class="card draft-change">
      <h3>{part.title}</h3>
      <TextDiff before={part.before} after={part.after}/>
    </article>
  }
}

fn parts(published: Handbook, draft: Handbook) -> List<Part> {
  dropped = published.topics.filter(topic => not draft.topics.any(it => it.id == topic.id))
  topics = (draft.topics + dropped).map(topic => Part {
    title: topic.title,
    before: changed_passages(topic.id, published, draft),
    after: changed_passages(topic.id, draft, published),
  })

  [Part { title: "Outline", before: outline(published), after: outline(draft) }] + topics
}

fn outline(book: Handbook) -> List<Paragraph> {
  [
    paragraph("Locations: {names(book.company.locations)}"),
    paragraph("Contract types: {names(book.company.contracts)}"),
    paragraph("Topics: {book.topics.map(it => Text(it.title)).join(", ")}"),
  ]
}

fn names(categories: [Category]) -> Text { categories.map(it => Text(it.name)).join(", ") }

// A topic's passages that `other` doesn't have, each under a heading that says who it's for.
fn changed_passages(topic_id: Str, book: Handbook, other: Handbook) -> List<Paragraph> {
  unchanged = passages(other, topic_id)
  passages(book, topic_id).filter(it => not unchanged.has(it)).flat_map(passage => {
    audience = wording.conditions(passage.conditions, book.company).join(" · ")
    [paragraph(audience, kind: :heading(4))] + paragraphs(passage.text)
  })
}

fn passages(book: Handbook, topic_id: Str) -> List<Passage> {
  book.topics.first_where(it => it.id == topic_id)?.passages else []
}
