// How the draft differs from the latest edition.
import extra/prose_diff { Paragraph }
import ../../share/company { Category, Company }
import ../../share/handbook { Handbook, Topic }
import ../../share/prose
import ../../share/wording
import ./text_diff { TextDiff, paragraph, paragraphs }

// `revised_id` is for a topic that could be published by itself.
data Part { title: Text, before: List<Paragraph>, after: List<Paragraph>, revised_id: Text? = none }

pub view DraftChanges(published: Handbook, draft: Handbook, may_publish: Bool) {
  live changed =
    parts(published, draft).filter(it => it.before != it.after or it.revised_id is not none)

  if @changed.is_empty() {
    <p class="empty">"A location or a contract type was removed and added again."</p>
  }
  for i, part in @changed key i {
    <article class="card draft-change">
      <h3 dir="auto">{part.title}</h3>
      <Difference before={part.before} after={part.after}/>
      if may_publish and part.revised_id is some(id) {
        <a class="button" href="/publish/{id}">"Publish just this topic"</a>
      }
    </article>
  }
}

pub view TopicChanges(published: Topic, drafted: Topic, lists: Company) {
  <Difference
    before={changed_text(published, drafted, lists)}
    after={changed_text(drafted, published, lists)}
  />
}

view Difference(before: [Paragraph], after: [Paragraph]) {
  if before == after {
    <p class="muted">
      "A passage was removed and added again, with the same words and conditions."
    </p>
  } else {
    <TextDiff before={before} after={after}/>
  }
}

fn parts(published: Handbook, draft: Handbook) -> List<Part> {
  dropped = published.topics.filter(topic => draft.topic(topic.id) is none)

  // A topic that went out by itself may name a location or a contract type that's still to go out.
  published_lists = published.company.followed_by(draft.company)
  topics = (draft.topics + dropped).map(topic => {
    (earlier, later) = (published.topic(topic.id), draft.topic(topic.id))
    is_revised = earlier is not none and later is not none and earlier != later
    Part {
      title: topic.title,
      before: changed_text(earlier, later, published_lists),
      after: changed_text(later, earlier, draft.company),
      revised_id: if is_revised { topic.id } else { none },
    }
  })

  is_mixed = (published.topics + draft.topics).any(it => prose.has_right_to_left(it.title))
  (before, after) = (outline(published, is_mixed), outline(draft, is_mixed))
  [Part { title: "Outline", before, after }] + topics
}

fn outline(book: Handbook, is_mixed: Bool) -> List<Paragraph> {
  [
    paragraph("Locations: {names(book.company.locations)}"),
    paragraph("Contract types: {names(book.company.contracts)}"),
  ] + labeled("Topics:", book.topics.map(it => Text(it.title)), is_mixed)
}

// In marked-up changes, only a whole paragraph can have a direction. So if `is_mixed` says that a
// title in either version has letters that run from right to left, each gets a line of its own.
fn labeled(label: Str, titles: [Text], is_mixed: Bool) -> List<Paragraph> {
  if not is_mixed { return [paragraph("{label} {titles.join(", ")}")] }
  [paragraph(label)] + titles.map(title => paragraph(title))
}

fn names(categories: [Category]) -> Text { categories.map(it => Text(it.name)).join(", ") }

// A topic's title if `other` has a different one, and then its passages that `other` doesn't have,
// each under a heading that says who it's for.
fn changed_text(found: read Topic?, other: read Topic?, lists: Company) -> List<Paragraph> {
  topic = found else return []
  var text = List<Paragraph>()
  if other is some(it) and it.title != topic.title {
    text += labeled("Title:", [topic.title], prose.has_right_to_left(it.title + topic.title))
  }

  unchanged = other?.passages else []
  for passage in topic.passages.filter(it => not unchanged.has(it)) {
    audience = wording.conditions(passage.conditions, lists).join(" · ")
    text += [paragraph(audience, kind: :heading(4))] + paragraphs(passage.text)
  }

  text
}
