// Draws how some text has changed, word by word.
import extra/diff_view
import extra/prose_diff { Kind, Paragraph, Span }
import ../../share/prose

pub view TextDiff(before: [Paragraph], after: [Paragraph]) {
  <diff_view.Prose class="text-diff" before={before} after={after} whole_text={true}/>
}

pub fn paragraph(text: Str, kind: Kind = :paragraph) -> Paragraph {
  Paragraph { kind, spans: [Span { text }] }
}

pub fn paragraphs(passage_text: Str) -> List<Paragraph> {
  prose.blocks(passage_text).flat_map(block => match block {
    :paragraph(words) => [paragraph(words)]
    :bullets(items) => items.map(item => paragraph(item, kind: :bullet(1)))
  })
}
