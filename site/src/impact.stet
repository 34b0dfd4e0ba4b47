// Tells the owner whose handbook would change if they published now.
import ../../share/wording
import ../../src/readership { Impact }

pub view ImpactSummary() {
  live found = Server.readership.impact()

  if @found is some(impact) { <ImpactLines impact={impact} is_full_edition={true}/> }
}

pub view ImpactLines(impact: Impact, is_full_edition: Bool) {
  <div class="impact">
    if impact.waiting > 0 {
      outcome = if is_full_edition {
        "will get one"
      } else {
        "will have to wait for a full edition"
      }
      <p>"{people(impact.waiting)} with no handbook now {outcome}."</p>
    }
    if impact.readers == 0 {
      <p>
        "Nobody will get it until you "
        <a href="/people">"record their details"</a>
        " and they accept their invitation."
      </p>
    } else if impact.readers > impact.waiting {
      <p>
        "The text changes for {impact.changed} of {people(impact.readers - impact.waiting)} with a handbook."
      </p>
    }
    <ul>
      for title, names in impact.names_by_topic {
        <li><b><bdi>{title}</bdi>":"</b> " {first_few(names)}"</li>
      }
    </ul>
  </div>
}

fn people(count: Int) -> Text { count.with_noun("person", "people") }

const names_shown = 6

fn first_few(names: [Text]) -> Text {
  sorted = names.sorted()
  if sorted.size <= names_shown + 1 { return wording.listed(sorted) }
  "{sorted[..names_shown].join(", ")} and {sorted.size - names_shown} others"
}

expect first_few(["B", "A"]) == "A and B"
expect first_few(["A", "B", "C", "D", "E", "F", "G", "H"]) == "A, B, C, D, E, F and 2 others"
