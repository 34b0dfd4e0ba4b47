// The report of a topic's gaps and contradictions.
import icons { Icon }
import ../../share/company { Category, Company }
import ../../share/problems { Problem }
import ../../share/handbook { Audience, Topic }
import ../../share/wording
import ./passage_parts { AudienceLine }

// How many of each there are, or else that the topic is covered.
pub view ProblemBadges(found: [Problem], lists: Company) {
  live gaps = found.count(it => it.stretch.verdict() is :gap)
  live contradictions = found.size - @gaps

  <span class="row verdict">
    if @gaps > 0 {
      <span class="badge danger">{@gaps.with_noun("gap", "gaps")}</span>
    }
    if @contradictions > 0 {
      <span class="badge warning">
        {@contradictions.with_noun("contradiction", "contradictions")}
      </span>
    }
    if found.is_empty() and not lists.has_nobody() {
      <span class="badge success"><Icon name={icons.check}/>"Covered"</span>
    }
  </span>
}

pub view ProblemCard(topic: Topic, problem: Problem, lists: Company) {
  live is_gap = problem.stretch.verdict() is :gap

  <div class="card problem {problem.stretch.verdict().name}">
    <h3>
      if @is_gap { "Gap" } else { "Contradiction" } " in " <bdi>{topic.title}</bdi>
    </h3>
    <AudienceLine parts={wording.group(problem, lists)}/>
    <p>{wording.example(problem, lists)}</p>
    <div class="row">
      if @is_gap {
        <a class="button small" href={address_to_fill(topic, problem, lists)}>
          "Write their passage"
        </a>
      }
      for place in problem.stretch.passages {
        <a class="button small" href="/draft/{topic.id}/passages/{topic.passages[place].id}">
          "Edit {wording.letter(place)}"
        </a>
      }
      <a class="button small ghost" href={address_to_preview(problem.example())}>"Read as them"</a>
    </div>
  </div>
}

fn address_to_preview(example: Audience) -> Href {
  "/preview?location={example.location}&contract={example.contract}&years={example.years}"
}

// The form for a new passage, with just the conditions that close this gap.
fn address_to_fill(topic: Topic, gap: Problem, lists: Company) -> Href {
  locations = ids_unless_all(gap.locations, lists.locations)
  contracts = ids_unless_all(gap.contracts, lists.contracts)
  service = gap.stretch.service
  under = service.under.map(years => "{years}") else ""
  "/draft/{topic.id}/new?locations={locations}&contracts={contracts}&from={service.from}&under={under}"
}

fn ids_unless_all(chosen: [Category], all: [Category]) -> Text {
  if chosen.size == all.size { "" } else { chosen.map(it => it.id).join(",") }
}
