// Where a writer adds a passage to a topic, or edits one.
import drafts
import editing { Draft }
import icons { Icon }
import router
import ../../share/company { Company }
import ../../share/handbook { Conditions, Passage, Scope, Topic, Years }
import ../../share/problems
import ../../share/prose
import ../../share/wording
import ../../src/passages { Content }
import ../../src/topics { TopicPage }
import ./condition_fields { ConditionFields }
import ./coverage_map { CoverageMap }
import ./layout { Shell }
import ./problem_list { ProblemBadges }

// The query string has the conditions to start from, with commas between the ids.
view NewPassage(
  id: Text,
  locations: Text = "",
  contracts: Text = "",
  from: Years = 0,
  under: Years? = none,
) at "/draft/{id}/new" in Shell {
  live page = await Server.topics.one(id)
  live suggested = Conditions {
    locations: scope_of(locations),
    contracts: scope_of(contracts),
    min_years: from,
    under_years: under,
  }

  var draft = Draft<Content>.blank().preset((edit new) => new.conditions.set(@suggested))

  <Heading topic={@page.topic} title="New passage {wording.letter(@page.topic.passages.size)}"/>
  <form
    class="passage-form"
    edits={edit @draft}
    key={id}
    on.submit={
      await Server.passages.add(id, form)
      router.push("/draft/{id}")
    }
  >
    <ContentFields content={edit @draft} lists={@page.company}/>
    <drafts.Autosave name="new passage"/>
    <Buttons
      on.click={
        form.reset()
        router.push("/draft/{id}")
      }
    />
  </form>
  <Outlook page={@page} passage_id="" conditions={@draft.conditions.value()}/>
}

fn scope_of(ids: Str) -> Scope {
  if ids.is_empty() {
    Scope {}
  } else {
    Scope { mode: :only, ids: ids.split(',').list().map(id => Text(id)) }
  }
}

view EditPassage(id: Text, passage_id: Text) at "/draft/{id}/passages/{passage_id}" in Shell {
  live page = await Server.topics.one(id)

  if @page.topic.passages.find_where(it => it.id == passage_id) is some(place) {
    <Heading topic={@page.topic} title="Passage {wording.letter(place)}"/>
    <EditForm page={@page} passage={@page.topic.passages[place]}/>
  } else {
    <Heading topic={@page.topic} title="That passage has been deleted"/>
  }
}

view EditForm(page: TopicPage, passage: Passage) {
  var draft = Draft.of(Content { conditions: passage.conditions, text: passage.text })

  <form
    class="passage-form"
    edits={edit @draft}
    key={passage.id}
    on.submit={
      await Server.passages.update(page.topic.id, passage.id, form)
      router.push("/draft/{page.topic.id}")
    }
  >
    <ContentFields content={edit @draft} lists={page.company}/>
    <drafts.Autosave name="passage"/>
    <Buttons
      on.click={
        form.reset()
        router.push("/draft/{page.topic.id}")
      }
    />
  </form>
  <Outlook page={page} passage_id={passage.id} conditions={@draft.conditions.value()}/>
}

// The topic's coverage as it would be with the conditions in the form.
view Outlook(page: TopicPage, passage_id: Str, conditions: Conditions?) {
  live topic = conditions.map(typed => with_conditions(page.topic, passage_id, typed))

  if @topic is some(topic) {
    <section>
      <header>
        <h2>"Who would get what"</h2>
        <ProblemBadges found={problems.find(topic, page.company)} lists={page.company}/>
      </header>
      <CoverageMap topic={topic} lists={page.company}/>
    </section>
  }
}

// Adds a passage if the topic has none with this id.
fn with_conditions(saved: Topic, id: Str, conditions: Conditions) -> Topic {
  var topic = saved
  if edit topic.passages.first_where(it => it.id == id) is some(passage) {
    passage.conditions = conditions
  } else {
    topic.passages.push(Passage { id, conditions, text: "(not saved yet)" })
  }

  topic
}

view Heading(topic: Topic, title: Str) {
  <title>"{title} · {prose.isolated(topic.title)}"</title>
  <header>
    <hgroup>
      <a class="back" href="/draft/{topic.id}">
        <Icon name={icons.arrow_left}/><bdi>{topic.title}</bdi>
      </a>
      <h1>{title}</h1>
    </hgroup>
  </header>
}

view ContentFields(edit content: Draft<Content>, lists: Company) {
  <div class="passage-fields">
    <div class="card stack">
      <h2>"Who it's for"</h2>
      <ConditionFields conditions={edit @content.conditions} lists={lists}/>
    </div>
    <div class="card stack">
      <h2>"What it says"</h2>
      <textarea
        class="prose"
        dir="auto"
        aria-label="Text"
        value={edit @content.text}
        required
      ></textarea>
      <small class="muted">"Each line is a paragraph. Begin one with “- ” for a bullet."</small>
    </div>
  </div>
}

// Its handler goes to Cancel.
view Buttons(...button) {
  <div class="row">
    <button class="primary">"Save to the draft"</button>
    <button type="button" ...>"Cancel"</button>
  </div>
}
