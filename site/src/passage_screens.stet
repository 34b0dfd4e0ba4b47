// Where a writer adds a passage to a topic, or edits one.
import drafts
import editing { Draft }
import icons { Icon }
import router
import ../../share/company { Company }
import ../../share/handbook { Passage, Topic }
import ../../share/wording
import ../../src/passages { Content }
import ../../src/topics { TopicPage }
import ./condition_fields { ConditionFields }
import ./layout { Shell }

view NewPassage(id: Text) at "/draft/{id}/new" in Shell {
  live page = await Server.topics.one(id)
  var draft =
    Draft<Content>.blank().preset((edit new) => new.conditions.set(handbook.Conditions {}))

  <Heading topic={@page.topic} title="New passage"/>
  <form
    class="passage-form"
    edits={edit @draft}
    key={id}
    on.submit={
      await Server.passages.add(id, form)
      router.push("/draft/{id}")
    }
  >
    <ContentFields content={edit @draft} lists={@page.company}/>
    <drafts.Autosave name="new passage"/>
    <Buttons
      on.click={
        form.reset()
        router.push("/draft/{id}")
      }
    />
  </form>
}

view EditPassage(id: Text, passage_id: Text) at "/draft/{id}/passages/{passage_id}" in Shell {
  live page = await Server.topics.one(id)

  if @page.topic.passages.find_where(it => it.id == passage_id) is some(place) {
    <Heading topic={@page.topic} title="Passage {wording.letter(place)}"/>
    <EditForm page={@page} passage={@page.topic.passages[place]}/>
  } else {
    <Heading topic={@page.topic} title="That passage has been deleted"/>
  }
}

view EditForm(page: TopicPage, passage: Passage) {
  var draft = Draft.of(Content { conditions: passage.conditions, text: passage.text })

  <form
    class="passage-form"
    edits={edit @draft}
    key={passage.id}
    on.submit={
      await Server.passages.update(page.topic.id, passage.id, form)
      router.push("/draft/{page.topic.id}")
    }
  >
    <ContentFields content={edit @draft} lists={page.company}/>
    <drafts.Autosave name="passage"/>
    <Buttons
      on.click={
        form.reset()
        router.push("/draft/{page.topic.id}")
      }
    />
  </form>
}

view Heading(topic: Topic, title: Str) {
  <title>"{title} · {topic.title}"</title>
  <header>
    <hgroup>
      <a class="back" href="/draft/{topic.id}"><Icon name={icons.arrow_left}/>{topic.title}</a>
      <h1>{title}</h1>
    </hgroup>
  </header>
}

view ContentFields(edit content: Draft<Content>, lists: Company) {
  <div class="passage-fields">
    <div class="card stack">
      <h2>"Who it's for"</h2>
      <ConditionFields conditions={edit @content.conditions} lists={lists}/>
    </div>
    <div class="card stack">
      <h2>"What it says"</h2>
      <textarea class="prose" aria-label="Text" value={edit @content.text} required></textarea>
      <small class="muted">"Each line is a paragraph. Begin one with “- ” for a bullet."</small>
    </div>
  </div>
}

// Its handler goes to Cancel.
view Buttons(...button) {
  <div class="row">
    <button class="primary">"Save to the draft"</button>
    <button type="button" ...>"Cancel"</button>
  </div>
}
