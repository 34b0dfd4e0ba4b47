// One topic of the draft.
import calls
import editing { Draft }
import icons { Icon }
import router
import widgets/dialog
import widgets/menus
import widgets/relative_time { RelativeTime }
import ../../share/company { Company }
import ../../share/handbook { Passage, Topic }
import ../../share/problems
import ../../share/prose
import ../../share/wording
import ../../src/passages
import ../../src/topics
import ./coverage_map { CoverageMap }
import ./layout { Field, Shell }
import ./passage_parts { AudienceLine, Letter, Prose }
import ./problem_list { ProblemBadges, ProblemCard }

view TopicScreen(id: Text) at "/draft/{id}" in Shell {
  live page = await Server.topics.one(id)
  live topic = @page.topic
  live found = problems.find(@topic, @page.company)

  <title>{@topic.title}</title>
  <header>
    <hgroup>
      <a class="back" href="/draft"><Icon name={icons.arrow_left}/>"All topics"</a>
      <h1 dir="auto">{@topic.title}</h1>
      <p>"Edited by {@page.editor}, " <RelativeTime at={@page.edited_at} is_past={true}/></p>
    </hgroup>
    <a class="button primary" href="/draft/{id}/new"><Icon name={icons.plus}/>"Add a passage"</a>
    <TopicMenu topic={@topic} fingerprint={@page.fingerprint}/>
  </header>
  <section>
    <header>
      <hgroup>
        <h2>"Who gets what"</h2>
        <p>"The small numbers are whole years of service."</p>
      </hgroup>
      <ProblemBadges found={@found} lists={@page.company}/>
    </header>
    <CoverageMap topic={@topic} lists={@page.company}/>
    <div class="card-grid">
      for i, problem in @found key i {
        <ProblemCard topic={@topic} problem={problem} lists={@page.company}/>
      }
    </div>
  </section>
  <section>
    <h2>"Passages"</h2>
    if @topic.passages.is_empty() {
      <p class="empty">"There are no passages yet. Write one for each group that needs its own."</p>
    }
    <div class="card-grid">
      for place, passage in @topic.passages {
        <PassageCard topic_id={id} place={place} passage={passage} lists={@page.company}/>
      }
    </div>
  </section>
}

view PassageCard(topic_id: Str, place: Int, passage: Passage, lists: Company) {
  live name = "passage {wording.letter(place)}"
  live decision = calls.deciding_on(passage)

  <article class="card passage">
    <header>
      <Letter place={place}/>
      <AudienceLine parts={wording.conditions(passage.conditions, lists)}/>
      <a
        class="button ghost icon"
        aria-label="Edit {@name}"
        href="/draft/{topic_id}/passages/{passage.id}"
      >
        <Icon name={icons.pencil}/>
      </a>
      <button
        class="ghost icon"
        aria-label="Delete {@name}"
        on.click={
          if await dialog.confirm("Delete {@name}?", accept: "Delete", is_destructive: true) {
            await Server.passages.remove(topic_id, @decision.seen)
          }
        }
      >
        <Icon name={icons.trash}/>
      </button>
    </header>
    <Prose text={passage.text}/>
  </article>
}

view TopicMenu(topic: Topic, fingerprint: Text) {
  live decision = calls.deciding_on(fingerprint)
  var is_renaming = false

  action remove() {
    skip if running

    detail = "Its passages go with it. Employees keep it until the next full edition is published."
    if await dialog.confirm(
      "Delete {prose.isolated(topic.title)}?",
      detail: detail,
      accept: "Delete",
      is_destructive: true,
    ) {
      await Server.topics.remove(topic.id, @decision.seen)
      router.replace("/draft")
    }
  }

  <menus.Menu aria-label="More" class="icon">
    view label() { <Icon name={icons.ellipsis}/> }
    <menus.MenuItem on.click={@is_renaming = true}>"Rename topic"</menus.MenuItem>
    <menus.MenuItem on.click={remove()}>"Delete topic"</menus.MenuItem>
  </menus.Menu>
  if @is_renaming {
    <RenameDialog topic={topic} on.close={@is_renaming = false}/>
  }
}

view RenameDialog(topic: Topic, on.close) {
  var draft = Draft.of(topic.title)

  <dialog.Dialog aria-label="Rename this topic" on.close={on.close()}>
    <form
      edits={edit @draft}
      key={topic.id}
      on.submit={
        await Server.topics.rename(topic.id, form)
        on.close()
      }
    >
      <Field label="Title" dir="auto" value={edit @draft} required autofocus/>
      <footer>
        <button type="button" on.click={on.close()}>"Cancel"</button>
        <button class="primary">"Save"</button>
      </footer>
    </form>
  </dialog.Dialog>
}
