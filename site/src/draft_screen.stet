// The draft's topics, in the order in which employees will read them.
import router
import extra/sortable { Sortable }
import ../../share/company { Company }
import ../../share/handbook { Handbook, Topic }
import ../../share/problems
import ../../src/account
import ../../src/sample
import ../../src/topics
import ./layout { Shell }
import ./problem_list { ProblemBadges, ProblemCard }

view DraftScreen() at "/draft" in Shell {
  live draft = await Server.topics.draft()
  live me = await Server.account.me()

  <title>"Draft"</title>
  <header>
    <hgroup>
      <h1>"Draft"</h1>
      <p>"Employees see none of this until it's published."</p>
    </hgroup>
  </header>
  if @draft.is_blank() and @me.may.has(:manage) { <GettingStarted/> }
  <div class="columns">
    <section>
      <h2>"Topics"</h2>
      <TopicList all_topics={@draft.topics} lists={@draft.company}/>
      <NewTopicForm/>
    </section>
    <section>
      <h2>"Gaps and contradictions"</h2>
      <Report draft={@draft}/>
    </section>
  </div>
}

view Report(draft: Handbook) {
  live found = draft.topics.map(topic => problems.find(topic, draft.company))

  if draft.lacks_basics() {
    <p class="empty">
      "There's nothing to check until there's a topic, a location and a contract type."
    </p>
  } else if @found.all(it => it.is_empty()) {
    <p class="alert success">"There are none. Everyone gets exactly one passage on every topic."</p>
  }
  for place, topic in draft.topics {
    for i, problem in @found[place] key i {
      <ProblemCard topic={topic} problem={problem} lists={draft.company}/>
    }
  }
}

view GettingStarted() {
  <div class="card stack">
    <h2>"Start your handbook"</h2>
    <p>
      "List your locations and contract types, then add a topic such as Annual leave. Or try the app on a sample, which has one gap and one contradiction to mend."
    </p>
    <div class="row">
      <a class="button primary" href="/company">"List your locations"</a>
      <button on.click={await Server.sample.load()}>"Load a sample handbook"</button>
    </div>
  </div>
}

view TopicList(all_topics: [Topic], lists: Company) {
  // A topic stays where it was dropped while the move is being saved.
  live shown =
    with_moves(all_topics, Server.topics.move.pending.map(it => (it.args.id, it.args.before)))

  if @shown.is_empty() {
    <p class="empty">"There are no topics yet."</p>
    return
  }
  <Sortable
    items={@shown}
    id={topic => topic.id}
    name={topic => topic.title}
    label="Topics"
    class="topics"
    by_handle_only
    on.move={Server.topics.move(value.id, value.before)}
  >
    view row(topic) {
      <div class="topic-name">
        <a href="/draft/{topic.id}" dir="auto">{topic.title}</a>
        <small class="muted">{topic.passages.size.with_noun("passage", "passages")}</small>
      </div>
      <ProblemBadges found={problems.find(topic, lists)} lists={lists}/>
    }
  </Sortable>
}

// Each move has a topic's id, and that of the topic that it goes before.
fn with_moves(all_topics: [Topic], moves: [(Text, Text?)]) -> List<Topic> {
  var ordered: List<Topic> = copy all_topics
  for (id, before) in moves {
    moved = ordered.remove(ordered.find_where(it => it.id == id) else continue)
    ordered.insert(ordered.find_where(it => it.id == before) else ordered.size, moved)
  }

  ordered
}

view NewTopicForm() {
  <form
    class="row"
    on.submit={
      id = await Server.topics.add(form)
      form.reset()
      router.push("/draft/{id}")
    }
  >
    <div>
      <input name="title" dir="auto" aria-label="New topic" placeholder="New topic" required/>
    </div>
    <button>"Add topic"</button>
  </form>
}
