// An employee's own version of the handbook.
import icons { Icon }
import text_search
import ../../share/versions { Section }
import ../../share/wording
import ../../src/account
import ../../src/reading { Obstacle, OwnVersion }
import ./layout { Shell }
import ./passage_parts { AudienceLine, Prose }

view MyHandbook(edit search: Text = "") at "/" in Shell {
  live mine = await Server.reading.mine()

  <title>"My handbook"</title>
  match @mine {
    :ready(version) => <Book version={version} search={edit @search}/>
    :waiting(obstacle) => <NothingToRead title="My handbook" obstacle={obstacle}/>
  }
}

view Book(version: OwnVersion, edit search: Text) {
  live profile = version.profile
  live shown = version.sections.filter(section => matches(section, @search))

  <header>
    <hgroup>
      <h1>"My handbook"</h1>
      <AudienceLine parts={[@profile.location, @profile.contract, wording.tenure(@profile.years)]}/>
    </hgroup>
    <span class="badge">"Edition {version.edition}"</span>
  </header>
  <div class="book">
    <div class="pages">
      if @shown.is_empty() {
        <p class="empty">"Nothing in your handbook matches “{@search}”."</p>
      }
      for section in @shown {
        <article id="topic-{section.id}">
          <header><h2>{section.title}</h2></header>
          <Prose text={section.text}/>
        </article>
      }
    </div>
    <aside>
      <input type="search" aria-label="Search" placeholder="Search" value={edit @search}/>
      <nav aria-label="Contents">
        for section in @shown { <a href="#topic-{section.id}">{section.title}</a> }
      </nav>
    </aside>
  </div>
}

fn matches(section: Section, search: Str) -> Bool {
  whole: Text = "{section.title} {section.text}"
  search.words().list().all(word => text_search.contains(whole, word))
}

pub view NothingToRead(title: Str, obstacle: Obstacle) {
  live me = Server.account.me()
  live may = @me?.may else []

  <h1>{title}</h1>
  <div class="empty">
    <Icon name={icons.book_dashed}/>
    <p>{obstacle.message}</p>
    if obstacle is :no_details and @may.has(:manage) {
      <a class="button primary" href="/people">"Record your details"</a>
    } else if @may.has(:write) {
      <a class="button primary" href="/draft">"Go to the draft"</a>
    } else {
      <p>"If you need an answer before then, ask the handbook's owner."</p>
    }
  </div>
}
