// An employee's own version of the handbook.
import calls
import icons { Icon }
import text_search
import unicode
import widgets/toasts
import ../../share/changes { Change }
import ../../share/prose
import ../../share/versions { Section }
import ../../share/wording
import ../../src/account
import ../../src/flags { Flag }
import ../../src/reading { Obstacle, OwnVersion }
import ../../src/stamps { FlagStamp, TextStamp, VersionKey }
import ./layout { Shell }
import ./passage_parts { AudienceLine, Prose, TitleList }
import ./text_diff { TextDiff, paragraphs }

view MyHandbook(edit search: Text = "") at "/" in Shell {
  live mine = await Server.reading.mine()

  <title>"My handbook"</title>
  match @mine {
    :ready(version) => <Book version={version} search={edit @search}/>
    :waiting(obstacle) => <NothingToRead title="My handbook" obstacle={obstacle}/>
  }
}

view Book(version: OwnVersion, edit search: Text) {
  live profile = version.profile
  live sought = prose.single_spaced(@search)
  live shown = version.sections.filter(section => matches(section, @sought))
  live removals = version.flags.filter(it => it.change.after is none and @sought.is_empty())
  live hides_changes = not @sought.is_empty()
    and not version.flags.all(flag => @shown.any(it => it.id == flag.change.id))
  live hides_topics = @hides_changes or @shown.size < version.sections.size
  var shows_changes = true
  var opened = version
  live shown_key = key_to_record(@opened, version)

  <header>
    <hgroup>
      <h1>"My handbook"</h1>
      <AudienceLine parts={[@profile.location, @profile.contract, wording.tenure(@profile.years)]}/>
    </hgroup>
  </header>
  if version.text_stamp is not none {
    <p class="alert warning unacknowledged">
      "You haven't acknowledged your handbook yet. Please read it, and confirm that at its end."
    </p>
  }
  if version.stamp is some(stamp) {
    <Notice
      unread={version.flags}
      stamp={stamp}
      shown={@shown_key}
      has_acknowledged={version.text_stamp is none}
      hides_changes={@hides_changes}
      hides_topics={@hides_topics}
      shows_changes={edit @shows_changes}
    />
  }
  <div class="book">
    <div class="pages">
      if @shown.is_empty() {
        <p class="empty">"Nothing in your handbook matches “{@search}”."</p>
      }
      for section in @shown {
        flag = version.flags.first_where(it => it.change.id == section.id)
        <TopicPage section={section} flag={flag} shows_changes={@shows_changes}/>
      }
      for flag in @removals key flag.change.id { <RemovedTopic change={flag.change}/> }
      if version.text_stamp is some(stamp) {
        <Acknowledgement stamp={stamp} shown={@shown_key} hides_topics={@hides_topics}/>
      }
    </div>
    <aside>
      <input type="search" aria-label="Search" placeholder="Search" value={edit @search}/>
      <nav aria-label="Contents">
        for section in @shown {
          <a href="#topic-{section.id}">
            <span dir="auto">{section.title}</span>
            if version.flags.any(it => it.change.id == section.id) {
              <span class="dot" role="img" aria-label="Changed"></span>
            }
          </a>
        }
      </nav>
      <small class="muted wide-only">"Edition {version.edition}"</small>
    </aside>
  </div>
}

// An open page follows new editions. If they've changed nothing on it but the edition's number,
// what's being read is still the version that it was opened at.
fn key_to_record(opened: OwnVersion, now: OwnVersion) -> VersionKey {
  is_same = OwnVersion { ..opened, edition: now.edition, version_key: now.version_key } == now
  if is_same { opened.version_key } else { now.version_key }
}

view Acknowledgement(stamp: TextStamp, shown: VersionKey, hides_topics: Bool) {
  live decision = calls.deciding_on(stamp)

  <footer class="acknowledgement">
    if hides_topics {
      <a href="/">"Clear the search to acknowledge your handbook"</a>
    } else {
      <button
        class="primary"
        on.click={
          await Server.reading.acknowledge(@decision.seen, shown)
          toasts.show("Your acknowledgement is on record.", kind: :success)
        }
      >
        "I have read my handbook"
      </button>
      <small class="muted">"This keeps a record of the time, and of all the text above."</small>
    }
  </footer>
}

// Marking as read records the whole handbook, so it waits until a search hides no topic.
view Notice(
  unread: [Flag],
  stamp: FlagStamp,
  shown: VersionKey,
  has_acknowledged: Bool,
  hides_changes: Bool,
  hides_topics: Bool,
  edit shows_changes: Bool,
) {
  live decision = calls.deciding_on(stamp)
  live titles = unread.map(it => Text(it.change.title))

  <div class="notice">
    <div>
      <h2>"{unread.size.with_noun("topic has", "topics have")} changed for you"</h2>
      <p><TitleList titles={@titles}/></p>
      if has_acknowledged {
        <p class="muted">"Marking as read acknowledges your handbook, and keeps a record of it."</p>
      }
      if hides_changes {
        <a href="/">"Clear the search to see every change"</a>
      } else if has_acknowledged and hides_topics {
        <a href="/">"Clear the search to mark this as read"</a>
      }
    </div>
    <label>
      <input type="checkbox" role="switch" checked={edit @shows_changes}/> "Show changes"
    </label>
    if has_acknowledged and not hides_topics {
      <button class="primary" on.click={await Server.reading.mark_read(@decision.seen, shown)}>
        "Mark as read"
      </button>
    }
  </div>
}

view TopicPage(section: Section, flag: Flag?, shows_changes: Bool) {
  <article id="topic-{section.id}">
    <header>
      <h2 dir="auto">{section.title}</h2>
      if flag is some(Flag { change, cause }) {
        <span class="badge primary">
          if change.before is none { "New" } else { {cause.label} }
        </span>
      }
    </header>
    if shows_changes and flag?.change.before is some(earlier) {
      <TextDiff before={paragraphs(earlier)} after={paragraphs(section.text)}/>
    } else {
      <Prose text={section.text}/>
    }
  </article>
}

view RemovedTopic(change: Change) {
  <article class="removed">
    <header>
      <h2 dir="auto">{change.title}</h2> <span class="badge danger">
        "No longer in the handbook"
      </span>
    </header>
    <TextDiff before={paragraphs(change.before else "")} after={[]}/>
  </article>
}

// An edition from an earlier release may have invisible characters.
fn matches(section: Section, sought: Str) -> Bool {
  whole = prose.without_invisibles("{section.title} {section.text}")
  unicode.words(sought).all(word => text_search.contains(whole, word))
}

expect matches(Section { id: "", title: "Le\u{2060}ave", text: "25 da\u{200b}ys" }, "leave days")

pub view NothingToRead(title: Str, obstacle: Obstacle) {
  live me = Server.account.me()
  live may = @me?.may else []

  <h1>{title}</h1>
  <div class="empty">
    <Icon name={icons.book_dashed}/>
    <p>{obstacle.message}</p>
    if obstacle is :no_details and @may.has(:manage) {
      <a class="button primary" href="/people">"Record your details"</a>
    } else if @may.has(:write) {
      <a class="button primary" href="/draft">"Go to the draft"</a>
    } else {
      <p>"If you need an answer before then, ask the handbook's owner."</p>
    }
  </div>
}
