// What will change in an employee's handbook at their next work anniversary.
import locale
import ../../share/changes { Change }
import ../../share/wording
import ../../src/anniversaries { Milestone, Preview }
import ./handbook_screen { NothingToRead }
import ./layout { Shell }
import ./passage_parts { Prose, TitleList }
import ./text_diff { TextDiff, paragraphs }

view AnniversaryScreen() at "/anniversary" in Shell {
  live mine = await Server.anniversaries.mine()

  <title>"Your next anniversary"</title>
  match @mine {
    :ready(preview) => <NextAnniversary preview={preview}/>
    :waiting(obstacle) => <NothingToRead title="Your next anniversary" obstacle={obstacle}/>
  }
}

view NextAnniversary(preview: Preview) {
  live next = preview.next
  live wait: Text = if preview.days_left == 1 { "tomorrow" } else { "in {preview.days_left} days" }
  var marks_words = false

  <header>
    <hgroup>
      <h1>"Your next anniversary"</h1>
      <p>"This goes by the current edition, so a revision before then could change it."</p>
    </hgroup>
  </header>
  <div class="card milestone">
    <b aria-hidden="true">"{@next.years}"</b>
    <div>
      <h2>"{wording.years(@next.years)} on {locale.date(@next.day, style: :long)}"</h2>
      <p class="muted">
        "That's {@wait}. Your start date is {locale.date(preview.started_on, style: :long)}."
      </p>
    </div>
  </div>
  <section>
    <header>
      <h2>"What changes that day"</h2>
      if not preview.changes.is_empty() {
        <label>
          <input type="checkbox" role="switch" checked={edit @marks_words}/> "Mark the differences"
        </label>
      }
    </header>
    if preview.changes.is_empty() { <p class="empty">"Your handbook stays just as it is."</p> }
    for change in preview.changes {
      <UpcomingChange
        change={change}
        from={locale.date(@next.day, style: :long)}
        marks_words={@marks_words}
      />
    }
  </section>
  if not preview.later.is_empty() { <FurtherAhead later={preview.later}/> }
}

view UpcomingChange(change: Change, from: Str, marks_words: Bool) {
  <article class="card stack upcoming">
    <h3 dir="auto">{change.title}</h3>
    if marks_words {
      <TextDiff
        before={paragraphs(change.before else "")}
        after={paragraphs(change.after else "")}
      />
    } else {
      <div class="then-and-now">
        <div><h4>"Now"</h4> <Prose text={change.before else ""}/></div>
        <div><h4>"From {from}"</h4> <Prose text={change.after else ""}/></div>
      </div>
    }
  </article>
}

view FurtherAhead(later: [Milestone]) {
  <section>
    <h2>"Further ahead"</h2>
    <ul class="list later">
      for Milestone { anniversary, titles } in later key anniversary.years {
        <li>
          <div>
            <TitleList titles={titles}/>
            <small>
              "At {wording.years(anniversary.years)}, on {locale.date(anniversary.day, style: :long)}"
            </small>
          </div>
        </li>
      }
    </ul>
  </section>
}
