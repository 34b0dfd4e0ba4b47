// Where the owner looks over the draft and publishes it. Writers can look too.
import calls
import icons { Icon }
import locale
import widgets/toasts
import ../../src/account
import ../../src/publishing { PastEdition, Review }
import ./draft_changes { DraftChanges }
import ./impact { ImpactSummary }
import ./layout { Field, Shell }

view PublishScreen() at "/publish" in Shell {
  live review = await Server.publishing.review()
  live editions = await Server.publishing.history()
  live me = await Server.account.me()

  <title>"Publish"</title>
  <header>
    <hgroup>
      <h1>"Publish"</h1>
      <p>"An edition goes out only when everyone gets exactly one passage on every topic."</p>
    </hgroup>
  </header>
  <MailWarning can_mail={@review.can_mail}/>
  <Readiness review={@review} number={@editions.size + 1} may_publish={@me.may.has(:manage)}/>
  if @review.published is some(published) and published != @review.draft {
    <section>
      <h2>"Changes since edition {@editions.size}"</h2>
      <DraftChanges published={published} draft={@review.draft} may_publish={@me.may.has(:manage)}/>
    </section>
  }
  <section>
    <h2>"Editions"</h2>
    if @editions.is_empty() { <p class="empty">"Nothing has been published yet."</p> }
    <ul class="list editions">
      for i, edition in @editions { <EditionRow edition={edition} is_current={i == 0}/> }
    </ul>
  </section>
}

view Readiness(review: Review, number: Int, may_publish: Bool) {
  live decision = calls.deciding_on(review.draft_revision)

  <div class="card stack readiness">
    if review.published == review.draft {
      <h2><Icon name={icons.book_check}/>"Edition {number - 1} is up to date"</h2>
      <p>"Nothing in the draft has changed since it was published."</p>
    } else if review.refusal is some(reason) {
      <h2 class="danger"><Icon name={icons.circle_alert}/>"Edition {number} isn't ready"</h2>
      <p>{reason}</p>
      <div class="row"><a class="button" href="/draft">"Go to the draft"</a></div>
    } else {
      <h2 class="success"><Icon name={icons.circle_check}/>"Edition {number} is ready"</h2>
      <p>"No location, contract type or length of service has a gap or a contradiction."</p>
      if may_publish {
        <ImpactSummary/>
        <form
          on.submit={
            published = await Server.publishing.publish(@decision.seen, form)
            toasts.show("Edition {published} has been published.", kind: :success)
          }
        >
          <NoteField/>
          <div class="row"><button class="primary">"Publish edition {number}"</button></div>
        </form>
      } else {
        <p class="muted">"Ask the handbook's owner to publish it."</p>
      }
    }
  </div>
}

pub view MailWarning(can_mail: Bool) {
  if not can_mail {
    <p class="alert warning">"Mail isn't set up, so nobody will be told of a new edition."</p>
  }
}

pub view NoteField() {
  <Field label="A note for the record, which employees don't see" name="note" autocomplete="off"/>
}

view EditionRow(edition: PastEdition, is_current: Bool) {
  <li>
    <div>
      <a href="/preview?edition={edition.number}">"Edition {edition.number}"</a>
      if not edition.note.is_blank() { ": {edition.note}" }
      <small>"{locale.moment_date(edition.published_at)}, by {edition.publisher}"</small>
    </div>
    if is_current { <span class="badge primary">"Current"</span> }
  </li>
}
