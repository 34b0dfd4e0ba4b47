// Where the owner looks over one topic's changes, and publishes just those.
import calls
import icons { Icon }
import router
import widgets/toasts
import ../../share/prose
import ../../src/one_topic
import ./draft_changes { TopicChanges }
import ./impact { ImpactLines }
import ./layout { Shell }
import ./publish_screen { MailWarning, NoteField }

view OneTopicScreen(id: Text) at "/publish/{id}" in Shell {
  live review = await Server.one_topic.review(id)
  live decision = calls.deciding_on(@review.stamp)
  live latest = @review.stamp.edition

  <title>"Publish just {prose.isolated(@review.drafted.title)}"</title>
  <header>
    <hgroup>
      <a class="back" href="/publish"><Icon name={icons.arrow_left}/>"All changes"</a>
      <h1>"Publish just " <bdi>{@review.drafted.title}</bdi></h1>
      <p>
        "Every other topic stays as it is in edition {@latest}, and the draft keeps all its work."
      </p>
    </hgroup>
  </header>
  <MailWarning can_mail={@review.can_mail}/>
  if @review.drafted != @review.published {
    <article class="card draft-change">
      <h2>"Changes since edition {@latest}"</h2>
      <TopicChanges
        published={@review.published}
        drafted={@review.drafted}
        lists={@review.published_lists.followed_by(@review.drafted_lists)}
      />
    </article>
  }
  <div class="card stack readiness">
    if @review.drafted == @review.published {
      <h2><Icon name={icons.book_check}/>"This topic is up to date"</h2>
      <p>"Edition {@latest} has it just as the draft does."</p>
    } else if @review.refusal is some(reason) {
      <h2 class="danger"><Icon name={icons.circle_alert}/>"This topic can't go out by itself"</h2>
      <p>{reason}</p>
    } else {
      <h2 class="success"><Icon name={icons.circle_check}/>"Edition {@latest + 1} is ready"</h2>
    }
    if @review.published_lists != @review.drafted_lists {
      <p class="muted">
        "This goes by the locations and contract types of edition {@latest}. Changes to those wait for a full edition."
      </p>
    }
    if @review.refusal is none {
      <ImpactLines impact={@review.impact} is_full_edition={false}/>
      <form
        on.submit={
          published = await Server.one_topic.publish(id, @decision.seen, form)
          toasts.show("Edition {published} has been published.", kind: :success)
          router.replace("/publish")
        }
      >
        <NoteField/>
        <div class="row"><button class="primary">"Confirm and publish"</button></div>
      </form>
    }
  </div>
}
