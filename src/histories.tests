// Plays drawn histories on the real server, and after each step compares what two employees and the
// owner are told, and who is mailed, with a model. The model keeps a copy of each person's words,
// where the server works them out again, and it uses none of the server's code for passages,
// service or comparing.
import calls { Edit }
import time
import time { Date }
import server/scenarios { TestClient, checkpoint, move_clock, wait }
import ../share/handbook { Conditions, Title, all_but, only }
import ./categories
import ./causes { Cause }
import ./flags { Flag }
import ./helpers {
  change_employment, choose_password, delete_topic, employment_at, invitee, mailed_by, mailed_code,
  mark_all_read, publish_draft, publish_just, remind, reset_password, rewriting, set_up_company,
  signed_in, write, write_again,
}
import ./main { play }
import ./one_topic
import ./people { Person }
import ./readership { Standing }
import ./reading
import ./records
import ./stamps { FlagStamp }
import ./topics
import ../share/employment { Employment }

with scenarios

// ## What can happen
// There are few of each thing, so that steps often meet and undo each other.

type Who = ann | bo
type Subject = leave | hours
type Words = red | green | blue
type Band = first_year | under_three | from_three

// Oslo is added to the company when someone first moves there.
table Location | label: Str {
  berlin       | "Berlin"
  leeds        | "Leeds"
  oslo         | "Oslo"
}

table Start | day: Str {
  last_year | "2026-03-02"
  leap_day  | "2024-02-29"
  next_year | "2028-01-10"
}

data Job { location: Location, is_full_time: Bool, start: Start }

// Leave has passages for Berlin and for elsewhere, and hours for full-time and for the rest.
// `is_named` picks the first of the two.
data Cell { is_named: Bool, band: Band }

type DraftEdit =
  | reword(Subject, Cell, Words)
  | reword_for(Who, Subject, Words)
  | rename(Subject)
  | write_again(Subject)
  | delete_or_restore(Subject)
  | move_last(Subject)

type Step =
  | save(DraftEdit)
  | publish(DraftEdit)
  | publish_rewording(Who, Subject, Words)
  | publish_topic(Subject)
  | publish_topic_rewording(Who, Subject, Words)
  | move(Who, Location)
  | switch_contract(Who)
  | correct_start(Who, Start)
  | clear_or_restore(Who)
  | reach_eve
  | reach_anniversary
  | mark_read(Who)
  | choose_new_password(Who)
  | remind

// ## The model

// `id` is the server's, and none while the topic is deleted. `lineage` is the same for as long as
// readers should take it for one topic.
data ModelTopic {
  subject: Subject,
  id: Text?,
  title: Title,
  words: Map<Cell, Words>,
  lineage: Int = 0,
}

data ModelEdition { topics: List<ModelTopic>, has_oslo: Bool }
data Page { lineage: Int, title: Text, text: Text }
data ModelRecord { day: Date, edition: Int, details: (Text, Text, Int), pages: List<Text> }
data Difference { lineage: Int, title: Text, before: Text?, after: Text? }

// `latest` is the last version that they had, and `latest_job` and `latest_day` their job and the
// day then. `reasons` has what last changed their words on each topic, by its lineage. `records`
// has the newest first.
data Reader {
  id: Text,
  job: Job,
  has_accepted: Bool = false,
  has_details: Bool = true,
  has_acknowledged: Bool = false,
  records: List<ModelRecord> = [],
  reminded_on: Date? = none,
  last_read: List<Page>? = none,
  latest: List<Page> = [],
  latest_job: Job? = none,
  latest_day: Date? = none,
  reasons: Map<Int, Cause> = Map(),
}

data SentStamp { who: Who, stamp: FlagStamp?, flags: List<Flag> }

data Model {
  today: Date,
  readers: List<Reader> = [],
  draft: List<ModelTopic> = [],
  has_oslo: Bool = false,
  editions: List<ModelEdition> = [],
  names_made: Int = 0,
  stamps_sent: List<SentStamp> = [],
}

fn start_date(job: Job) -> Date { Date.parse(job.start.day) else never }

fn years_served(job: Job, day: Date) -> Int {
  start = start_date(job)
  var years = 0
  while (start.year + years + 1, start.month, start.day) <= (day.year, day.month, day.day) {
    years += 1
  }

  years
}

fn cell_for(job: Job, subject: Subject, day: Date) -> Cell {
  band: Band = match years_served(job, day) {
    0 => :first_year
    1 | 2 => :under_three
    else => :from_three
  }

  Cell {
    is_named: if subject is :leave { job.location is :berlin } else { job.is_full_time },
    band,
  }
}

fn Model.pages_of(self, reader: Reader) -> List<Page>? {
  edition = try @editions.last()
  if not reader.has_details or (reader.job.location is :oslo and not edition.has_oslo) {
    return none
  }

  edition.pages_for(reader.job, @today)
}

fn ModelEdition.pages_for(self, job: Job, day: Date) -> List<Page> {
  @topics.map(topic => {
    words = topic.words[cell_for(job, topic.subject, day)]
    Page { lineage: topic.lineage, title: topic.title, text: words.name }
  })
}

fn differences(before: [Page], after: [Page]) -> List<Difference> {
  var found = List<Difference>()
  for page in after {
    earlier = before.first_where(it => it.lineage == page.lineage)?.text
    if earlier != page.text {
      found.push(Difference {
        lineage: page.lineage,
        title: page.title,
        before: earlier,
        after: page.text,
      })
    }
  }

  for page in before {
    if not after.any(it => it.lineage == page.lineage) {
      found.push(Difference {
        lineage: page.lineage,
        title: page.title,
        before: page.text,
        after: none,
      })
    }
  }

  found
}

// `cause` is the kind of thing that has just happened.
fn Model.notice_changes(edit self, cause: Cause) {
  for i in 0..@readers.size {
    if not @readers[i].has_accepted { continue }
    pages = @pages_of(@readers[i]) else continue
    edit reader = @readers[i]

    // Someone who moved to where no edition reached only feels the move once one does.
    has_moved = reader.latest_job?.location != reader.job.location
      or reader.latest_job?.is_full_time != reader.job.is_full_time

    // If they're back where they left, the editions that they missed come before all else.
    if not has_moved {
      edition = @editions.last() else never
      caught_up = edition.pages_for(reader.latest_job else never, reader.latest_day else never)
      for difference in differences(reader.latest, caught_up) {
        reader.reasons[difference.lineage] = :revision
      }

      reader.latest = caught_up
    }

    for difference in differences(reader.latest, pages) {
      reader.reasons[difference.lineage] = if has_moved { :details } else { cause }
    }

    // Their first version counts as read.
    if reader.last_read is none { reader.last_read = copy pages }
    reader.latest = pages
    reader.latest_job = reader.job
    reader.latest_day = @today
  }
}

fn Reader.has_something_to_acknowledge(self, pages: [Page]) -> Bool {
  not @has_acknowledged or not differences(@last_read else never, pages).is_empty()
}

// Only an edition adds a topic or removes one.
fn Reader.reason_for(self, difference: Difference) -> Cause {
  if difference.before is none or difference.after is none {
    :revision
  } else {
    @reasons[difference.lineage]
  }
}

fn Model.needs_attention(self, who: Who) -> Bool {
  reader = @readers[Int(who)]
  reader.has_accepted
    and @pages_of(reader) is some(pages)
    and reader.has_something_to_acknowledge(pages)
}

fn Model.due_a_reminder(self) -> List<Who> {
  Who.all.filter(who => @needs_attention(who) and @readers[Int(who)].reminded_on != @today)
}

// Who should be mailed by the step that led here from `earlier`.
fn Model.to_be_mailed(self, earlier: Model, step: Step) -> List<Who> {
  if step is :remind { return earlier.due_a_reminder() }
  if @editions.size == earlier.editions.size { return [] }
  Who.all.filter(who => {
    before = earlier.pages_of(earlier.readers[Int(who)])
    after = @pages_of(@readers[Int(who)]) else return false
    @needs_attention(who)
      and (before is not some(pages) or not differences(pages, after).is_empty())
  })
}

// ## Taking a step, on the server and in the model

fn Model.take_step(edit self, owner: TestClient, step: Step) {
  editions_before = @editions.size
  match step {
    :save(draft_edit) => @edit_draft(owner, draft_edit)
    :publish(draft_edit) => {
      @edit_draft(owner, draft_edit)
      @publish(owner)
    }
    :publish_rewording(who, subject, words) => {
      @edit_draft(owner, :reword_for(who, subject, words))
      @publish(owner)
    }
    :publish_topic(subject) => @publish_topic(owner, subject)
    :publish_topic_rewording(who, subject, words) => {
      @edit_draft(owner, :reword_for(who, subject, words))
      @publish_topic(owner, subject)
    }
    :move(who, location) => {
      if location is :oslo and not @has_oslo {
        owner.send(Server.categories.add(:location, "Oslo"))
        @has_oslo = true
      }

      @readers[Int(who)].job.location = location
      @save_details(owner, who)
    }
    :switch_contract(who) => {
      @readers[Int(who)].job.is_full_time = not @readers[Int(who)].job.is_full_time
      @save_details(owner, who)
    }
    :correct_start(who, start) => {
      @readers[Int(who)].job.start = start
      @save_details(owner, who)
    }
    :clear_or_restore(who) => {
      edit reader = @readers[Int(who)]
      reader.has_details = not reader.has_details
      reader.last_read = none
      reader.has_acknowledged = false
      @save_details(owner, who)
    }
    :remind => {
      due = @due_a_reminder()
      expect remind(owner) == due.size
      for who in due { @readers[Int(who)].reminded_on = @today }
    }
    :reach_eve => @go_to(@next_anniversary().plus_days(-1) else never)
    :reach_anniversary => @go_to(@next_anniversary())
    :mark_read(who) | :choose_new_password(who) if not @readers[Int(who)].has_accepted => {}
    :choose_new_password(who) => {
      wait(11m)  // A link is mailed at most every ten minutes.
      reset_password(who.name)
    }
    :mark_read(who) => if @pages_of(@readers[Int(who)]) is some(pages) {
      mark_all_read(signed_in(who.name))
      edit reader = @readers[Int(who)]
      if reader.has_something_to_acknowledge(pages) {
        job = reader.job
        reader.records.insert(0, ModelRecord {
          day: @today,
          edition: @editions.size,
          details: (job.location.label, contract_of(job), years_served(job, @today)),
          pages: pages.map(it => "{it.title}: {it.text}"),
        })

        reader.last_read = pages
        reader.has_acknowledged = true
      }
    }
  }

  @notice_changes(if @editions.size > editions_before { :revision } else { :service })
}

// They get a new link, since their first may have expired.
fn Model.accept(edit self, owner: TestClient, who: Who) {
  since = checkpoint()
  owner.send(Server.people.invite_again(@readers[Int(who)].id))
  choose_password(mailed_code(who.name, since))
  @readers[Int(who)].has_accepted = true
  @notice_changes(:details)
}

fn contract_of(job: Job) -> Text {
  if job.is_full_time { "Full-time" } else { "Part-time" }
}

fn employment_of(job: Job) -> Employment {
  employment_at(job.location.label, contract_of(job), job.start.day)
}

fn Model.save_details(self, owner: TestClient, who: Who) {
  reader = @readers[Int(who)]
  change_employment(
    owner,
    reader.id,
    if reader.has_details { employment_of(reader.job) } else { none },
  )
}

// The first that either of them has.
fn Model.next_anniversary(self) -> Date {
  var day = @today
  while @readers.all(it => years_served(it.job, day) == years_served(it.job, @today)) {
    day = day.plus_days(1) else never
  }

  day
}

fn Model.go_to(edit self, day: Date) {
  move_clock(24h * time.days_between(@today, day))
  @today = day
}

fn Model.edit_draft(edit self, owner: TestClient, draft_edit: DraftEdit) {
  subject = match draft_edit {
    :reword(it, _, _)
      | :reword_for(_, it, _)
      | :rename(it)
      | :write_again(it)
      | :delete_or_restore(it)
      | :move_last(it) => it
  }

  place = @draft.find_where(it => it.subject == subject) else never
  id = copy @draft[place].id else return @write_last(owner, place)
  saved = owner.send(Server.topics.one(id)).topic
  match draft_edit {
    :reword(_, cell, words) => {
      _ = owner.send(rewriting(id, saved.passages[all_cells().find(cell) else never], words.name))
      @draft[place].words[cell] = words
    }
    :reword_for(who, _, words) => {
      cell = cell_for(@readers[Int(who)].job, subject, @today)
      @edit_draft(owner, :reword(subject, cell, words))
    }
    :rename(_) => {
      @names_made += 1
      @draft[place].title = "{subject.name} {@names_made}"
      _ = owner.send(Server.topics.rename(id, Edit.of(saved.title, @draft[place].title)))
    }
    :write_again(_) => {
      delete_topic(owner, saved.title)
      @write_last(owner, place)
    }
    :delete_or_restore(_) => {
      delete_topic(owner, saved.title)
      @draft[place].id = none
    }
    :move_last(_) => {
      owner.send(Server.topics.move(id, none))
      @draft.push(@draft.remove(place))
    }
  }
}

fn all_cells() -> List<Cell> {
  [true, false].flat_map(is_named => Band.all.map(band => Cell { is_named, band }))
}

// Writes one of the model's topics as a new one, which puts it last.
fn Model.write_last(edit self, owner: TestClient, place: Int) {
  var topic = @draft.remove(place)
  (id, lists) = (owner.send(Server.topics.add(topic.title)), owner.send(Server.categories.list()))
  for cell in all_cells() {
    var conditions = match cell.band {
      :first_year => Conditions { under_years: 1 }
      :under_three => Conditions { min_years: 1, under_years: 3 }
      :from_three => Conditions { min_years: 3 }
    }

    named = if topic.subject is :leave { lists.locations[0].id } else { lists.contracts[0].id }
    scope = if cell.is_named { only([named]) } else { all_but([named]) }
    if topic.subject is :leave {
      conditions.locations = scope
    } else {
      conditions.contracts = scope
    }

    write(owner, id, topic.words[cell].name, conditions: conditions)
  }

  topic.id = id
  @draft.push(topic)
}

// A topic that has both a new id and a new title since it was last published is another topic.
fn Model.publish(edit self, owner: TestClient) {
  published = @editions.flat_map(it => copy it.topics)
  var topics = @draft.filter(it => it.id is not none)
  for edit topic in topics {
    last = published.last_where(it => it.subject == topic.subject)
    if last is some(earlier) and (earlier.id == topic.id or earlier.title == topic.title) {
      topic.lineage = earlier.lineage
    } else {
      topic.lineage = 2 * @editions.size + Int(topic.subject)
    }
  }

  edition = ModelEdition { topics, has_oslo: @has_oslo }
  if edition.topics.is_empty() or edition == @editions.last() {
    expect publish_draft(owner) fails e and e.kind is :invalid
  } else {
    (earlier, told) = (copy self, owner.send(Server.readership.impact()))
    publish_draft(owner)
    @editions.push(edition)
    expect told.changed == @changed_since(earlier).size
  }
}

// Those who had a version in `earlier`, and now have other text.
fn Model.changed_since(self, earlier: Model) -> List<Who> {
  Who.all.filter(who => {
    reader = @readers[Int(who)]
    before = earlier.pages_of(reader) else return false
    reader.has_accepted and not differences(before, @pages_of(reader) else never).is_empty()
  })
}

// The next edition is the latest with this topic's title and words from the draft.
fn Model.publish_topic(edit self, owner: TestClient, subject: Subject) {
  drafted = copy @draft.first_where(it => it.subject == subject) else never
  id = drafted.id else return
  var edition = copy @editions.last() else never
  place = edition.topics.find_where(it => it.id == id) else {
    expect publish_just(owner, drafted.title) fails e and e.kind is :not_found
    return
  }

  edition.topics[place].title = drafted.title
  edition.topics[place].words = drafted.words
  if edition == @editions.last() {
    expect publish_just(owner, drafted.title) fails e and e.kind is :invalid
    return
  }

  (earlier, draft) = (copy self, owner.send(Server.topics.draft()))
  told = owner.send(Server.one_topic.review(id)).impact
  publish_just(owner, drafted.title)
  @editions.push(edition)
  expect owner.send(Server.topics.draft()) == draft

  changed = @changed_since(earlier)
  expect told.changed == changed.size
  expect told.names_by_topic.get(drafted.title)?.sorted()
    == if changed.is_empty() { none } else { some(changed.map(it => Text(it.name))) }
}

// ## Comparing

fn Model.compare(edit self, owner: TestClient) {
  listed = owner.send(Server.people.list())
  for who in Who.all {
    reader = @readers[Int(who)]
    Person { standing, acknowledged_on, .. } =
      listed.first_where(it => it.id == reader.id) else never
    records = records_seen_by(owner, reader.id)
    expect records == reader.records and acknowledged_on == records.first()?.day
    if not reader.has_accepted {
      expect (standing is :not_acknowledged) == (@pages_of(reader) is not none)
      continue
    }

    client = signed_in(who.name)
    mine = client.send(Server.reading.mine())
    pages = @pages_of(reader) else {
      expect mine == :waiting(if reader.has_details { :not_covered } else { :no_details })
      expect standing == if reader.has_details { Standing.not_covered } else { :no_details }
      continue
    }

    :ready(version) = mine else panic("they should have a handbook")
    expect version.edition == @editions.size
    expect version.sections.map(it => "{it.title}: {it.text}")
      == pages.map(it => "{it.title}: {it.text}")

    unread = differences(reader.last_read else never, pages)
    expect version.flags.map(it => (Text(it.change.title), it.change.before, it.change.after))
      == unread.map(it => (it.title, it.before, it.after))
    expect version.flags.map(it => it.cause) == unread.map(it => reader.reason_for(it))
    expect client.send(Server.reading.flag_count()) == unread.size
    expect standing
      == if reader.has_acknowledged { Standing.unread(unread.size) } else { :not_acknowledged }
    expect (version.text_stamp is none) == reader.has_acknowledged

    // Whatever the model says, nobody is up to date unless their latest record has today's words.
    if standing is :unread(0) {
      expect records[0].pages.map(it => Text(it.cut(':').1 else never)).sorted()
        == version.sections.map(it => " {it.text}").sorted()
    }

    @compare_stamp(SentStamp { who, stamp: version.stamp, flags: version.flags })
  }
}

fn records_seen_by(owner: TestClient, id: Str) -> List<ModelRecord> {
  owner.send(Server.records.list(id)).records.map(listed => {
    sections = owner.send(Server.records.one(id, listed.number)).sections
    ModelRecord {
      day: time.date(listed.at),
      edition: listed.edition,
      details: (listed.profile.location, listed.profile.contract, listed.profile.years),
      pages: sections.map(it => "{it.title}: {it.text}"),
    }
  })
}

// A stamp never comes to stand for other flags, and the same flags keep theirs until they're read.
fn Model.compare_stamp(edit self, sent: SentStamp) {
  for earlier in @stamps_sent {
    if earlier.stamp == sent.stamp { expect earlier.flags == sent.flags }
  }

  if @stamps_sent.last_where(it => it.who == sent.who) is some(last) and last.flags == sent.flags {
    expect last.stamp == sent.stamp
  }

  @stamps_sent.push(sent)
}

// Everyone starts with the same words on leave, so that a move needn't change them.
fn first_edition(owner: TestClient) -> Model {
  _ = set_up_company(owner)
  var model = Model { today: Date.parse("2027-03-01") else never }
  jobs = [
    Job { location: :berlin, is_full_time: true, start: :last_year },
    Job { location: :leeds, is_full_time: false, start: :leap_day },
  ]
  for who in Who.all {
    job = jobs[Int(who)]
    model.readers.push(Reader { id: invitee(who.name, employment: employment_of(job)).id, job })
  }

  for subject in Subject.all {
    words = Map.of(
      all_cells(),
      cell => (
        cell,
        if subject is :hours and (cell.band is :under_three) == cell.is_named {
          Words.green
        } else {
          :red
        },
      ),
    )
    model.draft.push(ModelTopic { subject, id: none, title: subject.name, words })
    model.write_last(owner, Int(subject))
  }

  model.publish(owner)
  model
}

// Ann accepts her invitation at once, and Bo only after the prelude.
fn play_history(prelude: [Step], steps: [Step]) {
  play(() => {
    var model = first_edition(signed_in("owner"))
    for (who, later_steps) in [(Who.ann, prelude), (Who.bo, steps)] {
      model.accept(signed_in("owner"), who)
      model.compare(signed_in("owner"))
      for step in later_steps {
        earlier = copy model
        mailed = mailed_by(() => model.take_step(signed_in("owner"), step))
        expect mailed == model.to_be_mailed(earlier, step).map(it => Text(it.name))
        model.compare(signed_in("owner"))
      }
    }
  })
}

type History = List<Step> where it.size <= 30
type Prelude = List<Step> where it.size <= 8

test "flags, records and mail follow each person's own words through any history" (
  prelude: Prelude,
  steps: History,
) {
  set_time_limit(10m)
  play_history(prelude, steps)
}

// ## Times with no handbook
// Few of those histories have one that ends where it began, since any full edition ends it in Oslo.

type Event = edition(Subject, Cell, Words) | anniversary | new_start(Start) | new_contract
type Events = List<Event> where 2 <= it.size <= 4
data Absence { who: Who, meanwhile: Events, is_read: Bool }
type Absences = List<Absence> where 1 <= it.size <= 3

fn steps_of(absence: Absence) -> List<Step> {
  who = absence.who
  var steps: List<Step> = [:move(who, :oslo)]
  for event in absence.meanwhile {
    match event {
      :edition(subject, cell, words) => {
        steps.push(:save(:reword(subject, cell, words)))
        steps.push(:publish_topic(subject))
      }
      :anniversary => steps.push(:reach_anniversary)
      :new_start(start) => steps.push(:correct_start(who, start))
      :new_contract => steps.push(:switch_contract(who))
    }
  }

  steps.push(:move(who, if who is :ann { :berlin } else { :leeds }))
  if absence.is_read { steps.push(:mark_read(who)) }
  steps
}

test "and so they do through any times with no handbook" (absences: Absences) {
  set_time_limit(10m)
  play_history([], absences.flat_map(it => steps_of(it)))
}
