// The helpers that scenes share. One that a single file needs stays in that file.
//
// `Server.FILE.NAME(…)` makes the call that the page would. A client's `send` sends it and returns
// the result, or fails as it would on the page. `post_call` returns the whole reply.
import calls { Edit, Seen }
import test_tabs { BrowserTab, css }
import time { Date }
import server/scenarios {
  Checkpoint, TestClient, anonymous, as_user, becomes_true, checkpoint, last_as_reply, set_peer,
  wait,
}
import ../share/company { Category, CategoryName, Company, Kind }
import ../share/employment { Employment }
import ../share/handbook { Conditions, Passage, Title, Topic, all_but, only }
import ./account
import ./anniversaries
import ./categories
import ./employees { Details }
import ./one_topic
import ./passages { Content }
import ./people
import ./publishing
import ./reading { OwnVersion, Profile }
import ./records
import ./reminders
import ./reset
import ./roles { Role }
import ./sample
import ./stamps { FlagStamp }
import ./topics

// ## Companies to start from

// Her second anniversary is on March 5, four days into a scene.
pub const anns_start = "2025-03-05"

pub data Cast { owner: TestClient, ann: TestClient, ann_id: Text, bo: TestClient, bo_id: Text }

// Edition 1 has Leave and Expenses. Leave's passages give London 25 days under 2 years and 28 from
// then on, and Berlin 30. Ann works in London. She and Bo accepted their invitations after that
// edition, and neither has acknowledged it.
pub fn two_readers(bos_location: Str = "Berlin", bos_start: Str = "2020-01-01") -> Cast {
  owner = signed_in("owner")
  owner.send(Server.categories.add(:contract, "Full-time"))
  for name in ["London", "Berlin"] { owner.send(Server.categories.add(:location, name)) }
  [london, berlin] =
    owner.send(Server.categories.list()).locations.map(it => only([it.id])) else never
  leave = owner.send(Server.topics.add("Leave"))
  write(owner, leave, "You have 25 days.", conditions: Conditions {
    locations: london,
    under_years: 2,
  })

  write(owner, leave, "You have 28 days.", conditions: Conditions {
    locations: london,
    min_years: 2,
  })

  write(owner, leave, "You have 30 days.", conditions: Conditions { locations: berlin })
  add_topic(owner, "Expenses", "Keep your receipts.")
  publish_draft(owner)
  (ann, ann_id) = hired("ann", "London", "Full-time", anns_start)
  (bo, bo_id) = hired("bo", bos_location, "Full-time", bos_start)
  Cast { owner, ann, ann_id, bo, bo_id }
}

// Has both of them acknowledge.
pub fn Cast.up_to_date(take self) -> Cast {
  acknowledge_now(@ann)
  acknowledge_now(@bo)
  self
}

// Changes Ann's passage on Leave, in the draft.
pub fn draft_days(writer: TestClient, days: Int) {
  revise(writer, "Leave", 0, "You have {days} days.")
}

pub fn publish_days(owner: TestClient, days: Int) {
  draft_days(owner, days)
  publish_draft(owner)
}

// Adds an invitee and a disabled account, both in London and in their first year.
pub fn add_absentees(owner: TestClient) {
  _ = invitee("nia", employment: employment_at("London", "Full-time", "2027-01-01"))
  owner.send(Server.people.set_disabled(hired("di", "London", "Full-time", "2027-01-01").1, true))
}

// Returns the owner, who has loaded the sample.
pub fn owner_of_sample() -> TestClient {
  owner = signed_in("owner")
  owner.send(Server.sample.load())
  owner
}

// Closes the gap, with 18 days of leave, and ends the contradiction in favor of Berlin's passage.
pub fn mend_sample(writer: TestClient) {
  [_, berlin, austin] = writer.send(Server.topics.draft()).company.locations else never
  gap = Conditions { locations: only([austin.id]), min_years: 3, under_years: 5 }
  write(writer, topic_called(writer, "Annual leave").id, "You have 18 days.", conditions: gap)

  topic = topic_called(writer, "Expenses")
  Passage { id, conditions, text } = topic.passages[3]
  narrower = Conditions { ..conditions, locations: all_but([berlin.id]) }
  change = Edit.of(Content { conditions, text }, Content { conditions: narrower, text })
  _ = writer.send(Server.passages.update(topic.id, id, change))
}

// Returns the owner, who has mended the sample and published it.
pub fn owner_of_first_edition() -> TestClient {
  owner = owner_of_sample()
  mend_sample(owner)
  publish_draft(owner)
  owner
}

// Returns that owner, and an employee called A with their id. A has been in London and Full-time
// since 2025-04-10, and has acknowledged the sample.
pub fn sample_with_reader() -> (TestClient, TestClient, Text) {
  owner = owner_of_first_edition()
  (reader, id) = hired("A", "London", "Full-time", "2025-04-10")
  acknowledge_now(reader)
  (owner, reader, id)
}

// Adds Berlin and Leeds, and Full-time and Part-time.
pub fn set_up_company(owner: TestClient) -> Company {
  for name in ["Berlin", "Leeds"] { owner.send(Server.categories.add(:location, name)) }
  for name in ["Full-time", "Part-time"] { owner.send(Server.categories.add(:contract, name)) }
  owner.send(Server.categories.list())
}

// ## Accounts

// The settings in `play` add an owner, who is `signed_in("owner")`.
pub fn signed_in(name: Str) -> TestClient {
  signing_in = Server.account.sign_in("{name}@example.com", "a-password")
  as_user(name).with_login(anonymous().post_call(signing_in))
}

pub fn sign_in_by_form(tab: BrowserTab, name: Str, password: Str) {
  tab.type("Email", "{name}@example.com")
  tab.type("Password", password)
  tab.click("Sign in")
}

// Someone who has yet to accept, and the code in the link that they were mailed.
pub data Invitee { id: Text, code: Text }

pub fn invitee(name: Str, role: Role = :employee, employment: Employment? = none) -> Invitee {
  (owner, since) = (signed_in("owner"), checkpoint())
  owner.send(Server.people.invite(Details { name, employment }, "{name}@example.com", role))
  Invitee { code: mailed_code(name, since), id: id_of(owner, name) }
}

// An invitee accepts by doing this.
pub fn choose_password(code: Str) {
  anonymous().send(Server.reset.set_password(code, "a-password"))
}

// Returns someone who has accepted the owner's invitation, and their account's id.
pub fn invited(
  name: Str,
  role: Role = :employee,
  employment: Employment? = none,
) -> (TestClient, Text) {
  Invitee { id, code } = invitee(name, role: role, employment: employment)
  choose_password(code)
  (signed_in(name), id)
}

// Asks for a link, as someone who has forgotten their password would, and follows it.
pub fn reset_password(name: Str) {
  since = checkpoint()
  anonymous().send(Server.reset.send_link("{name}@example.com"))
  choose_password(mailed_code(name, since))
}

pub fn id_of(owner: TestClient, name: Str) -> Text {
  everyone = owner.send(Server.people.list())
  copy (everyone.first_where(it => it.email == "{name}@example.com") else panic("not listed")).id
}

// ## People's details

// Invites an employee, and returns them with their id.
pub fn hired(name: Str, location: Str, contract: Str, since: Str) -> (TestClient, Text) {
  invited(name, employment: employment_at(location, contract, since))
}

// Takes the names of a location and a contract type, and a date such as "2020-06-15".
pub fn employment_at(location: Str, contract: Str, since: Str) -> Employment {
  lists = signed_in("owner").send(Server.categories.list())
  Employment {
    location: id_in(lists.locations, location),
    contract: id_in(lists.contracts, contract),
    started_on: Date.parse(since) else panic("that isn't a date"),
  }
}

fn id_in(categories: [Category], name: Str) -> Text {
  categories.first_where(it => it.name == name)?.id else panic("there's no such name")
}

pub fn saved_details(owner: TestClient, id: Str) -> Details {
  owner.send(Server.people.list()).first_where(it => it.id == id)?.details else panic("not listed")
}

pub fn change_employment(owner: TestClient, id: Str, employment: Employment?) {
  saved = saved_details(owner, id)
  _ = owner.send(Server.employees.update(id, Edit.of(saved, Details { ..saved, employment })))
}

pub fn rename_category(owner: TestClient, kind: Kind, place: Int, name: CategoryName) {
  category = copy owner.send(Server.categories.list()).categories(kind)[place]
  _ = owner.send(Server.categories.rename(kind, category.id, Edit.of(category.name, name)))
}

// The status and the date of the latest record that People shows for Ann, and then for Bo.
pub fn statuses(owner: TestClient) -> List<Text> {
  tab = owner.open_tab("/people")
  found = tab.texts(css(".people tbody tr:nth-child(-n + 2) > :nth-last-child(-n + 2)"))
  tab.close()
  found
}

// ## The draft

pub fn topic_called(writer: TestClient, title: Str) -> Topic {
  writer.send(Server.topics.draft()).topics.first_where(it => it.title == title)
    else panic("there's no such topic")
}

pub fn passages_of(writer: TestClient, topic_id: Str) -> List<Passage> {
  writer.send(Server.topics.one(topic_id)).topic.passages
}

// Its one passage is for everyone.
pub fn add_topic(writer: TestClient, title: Title, text: Str) {
  write(writer, writer.send(Server.topics.add(title)), text)
}

pub fn retitle(writer: TestClient, title: Title, new_title: Title) {
  _ = writer.send(Server.topics.rename(topic_called(writer, title).id, Edit.of(title, new_title)))
}

pub fn write(writer: TestClient, topic_id: Str, text: Str, conditions: Conditions = Conditions {}) {
  writer.send(Server.passages.add(topic_id, Content { conditions, text }))
}

pub fn rewriting(topic_id: Str, seen: Passage, text: Str) -> calls.ExportCall<Content> {
  Passage { id, conditions, .. } = seen
  change = Edit.of(Content { conditions, text: seen.text }, Content { conditions, text })
  Server.passages.update(topic_id, id, change)
}

// Changes one passage of the draft, by its topic's title and its place.
pub fn revise(writer: TestClient, title: Str, place: Int, text: Str) {
  topic = topic_called(writer, title)
  _ = writer.send(rewriting(topic.id, topic.passages[place], text))
}

// The call that the writer's page would make, as it is now.
pub fn deleting_topic(writer: TestClient, title: Str) -> calls.ExportCall<()> {
  id = topic_called(writer, title).id
  Server.topics.remove(id, Seen.of(writer.send(Server.topics.one(id)).fingerprint))
}

pub fn delete_topic(writer: TestClient, title: Str) { writer.send(deleting_topic(writer, title)) }

// Deletes a topic from the draft, and writes it again with the same passages.
pub fn write_again(writer: TestClient, title: Str) {
  topic = topic_called(writer, title)
  delete_topic(writer, title)
  id = writer.send(Server.topics.add(topic.title))
  for passage in topic.passages {
    write(writer, id, passage.text, conditions: passage.conditions)
  }
}

// ## Publishing

pub fn publishing_now(writer: TestClient) -> calls.ExportCall<Int> {
  Server.publishing.publish(Seen.of(writer.send(Server.publishing.review()).draft_revision), "")
}

pub fn publish_draft(owner: TestClient) { _ = owner.send(publishing_now(owner)) }

// The call that confirming would make, on the owner's page as it is now.
pub fn publishing_just(owner: TestClient, title: Str) -> calls.ExportCall<Int> {
  id = topic_called(owner, title).id
  Server.one_topic.publish(id, Seen.of(owner.send(Server.one_topic.review(id)).stamp), "")
}

pub fn publish_just(owner: TestClient, title: Str) { _ = owner.send(publishing_just(owner, title)) }

// The Publish screen's figure, and then its names.
pub fn forecast(owner: TestClient) -> List<Text> {
  tab = owner.open_tab("/publish")
  found = tab.texts(css(".impact p, .impact li"))
  tab.close()
  found
}

// ## Reading

pub fn version_of(employee: TestClient) -> OwnVersion {
  :ready(version) = employee.send(Server.reading.mine()) else panic("they have no handbook")
  version
}

// Each of their flags, as its earlier words, today's words and its reason.
pub fn flags_of(employee: TestClient) -> List<Text> {
  version_of(employee).flags.map(flag => {
    "{flag.change.before else "(new)"} > {flag.change.after else "(gone)"} ({flag.cause.name})"
  })
}

// Each of their flags, as its title and its reason.
pub fn flagged(employee: TestClient) -> List<Text> {
  version_of(employee).flags.map(flag => "{flag.change.title}: {flag.cause.name}")
}

// The replies to all the queries that an employee's own screens make.
pub fn all_sent_to(employee: TestClient) -> Text {
  replies = [
    employee.post_call(Server.account.me()),
    employee.post_call(Server.reading.flag_count()),
    employee.post_call(Server.reading.mine()),
    employee.post_call(Server.anniversaries.mine()),
  ]
  expect replies.all(it => it.status() == 200)
  replies.map(it => it.body).join("\n")
}

// ## Acknowledging

pub const have_read = "I have read my handbook"

// The call that "I have read my handbook" would make, on their page as it is now.
pub fn first_acknowledgement(employee: TestClient) -> calls.ExportCall<()> {
  version = version_of(employee)
  stamp = version.text_stamp else panic("they've acknowledged already")
  Server.reading.acknowledge(Seen.of(stamp), version.version_key)
}

pub fn acknowledge_now(employee: TestClient) { employee.send(first_acknowledgement(employee)) }

// The call that their page would make, as it is now.
pub fn marking_read(employee: TestClient) -> calls.ExportCall<()> {
  version = version_of(employee)
  stamp = version.stamp else panic("nothing is flagged")
  Server.reading.mark_read(Seen.of(stamp), version.version_key)
}

// Presses whichever button they're offered. With none, this sends what a page that's out of date
// might.
pub fn mark_all_read(employee: TestClient) {
  version = version_of(employee)
  if version.text_stamp is not none { return acknowledge_now(employee) }
  stale = FlagStamp { last_read: (1, "", "", 0), changed: (2, "", "", 0), causes: [] }
  employee.send(Server.reading.mark_read(Seen.of(version.stamp else stale), version.version_key))
}

// Opens each of their own, newest first, and gives all of it but the time and the name.
pub fn records_of(employee: TestClient) -> List<Text> {
  list = employee.send(Server.records.mine())
  list.records.map(listed => {
    record = employee.send(Server.records.one(list.person_id, listed.number))
    expect record.summary == listed
    Profile { location, contract, years } = listed.profile
    topics = record.sections.map(it => "{it.title}: {it.text}").join(" ")
    "{listed.edition}, {location}, {contract}, {years}. {topics}"
  })
}

// ## Mail

// Returns the code at the end of the link in the newest mail to them.
pub fn mailed_code(name: Str, since: Checkpoint) -> Text {
  to_them: Text = "MAIL {name}@example.com"
  expect becomes_true(20s, () => not since.outgoing_calls(to_them).is_empty())
  line = copy last_as_reply(since.outgoing_calls(to_them)).body.lines()[0]
  Text(line.cut('#').1 else panic("it has no link"))
}

// The names of those who get mail about their handbook during `act` or soon after, once for each.
pub fn mailed_by(act: fn()) -> List<Text> {
  since = checkpoint()
  act()
  wait(30s)
  mails = since.outgoing_calls("MAIL").filter(it => it.contains("needs your attention"))
  mails.map(it => Text(it.text["MAIL ".size..].cut('@').0)).sorted()
}

// Returns how many the owner was told would go.
pub fn remind(owner: TestClient) -> Int {
  told = owner.send(Server.reminders.count())
  owner.send(Server.reminders.send(Seen.of(told)))
  told
}

// A try may wait ten minutes for a relay that has stalled, and the next comes ten minutes later.
pub fn bring_relay_back() {
  set_peer("smtp", :ok)
  wait(25m)
}
