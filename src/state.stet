// What the server saves. Rows are held in memory, and each change is synced to a log on disk before
// the reply is sent. state_rules.stet has the rules that they follow.
import time
import time { Date }
import server/members
import server/private_rows { Private }
import server/saved_state
import server/saved_state { Checks, Tx }
import server/store
import ../share/company { Category, CategoryName, Company }
import ../share/coverage
import ../share/employment { Employment }
import ../share/handbook { Audience, Handbook, Topic }
import ../share/versions
import ../share/versions { Section }
import ./roles { Role }
import ./service

part state_rules
part state_checks

// A form shows the message that follows each `where`.
pub type UserName = Text
  where not it.is_blank() and it.char_count() <= 100, "Enter a name of up to 100 characters."

// A topic as the writers have it now. `editor_id` is whoever changed it last.
pub data DraftTopic { topic: Topic, position: Int, editor_id: Text, edited_at: Moment }

pub type EditionNote = Text where it.char_count() <= 300, "Keep the note to 300 characters."

// An edition has its own copy of all that it was checked with, so later edits can't reach it.
pub data Edition { handbook: Handbook, note: EditionNote, publisher_id: Text, published_at: Moment }

// What someone's details were until a day on which `edition` was the latest.
pub data FormerDetails { employment: Employment, until: Date, edition: Int }

// `former` has the oldest first. It's kept so that a move is never mistaken for a revision.
pub data Employee { employment: Employment, former: List<FormerDetails> = [] }

// What one audience gets in one edition, whether or not anyone has read it. Editions never change,
// so this is enough to get its text again.
pub data Version { edition: Int, audience: Audience }

// The version that someone last read. An invitee's counts for nothing, and is replaced when they
// accept. `is_acknowledged` says that their latest record has this version's text. So it's false
// for a bookmark that was started for them, as when their details are recorded again.
pub data Bookmark { edition: Int, audience: Audience, is_acknowledged: Bool = false }

pub fn Bookmark.version(self) -> Version { Version { edition: @edition, audience: @audience } }

// One acknowledgement, with the name that its person had then and the version that they were shown.
pub data Record { name: Text, at: Moment, shown: Version }

// `day` is when it was queued, or when it went if that was later.
pub data LastReminder { day: Date, is_waiting: Bool }

// Only access.stet can look inside a `Private` row.
pub type State {
  pub names: store.Table<Text, UserName> = store.Table(),               // by user id
  pub locations: store.Table<Text, CategoryName> = store.Table(),       // by id
  pub contracts: store.Table<Text, CategoryName> = store.Table(),       // by id
  pub draft: store.Table<Text, Private<DraftTopic>> = store.Table(),    // by the topic's id
  pub employees: store.Table<Text, Private<Employee>> = store.Table(),  // by user id
  pub bookmarks: store.Table<Text, Private<Bookmark>> = store.Table(),  // by user id
  pub editions: store.Table<Int, Edition> = store.Table(),              // numbered from 1
  pub reminders: store.Table<Text, LastReminder> = store.Table(),       // by user id

  // The key is a user id and a number, which counts that person's records from 1.
  pub records: store.Table<(Text, Int), Private<Record>> = store.Table(),

  // This goes up with each change to what a full edition would have.
  pub readonly draft_revision: Int = 0,
}

pub State is store.Tables

// These are the draft's lists, so employees get an edition's instead. Each is in the order in which
// it was added to.
pub fn State.company(self) -> Company {
  // The rule about editions and the code that publishes both rely on this to leave none out.
  claim lists_all(result.locations, @locations) and lists_all(result.contracts, @contracts)

  Company { locations: categories_in(@locations), contracts: categories_in(@contracts) }
}

fn categories_in(names: store.Table<Text, CategoryName>) -> List<Category> {
  claim lists_all(result, names)

  names.all().to_list().map(((id, name)) => Category { id, name })
}

// The newest edition's number, which is 0 until there is one.
pub fn State.latest_edition(self) -> Int { @editions.size() }

// The key that this person's next record will have.
pub fn State.next_record(self, id: Str) -> (Text, Int) { (id, @records.count_under(id) + 1) }

// It's none if there's no such edition, or that has nothing for this audience.
pub fn State.sections_of(self, version: Version) -> List<Section>? {
  claim (result is not none) == is_readable(@editions, version)
  claim if result is some(sections) { @is_version(sections, version) }

  try @editions.read(version.edition, it => versions.version_for(it.handbook, version.audience))
}

// The same, for a version that has to exist, such as a reader's.
pub fn State.known_sections(self, version: Version) -> List<Section> {
  @sections_of(version) else panic("a reader's versions exist")
}

pub const database = saved_state.Database<State>.new()

// Users sign in with an email address that they've shown is theirs. Their session is in a cookie.
pub const store_options: saved_state.Options = saved_state.Options {
  members: members.Options {
    token_transport: :cookie,
    names: :confirmed_emails,
    top_role: Role.owner.rank(),  // so that an owner who leaves can be removed by another
  },
}
