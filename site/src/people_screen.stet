// The owner's list of people. For anyone else the query is refused, and they get the error page.
import avatar { Avatar }
import calls { Seen }
import fields
import icons { Icon }
import locale
import time { Date }
import extra/data_table { FilterOption, Query }
import extra/data_table
import widgets/dialog
import widgets/toasts
import ../../share/company
import ../../share/company { Company }
import ../../share/prose
import ../../share/wording
import ../../src/categories
import ../../src/people { Person }
import ../../src/reminders
import ./layout { Shell }
import ./person_dialogs { InviteDialog, PersonDialog }

table Status       | label: Str            | tone: Literal {
  not_covered      | "Not in this edition" | "danger"
  not_acknowledged | "Not acknowledged"    | "warning"
  unread           | "Unread changes"      | "primary"
  no_details       | "No details"          | "warning"
  up_to_date       | "Up to date"          | "success"
  unpublished      | "Nothing published"   | "muted"
  invited          | "Invited"             | "muted"
  disabled         | "Disabled"            | "muted"
}

data PersonRow {
  id: Text,
  name: Text,
  email: Text,
  role: Text,
  location: Text?,
  contract: Text?,
  started_on: Date?,
  years: Int?,
  status: Status,
  acknowledged_on: Date?,
}

PersonRow is fields.Fields

view PeopleScreen() at "/people" in Shell {
  live everyone = await Server.people.list()
  live lists = await Server.categories.list()
  var is_inviting = false
  var open_id: Text? = none

  <title>"People"</title>
  <header>
    <hgroup>
      <h1>"People"</h1>
      <p>"Each person's location, contract and start date decide which passages they get."</p>
    </hgroup>
    <div class="row">
      <button on.click={await send_reminders()}><Icon name={icons.bell}/>"Send reminders"</button>
      <button class="primary" on.click={@is_inviting = true}>
        <Icon name={icons.user_plus}/>
        "Invite someone"
      </button>
    </div>
  </header>
  <PeopleTable rows={@everyone.map(person => row_for(person, @lists))} on.open={@open_id = value}/>
  if @is_inviting {
    <InviteDialog lists={@lists} on.close={@is_inviting = false}/>
  }
  if @everyone.first_where(it => it.id == @open_id) is some(person) {
    <PersonDialog person={person} lists={@lists} on.close={@open_id = none}/>
  }
}

fn send_reminders() {
  count = await Server.reminders.count()
  if count == 0 {
    toasts.show("Nobody is due a reminder. Each person gets at most one a day.")
    return
  }

  how_many = count.with_noun("reminder", "reminders")
  detail = "One goes to each person who hasn't acknowledged or has unread changes, unless they've had one today."
  if await dialog.confirm("Send {how_many}?", detail: detail, accept: "Send") {
    // allow(unchecked-edit): this is the number in the question, which no refresh changes
    await Server.reminders.send(Seen.of(count))
    toasts.show("{how_many} will go out.", kind: :success)
  }
}

view PeopleTable(rows: List<PersonRow>, on.open: Text) {
  live columns = [
    data_table.column("name", "Name", also_shows: ["email"]),
    data_table.column("role", "Role", filter: true),
    data_table.column("location", "Location", filter: true),
    data_table.column("contract", "Contract", filter: true),
    data_table.column("started_on", "Started"),
    data_table.column("years", "Service"),
    data_table.column("status", "Status", options: Status.all.map(it => FilterOption {
      value: it.name,
      label: it.label,
    })),
    data_table.column("acknowledged_on", "Last record"),
  ]
  var query = Query {}
  live table = data_table.table(
    rows,
    row => row.id,
    @columns,
    @query,
    default_sort: "name",
    on.query: @query = Query { ..value, search: prose.without_invisibles(value.search) },
  )

  <data_table.DataTable table={@table} label="People" class="people">
    view cell(row, field) {
      match field {
        "name" => <button
          class="plain person"
          aria-label="Edit {row.name}"
          on.click={on.open(row.id)}
        >
          <Avatar name={row.name}/>
          <span><b>{row.name}</b> <small class="muted">{row.email}</small></span>
        </button>
        "started_on" => if row.started_on is some(day) { {locale.date(day)} }
        "acknowledged_on" => if row.acknowledged_on is some(day) { {locale.date(day)} }
        "years" => if row.years is some(years) {
          if years == 0 { "Under 1 year" } else { {wording.years(years)} }
        }
        "status" => <span class="status {row.status.tone}">{row.status.label}</span>
        else => "{@table.cell_text(row, field)}"
      }
    }
  </data_table.DataTable>
}

// A search has no invisible characters, so it wouldn't find a name that had one.
fn row_for(person: Person, lists: Company) -> PersonRow {
  employment = person.details.employment
  PersonRow {
    id: person.id,
    name: prose.without_invisibles(person.details.name),
    email: person.email,
    role: person.role.label,
    location: employment.map(
      it => prose.without_invisibles(company.name_in(lists.locations, it.location))
    ),
    contract: employment.map(
      it => prose.without_invisibles(company.name_in(lists.contracts, it.contract))
    ),
    started_on: employment.map(it => it.started_on),
    years: person.years,
    status: status_of(person),
    acknowledged_on: person.acknowledged_on,
  }
}

fn status_of(person: Person) -> Status {
  if person.is_disabled { return :disabled }
  if person.is_invited and person.standing is not :not_covered { return :invited }
  match person.standing {
    :no_details => :no_details
    :unpublished => :unpublished
    :not_covered => :not_covered
    :not_acknowledged => :not_acknowledged
    :unread(0) => :up_to_date
    :unread(_) => :unread
  }
}
