// Where the owner invites someone, or changes their details and their account.
import editing { Draft }
import widgets/dialog
import widgets/toasts
import ../../share/company { Category, Company }
import ../../src/employees { Details }
import ../../src/people { Person }
import ../../src/roles { Role }
import ./layout { Field }

pub view InviteDialog(lists: Company, on.close) {
  var draft =
    Draft<Details>.blank().preset((edit new) => new.employment.switch(not lists.has_nobody()))

  <dialog.Dialog aria-label="Invite someone" on.close={on.close()}>
    <h2>"Invite someone"</h2>
    <form
      edits={edit @draft}
      key={1}
      on.submit={
        await Server.people.invite(form)
        toasts.show("They've been emailed a link to choose a password.", kind: :success)
        await on.close()
      }
    >
      <Field label="Email" name="email" type="email" required autocomplete="off" autofocus/>
      <DetailsFields details={edit @draft} lists={lists}/>
      <label>
        "Role"
        <select name="role">
          for role in Role.all {
            <option value={role}>"{role.label}: {role.summary}"</option>
          }
        </select>
      </label>
      <footer>
        <button type="button" on.click={on.close()}>"Cancel"</button>
        <button class="primary">"Invite"</button>
      </footer>
    </form>
  </dialog.Dialog>
}

pub view PersonDialog(person: Person, lists: Company, on.close) {
  var draft = Draft.of(person.details)

  <dialog.Dialog aria-label={person.details.name} on.close={on.close()}>
    <h2>{person.email}</h2>
    <form
      edits={edit @draft}
      key={person.id}
      on.submit={
        await Server.employees.update(person.id, form)
        on.close()
      }
    >
      <DetailsFields details={edit @draft} lists={lists}/>
      <footer>
        <button type="button" on.click={on.close()}>"Cancel"</button>
        <button class="primary">"Save"</button>
      </footer>
    </form>
    <p class="records-link">
      <a href="/people/{person.id}/records">"Records of what they've acknowledged"</a>
    </p>
    if not person.is_me { <AccountButtons person={person}/> }
  </dialog.Dialog>
}

view DetailsFields(edit details: Draft<Details>, lists: Company) {
  <Field label="Name" value={edit @details.name} required autocomplete="off"/>
  if lists.has_nobody() {
    <p class="muted">
      "To give them a handbook, first "
      <a href="/company">"list your locations and contract types"</a> "."
    </p>
  } else {
    <label><input type="checkbox" checked={edit @details.employment}/> "Gets a handbook"</label>
  }
  if @details.employment.is_on() {
    <div class="employment-fields">
      <CategoryField
        label="Location"
        id={edit @details.employment.location}
        categories={lists.locations}
      />
      <CategoryField
        label="Contract"
        id={edit @details.employment.contract}
        categories={lists.contracts}
      />
      <Field label="Start date" type="date" value={edit @details.employment.started_on} required/>
    </div>
  }
}

view CategoryField(label: Str, edit id: Draft<Text>, categories: [Category]) {
  <div>
    <label>
      {label}
      <select value={edit @id} required>
        <option value="">"Choose…"</option>
        for category in categories { <option value={category.id}>{category.name}</option> }
      </select>
    </label>
  </div>
}

view AccountButtons(person: Person) {
  <div class="stack account-buttons">
    <hgroup><h3>"Account"</h3> <p>"These take effect at once."</p></hgroup>
    <div class="row">
      <div class="segmented" role="group" aria-label="Role">
        for role in Role.all {
          <button aria-pressed={role == person.role} on.click={await give_role(person, role)}>
            {role.label}
          </button>
        }
      </div>
      <small class="muted">"{person.role.label}: {person.role.summary}"</small>
    </div>
    <div class="row">
      if person.is_invited and not person.is_disabled {
        <button
          on.click={
            await Server.people.invite_again(person.id)
            toasts.show("They've been emailed a new link.", kind: :success)
          }
        >
          "Send a new link"
        </button>
        <button on.click={await Server.people.withdraw(person.id)}>"Withdraw invitation"</button>
      } else {
        <button on.click={await Server.people.set_disabled(person.id, not person.is_disabled)}>
          if person.is_disabled { "Enable account" } else { "Disable account" }
        </button>
      }
    </div>
  </div>
}

fn give_role(person: Person, role: Role) {
  if role == person.role { return }
  question = "Make {person.details.name} an owner?"
  detail = "An owner can demote or disable any other owner, including you."
  if role is :owner and not await dialog.confirm(question, detail: detail, accept: "Make owner") {
    return
  }

  await Server.people.set_role(person.id, role)
}
