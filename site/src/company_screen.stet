// The owner's lists of locations and contract types.
import calls
import editing { Draft }
import icons { Icon }
import widgets/dialog
import ../../share/company { Category, Kind }
import ../../src/categories
import ./layout { Shell }

view CompanyScreen() at "/company" in Shell {
  live lists = await Server.categories.list()

  <title>"Company"</title>
  <header>
    <hgroup>
      <h1>"Company"</h1>
      <p>"The handbook has to cover every contract type in every location."</p>
    </hgroup>
  </header>
  <div class="columns">
    <CategoryList heading="Locations" kind={:location} items={@lists.locations}/>
    <CategoryList heading="Contract types" kind={:contract} items={@lists.contracts}/>
  </div>
}

view CategoryList(heading: Str, kind: Kind, items: [Category]) {
  <section class="card stack" aria-label={heading}>
    <h2>{heading}</h2>
    if items.is_empty() { <p class="empty">"There are no {kind.plural} yet."</p> }
    <ul class="list">
      for category in items { <CategoryRow kind={kind} category={category}/> }
    </ul>
    <form
      class="row"
      on.submit={
        await Server.categories.add(kind, form)
        form.reset()
      }
    >
      <div>
        <input name="name" aria-label="New {kind.noun}" placeholder="New {kind.noun}" required/>
      </div>
      <button aria-label="Add {kind.noun}">"Add"</button>
    </form>
  </section>
}

view CategoryRow(kind: Kind, category: Category) {
  live decision = calls.deciding_on(category)
  var is_renaming = false

  <li tabindex="-1">
    if @is_renaming {
      <RenameForm kind={kind} category={category} on.close={@is_renaming = false}/>
    } else {
      <div>{category.name}</div>
      <button class="ghost icon" aria-label="Rename {category.name}" on.click={@is_renaming = true}>
        <Icon name={icons.pencil}/>
      </button>
      <button
        class="ghost icon"
        aria-label="Remove {category.name}"
        on.click={
          if await dialog.confirm(
            "Remove {category.name}?",
            accept: "Remove",
            is_destructive: true,
          ) {
            await Server.categories.remove(kind, @decision.seen)
          }
        }
      >
        <Icon name={icons.trash}/>
      </button>
    }
  </li>
}

view RenameForm(kind: Kind, category: Category, on.close) {
  var draft = Draft.of(category.name)

  <form
    class="row"
    edits={edit @draft}
    key={category.id}
    on.submit={
      await Server.categories.rename(kind, category.id, form)
      on.close()
    }
  >
    <div><input aria-label="Name" value={edit @draft} required autofocus/></div>
    <button class="primary">"Save"</button>
    <button type="button" on.click={on.close()}>"Cancel"</button>
  </form>
}
