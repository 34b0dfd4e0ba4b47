// The owner's lists of locations and contract types.
import calls { Edit, Seen }
import server/backend { Tx, User }
import ../share/company { Category, CategoryName, Company, Kind }
import ../share/prose
import ./access
import ./account
import ./state { State }

export query list(user: User, db: State) -> Company {
  access.permit(user.role, :manage)
  db.company()
}

export mutation add(edit db: State, edit tx: Tx, kind: Kind, name: CategoryName) {
  access.permit(tx.role, :manage)
  id = tx.new_id()
  put(edit db, kind, Category { id, name: free_name(db, kind, id, name) })
}

export mutation rename(
  edit db: State,
  edit tx: Tx,
  kind: Kind,
  id: Text,
  name: Edit<CategoryName>,
) -> CategoryName {
  access.permit(tx.role, :manage)
  new_name = free_name(db, kind, id, name.over(saved(db, kind, id).name))
  put(edit db, kind, Category { id, name: new_name })
  new_name
}

export mutation remove(user: User, edit db: State, edit tx: Tx, kind: Kind, seen: Seen<Category>) {
  access.permit(tx.role, :manage)
  category = saved(db, kind, seen.value.id)
  seen.check_unchanged(category)
  check_unused(db, user, kind, category)
  match kind {
    :location => db.locations.remove(category.id)
    :contract => db.contracts.remove(category.id)
  }
}

fn check_unused(db: State, user: User, kind: Kind, category: Category) {
  for (id, employee) in access.all_employees(db, user) {
    if category.id == employee.employment.location or category.id == employee.employment.contract {
      name = account.name_of(db, id)
      fail calls.invalid("{category.name} is {name}'s {kind.noun}. Change their details first.")
    }
  }

  for topic in access.draft(db, user).topics {
    if topic.named(kind).has(category.id) {
      title = prose.isolated(topic.title)
      fail calls.invalid("A passage on {title} names {category.name}. Change that first.")
    }
  }
}

fn saved(db: State, kind: Kind, id: Str) -> Category {
  db.company().categories(kind).first_where(it => it.id == id)
    else fail calls.not_found("That {kind.noun} has been removed.")
}

fn put(edit db: State, kind: Kind, category: Category) {
  match kind {
    :location => db.locations.put(category.id, category.name)
    :contract => db.contracts.put(category.id, category.name)
  }
}

// Returns the name as it's to be saved, and refuses one that another in its list has.
fn free_name(db: State, kind: Kind, id: Str, typed: Str) -> CategoryName {
  name = CategoryName.of(prose.single_spaced(typed)) else fail calls.invalid("Enter a name.")
  if db.company().categories(kind).any(it => it.id != id and prose.is_same_name(it.name, name)) {
    fail calls.invalid("There's already a {kind.noun} called {name}.")
  }

  name
}
