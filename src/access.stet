// Who may see and do what. Queries and mutations ask these functions, and don't test the user
// themselves.
import calls
import ./roles
import ./roles { Role }

// What someone may do besides reading their own handbook.
pub table Action | refusal: Str {
  write          | "Only the handbook's writers and owners can see or change the draft."
  manage         | "Only the handbook's owner can do that."
}

table may(role: Role, action: Action) -> Bool {
  :owner  | _      => true
  :writer | :write => true
  _       | _      => false
}

// The page asks this, so that it offers only what the server would allow.
pub fn allowed(rank: Int) -> List<Action> {
  Action.all.filter(action => may(roles.with_rank(rank), action))
}

// A mutation passes `tx.role`, which is the rank that `State.rules` goes by.
pub fn permit(rank: Int, action: Action) {
  claim succeeds == (rank >= Role.owner.rank() or (action is :write and rank >= Role.writer.rank()))

  if not may(roles.with_rank(rank), action) { fail calls.forbidden(action.refusal) }
}
