// Each account has one role, which is saved as its rank (`user.role`). An export that takes `Staff`
// in place of `User` refuses anyone but an owner.

pub table Role | label: Str | summary: Str {
  employee     | "Employee" | "reads their own handbook"
  writer       | "Writer"   | "also edits the draft"
  owner        | "Owner"    | "also manages people and publishes"
}

// The gap is for roles that are added later, since a saved rank can't change its meaning.
pub table Role.rank(self) -> Int {
  :employee => 0
  :writer   => 1
  :owner    => 5
}

pub fn with_rank(rank: Int) -> Role {
  if rank >= Role.owner.rank() {
    :owner
  } else if rank >= Role.writer.rank() {
    :writer
  } else {
    :employee
  }
}
