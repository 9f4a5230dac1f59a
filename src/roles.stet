// Each account has one role, which is saved as its rank (`user.role`). A role can do all that the
// ones below it can. An export that takes `Staff` refuses anyone below a designer.
import calls

pub type Role = builder | designer | admin

// The gap is for roles that are added later, since a saved rank can't change its meaning.
pub table Role.rank(self) -> Int {
  :builder  => 0
  :designer => 1
  :admin    => 5
}

pub fn with_rank(rank: Int) -> Role {
  Role.all.filter(role => role.rank() <= rank).max_by(role => role.rank()) else :builder
}

pub fn check_at_least(rank: Int, least: Role) {
  if rank < least.rank() { fail calls.forbidden("You aren't allowed to do that.") }
}
