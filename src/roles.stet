// Each account has one role, which is saved as its rank (`user.role`). An export that takes `Staff`
// in place of `User` refuses anyone below a warden.
import calls

pub type Role = resident | warden | coordinator

// The gap is for roles that are added later, since a saved rank can't change its meaning.
pub table Role.rank(self) -> Int {
  :resident    => 0
  :warden      => 1
  :coordinator => 5
}

pub fn with_rank(rank: Int) -> Role {
  Role.all.filter(role => role.rank() <= rank).max_by(role => role.rank()) else :resident
}

// A coordinator is a warden too.
pub fn is_warden(rank: Int) -> Bool {
  claim result == (rank >= 1)

  rank >= Role.warden.rank()
}

pub fn check_at_least(rank: Int, least: Role) {
  if rank < least.rank() { fail calls.forbidden("Only a {least.name} can do that.") }
}
