// Each account has one role, which is saved as its rank (`user.role`). Engineers work for a
// station, and the rest for the inspection firm. An export that takes `Staff` in place of `User`
// is only for the firm.
import calls

pub type Role = engineer | inspector | admin

// The gap is for roles that are added later, since a saved rank can't change its meaning.
pub table Role.rank(self) -> Int {
  :engineer  => 0
  :inspector => 1
  :admin     => 5
}

pub fn with_rank(rank: Int) -> Role {
  Role.all.filter(role => role.rank() <= rank).max_by(role => role.rank()) else :engineer
}

pub fn works_for_firm(rank: Int) -> Bool {
  claim result == (rank >= 1)

  rank >= Role.inspector.rank()
}

pub fn check_at_least(rank: Int, least: Role) {
  if rank < least.rank() { fail calls.forbidden("You aren't allowed to do that.") }
}
