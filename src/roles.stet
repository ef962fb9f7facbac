// Each account has one role, which is saved as its rank (`user.role`). An export that takes `Staff`
// in place of `User` refuses anyone but a host.

// Whoever creates an account is a newcomer until a host lets them in. Otherwise one person could
// have as many votes as they have email addresses.
pub type Role = newcomer | reader | host

// The gap is for roles that are added later, since a saved rank can't change its meaning.
pub table Role.rank(self) -> Int {
  :newcomer => 0
  :reader   => 1
  :host     => 5
}

pub fn with_rank(rank: Int) -> Role {
  Role.all.filter(role => role.rank() <= rank).max_by(role => role.rank()) else :newcomer
}
