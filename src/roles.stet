// Each account has one role, which is saved as its rank (`user.role`). An export that takes `Staff`
// in place of `User` refuses anyone but a grower.

pub type Role = collector | grower

// The gap is for roles that are added later, since a saved rank can't change its meaning.
pub table Role.rank(self) -> Int {
  :collector => 0
  :grower    => 5
}

pub fn with_rank(rank: Int) -> Role {
  if rank >= Role.grower.rank() { :grower } else { :collector }
}
