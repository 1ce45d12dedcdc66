// Each account has one role, which is saved as its rank (`user.role`). An export that takes `Staff`
// in place of `User` refuses anyone but a grower.

pub type Role = collector | grower

// The gap is for roles that are added later, since a saved rank can't change its meaning.
pub table Role.rank(self) -> Int {
  :collector => 0
  :grower    => 5
}

// Whoever joins has rank 0. Every rule about growers goes by this table, and would still hold if it
// made a grower of them.
claim Role.collector.rank() == 0 and Role.grower.rank() > 0

pub fn with_rank(rank: Int) -> Role {
  if rank >= Role.grower.rank() { :grower } else { :collector }
}
