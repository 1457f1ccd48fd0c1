// Each account has one role, which is saved as its rank (`user.role`). An export that takes `Staff`
// in place of `User` is for the family and the owner.

pub type Role = helper | family | owner

// The gap is for roles that are added later, since a saved rank can't change its meaning.
pub table Role.rank(self) -> Int {
  :helper => 0
  :family => 1
  :owner  => 5
}

// The rules compare ranks, so they'd all still be proved if a helper had the family's. The numbers
// themselves are in the saved accounts, where a new one starts at 0.
claim Role.helper.rank() == 0 < Role.family.rank() < Role.owner.rank()

pub fn with_rank(rank: Int) -> Role {
  if rank >= Role.owner.rank() { return :owner }
  if rank >= Role.family.rank() { :family } else { :helper }
}
