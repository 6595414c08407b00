// Each account has one role, which is saved as its rank (`user.role`). An export that takes `Staff`
// in place of `User` refuses anyone whose rank is below a ranger's.

pub type Role = hiker | ranger | admin

// The gap is for roles that you add later, since a saved rank can't change its meaning.
pub table Role.rank(self) -> Int {
  :hiker  => 0
  :ranger => 1
  :admin  => 5
}

pub fn with_rank(rank: Int) -> Role {
  Role.all.filter(role => role.rank() <= rank).max_by(role => role.rank()) else :hiker
}

// An admin is a ranger too.
pub fn is_ranger(rank: Int) -> Bool {
  // The rules and the mutations both call this, so only this claim would notice a mistake in it.
  claim every role: Role {
    if rank == role.rank() { result == (role is not :hiker) }
  }

  rank >= Role.ranger.rank()
}

pub fn is_admin(rank: Int) -> Bool { rank >= Role.admin.rank() }
