// Each account has one role, which is saved as its rank (`user.role`). Clerks and managers are the
// staff, and an export that takes `Staff` in place of `User` refuses everyone else.
pub type Role = owner | clerk | manager

// The gap is for roles that are added later, since a saved rank can't change its meaning.
pub table Role.rank(self) -> Int {
  :owner   => 0
  :clerk   => 1
  :manager => 5
}

pub fn with_rank(rank: Int) -> Role {
  Role.all.filter(role => role.rank() <= rank).max_by(role => role.rank()) else :owner
}

pub fn is_staff(rank: Int) -> Bool { rank >= Role.clerk.rank() }
pub fn is_manager(rank: Int) -> Bool { rank >= Role.manager.rank() }

// The rules and the mutations both use those two, so only this would notice a mistake in them.
// Someone who joins has the rank 0.
pub proof fn ranks_match_roles(role: Role) {
  claim is_staff(role.rank()) == (role != :owner)
  claim is_manager(role.rank()) == (role == :manager)
  claim not is_staff(0)
}
