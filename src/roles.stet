// Each account has one role, which is saved as its rank (`user.role`). access.stet says what each
// may do.

pub type Role = viewer | quality | manager

// The gap is for roles that are added later, since a saved rank can't change its meaning.
pub table Role.rank(self) -> Int {
  :viewer  => 0
  :quality => 1
  :manager => 5
}

// The rules and the permissions both compare ranks, so they'd agree even if these were out of
// order.
claim Role.viewer.rank() < Role.quality.rank() < Role.manager.rank()

pub fn with_rank(rank: Int) -> Role {
  Role.all.filter(role => role.rank() <= rank).max_by(role => role.rank()) else :viewer
}
