// Each account has one role, which is saved as its rank (`user.role`). A role may do whatever the
// ones before it may.

pub type Role = learner | volunteer | tutor | coordinator

// The gaps are for roles that are added later, since a saved rank can't change its meaning.
pub table Role.rank(self) -> Int {
  :learner     => 0
  :volunteer   => 10
  :tutor       => 20
  :coordinator => 30
}

pub fn with_rank(rank: Int) -> Role {
  Role.all.filter(role => role.rank() <= rank).max_by(role => role.rank()) else :learner
}
