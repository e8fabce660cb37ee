// Each account has one role, which is saved as its rank (`user.role`). An export that takes `Staff`
// in place of `User` is only for trainers.

pub type Role = learner | weigher | trainer

// The gap is for roles that are added later, since a saved rank can't change its meaning.
pub table Role.rank(self) -> Int {
  :learner => 0
  :weigher => 1
  :trainer => 5
}

pub fn with_rank(rank: Int) -> Role {
  if rank >= Role.trainer.rank() { return :trainer }
  if rank >= Role.weigher.rank() { :weigher } else { :learner }
}

// The claims about who may do what go by these ranks, and so do the accounts that are already
// saved.
expect Role.all.map(role => role.rank()) == [0, 1, 5]
