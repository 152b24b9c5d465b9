// Each account has one role, which is saved as its rank (`user.role`). An export that takes `Staff`
// in place of `User` is only for leads.

// The gaps are for roles that are added later, since a saved rank can't change its meaning.
pub table Role | rank: Int | title: Str {
  observer     | 0         | "Observer"
  engineer     | 2         | "Engineer"
  lead         | 5         | "Operations lead"
}

pub fn with_rank(rank: Int) -> Role {
  if rank >= Role.lead.rank { return :lead }
  if rank >= Role.engineer.rank { :engineer } else { :observer }
}
