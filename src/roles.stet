// Each account has one role, which is saved as its rank (`user.role`). A higher rank doesn't
// include a lower one's work: access.stet says what each role may do.

pub type Role = inspector | clerk | officer | admin

// The gap is for roles that are added later, since a saved rank can't change its meaning.
pub table Role.rank(self) -> Int {
  :inspector => 0
  :clerk     => 1
  :officer   => 2
  :admin     => 5
}

pub table with_rank(rank: Int) -> Role {
  1    => :clerk
  2    => :officer
  5    => :admin
  else => :inspector
}

claim every role: Role { with_rank(role.rank()) == role }
