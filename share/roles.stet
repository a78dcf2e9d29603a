// Each account has one role, which is saved as its rank (`user.role`). A higher rank doesn't
// include a lower one's work: src/access.stet says what each role may do.

// The gap in the ranks is for roles that are added later, since a saved rank can't change its
// meaning.
pub table Role | rank: Int | label: Str {
  inspector    | 0         | "Inspector"
  clerk        | 1         | "Clerk"
  officer      | 2         | "Compliance officer"
  admin        | 5         | "Admin"
}

pub table with_rank(rank: Int) -> Role {
  1    => :clerk
  2    => :officer
  5    => :admin
  else => :inspector
}

claim every role: Role { with_rank(role.rank) == role }
