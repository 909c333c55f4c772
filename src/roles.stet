// Each account has one role, which is saved as its rank (`user.role`). A higher rank doesn't
// include a lower one's work, so access.stet says what each may do.
import ../share/vocabulary { Role }

// The gap is for roles that are added later, since a saved rank can't change its meaning.
pub table rank(role: Role) -> Int {
  :viewer   => 0
  :operator => 1
  :engineer => 2
  :admin    => 5
}

pub table with_rank(saved_rank: Int) -> Role {
  1    => :operator
  2    => :engineer
  5    => :admin
  else => :viewer
}

claim every role: Role { with_rank(rank(role)) == role }
