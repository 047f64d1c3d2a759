// Each account has one role, which is saved as its rank (`user.role`). A higher rank doesn't
// include a lower one, since a rigger mustn't sign as an engineer. access.stet says what each may
// do.

pub type Role = touring | crew | engineer | rigger

// The gaps are for roles that are added later, since a saved rank can't change its meaning.
pub table Role.rank(self) -> Int {
  :touring  => 0
  :crew     => 10
  :engineer => 20
  :rigger   => 30
}

pub table with_rank(rank: Int) -> Role {
  10   => :crew
  20   => :engineer
  30   => :rigger
  else => :touring
}

claim every role: Role { with_rank(role.rank()) == role }
