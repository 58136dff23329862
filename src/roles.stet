// Each account has one role, which is saved as its rank (`user.role`). The ranks only decide who
// may manage whose account. In the register, no role includes another.

pub type Role = contractor | inspector | reviewer | technician | admin

// The gaps are for roles that are added later, since a saved rank can't change its meaning.
pub table Role.rank(self) -> Int {
  :contractor => 0
  :inspector  => 10
  :reviewer   => 20
  :technician => 30
  :admin      => 50
}

pub table with_rank(rank: Int) -> Role {
  10   => :inspector
  20   => :reviewer
  30   => :technician
  50   => :admin
  else => :contractor
}

claim every role: Role { with_rank(role.rank()) == role }
