// Each account has one role, which is saved as its rank (`user.role`). Rank only decides who may
// manage whose account. What each role may do to a lot is in src/access.stet.
import calls

pub type Role = driver | dock | lead | admin

// The gap is for roles that are added later, since a saved rank can't change its meaning.
pub table Role.rank(self) -> Int {
  :driver => 0
  :dock   => 1
  :lead   => 2
  :admin  => 5
}

pub table Role.title(self) -> Text {
  :driver => "Driver"
  :dock   => "Dock staff"
  :lead   => "Quality lead"
  :admin  => "Admin"
}

pub table with_rank(rank: Int) -> Role {
  1    => :dock
  2    => :lead
  5    => :admin
  else => :driver
}

claim every role: Role { with_rank(role.rank()) == role }

pub fn check_at_least(rank: Int, least: Role) {
  if rank < least.rank() { fail calls.forbidden("You aren't allowed to do that.") }
}
