// Who may see and do what. Queries and mutations ask these functions, and don't test the user
// themselves.
import calls
import server/backend { User }
import ../share/roles { Role }

pub type Duty = see_everything | set_goods | manage_people

// The first row that matches wins.
table refusal(duty: Duty, role: Role) -> Text? {
  :see_everything | :driver         => "Drivers see only the lots that they carried."
  :see_everything | _               => none
  :set_goods      | :lead           => none
  :set_goods      | _               => "Only a quality lead can set goods and their allowances."
  :manage_people  | :lead or :admin => none
  :manage_people  | _               => "Only a quality lead or an admin can manage people."
}

pub fn role_of(user: User) -> Role { roles.with_rank(user.role) }

pub fn may(user: User, duty: Duty) -> Bool { refusal(duty, role_of(user)) is none }

pub fn permit(user: User, duty: Duty) {
  if refusal(duty, role_of(user)) is some(reason) { fail calls.forbidden(reason) }
}
