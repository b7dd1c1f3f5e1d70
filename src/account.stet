// Signing in, and a user's own account.
import calls
import server/backend { Password, Session, User }
import ./access { Duty }
import ./naming
import ../share/roles { Role }
import ./state { database, State }

pub type UserName = state.UserName

pub fn name_of(db: State, user_id: Str) -> Text { db.names.get(user_id) else "" }

// With two of one name, a lot could go to the wrong driver, and a history wouldn't say who wrote in
// it. Earlier builds allowed that, so anyone may keep the name that they have.
pub fn is_name_taken(db: State, user_id: Str, name: Str) -> Bool {
  wanted = naming.key(name)
  if db.names.get(user_id) is some(own) and naming.key(own) == wanted { return false }
  db.names.all().values().any(other => naming.key(other) == wanted)
}

pub const name_is_taken = "Someone here already has that name. Add something that tells them apart."

// `duties` tells the page what to offer, so that it doesn't test roles itself.
pub data Me { name: Text, role: Role, duties: List<Duty> }

export query me(user: User, db: State) -> Me {
  Me {
    name: name_of(db, user.id),
    role: access.role_of(user),
    duties: Duty.all.filter(duty => access.may(user, duty)),
  }
}

export query is_admin(user: User) -> Bool { user.role >= Role.admin.rank() }

// Nobody joins without an invitation. The page doesn't offer it, and this refuses a direct request.
export mutation join(
  edit _session: Session,
  name: UserName,
  email: Text,
  password: Password,
  code: Text?,
) by anyone {
  safe to repeat

  // These are the request's field names, so an underscore on one would get it refused as invalid.
  _ = (name, email, password, code)
  fail calls.forbidden("You need an invitation to join.")
}

export mutation sign_in(edit session: Session, email: Text, password: Password) by anyone {
  safe to repeat

  backend.sign_in(edit session, email, password, database)
}

export mutation change_password(
  edit session: Session,
  user: User,
  old_password: Password,
  new_password: Password,
) {
  backend.change_password(edit session, user, old_password, new_password, database, (_, _) => {})
}
