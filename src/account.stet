// Signing in, and a user's own account.
import calls { Edit }
import server/backend { Password, Session, User }
import ./access
import ./roles { Role }
import ./state { database, State }

pub type UserName = state.UserName

// Anyone can take any name, so this adds the one that they were invited under. Otherwise they could
// pass off what they've done as a colleague's.
pub fn name_of(db: State, user_id: Str) -> Text {
  name = db.names.get(user_id) else return ""
  joining_name = db.joining_names.get(user_id) else name
  if name == joining_name { name } else { "{name} (joined as {joining_name})" }
}

fn own_name(db: State, user: User) -> UserName {
  db.names.get(user.id) else panic("every account has a name")
}

// The page goes by this to offer only what the server would allow.
pub data Me { name: UserName, role: Role, may_record: Bool, may_decide: Bool }

export query me(user: User, db: State) -> Me {
  Me {
    name: own_name(db, user),
    role: roles.with_rank(user.role),
    may_record: access.may(user.role, :record),
    may_decide: access.may(user.role, :decide),
  }
}

// This only tells a stranger why they can't join. Anyone with an account can read the cannery's
// records, so the one way in is `people.invite`.
export mutation join(name: UserName, email: Text, password: Password, code: Text?) by anyone {
  safe to repeat

  // Without these, a request that has them would be refused as malformed instead.
  _ = (name, email, password, code)
  fail calls.forbidden("You need an invitation to join.")
}

// The first manager's account comes from the server's settings, so it starts with no real name.
export mutation rename(user: User, edit db: State, name: Edit<UserName>) -> UserName {
  old_name = own_name(db, user)
  new_name = name.over(old_name)
  if not db.joining_names.has(user.id) { db.joining_names.insert(user.id, old_name) }
  db.names.put(user.id, new_name)
  new_name
}

export mutation sign_in(edit session: Session, email: Text, password: Password) by anyone {
  safe to repeat

  backend.sign_in(edit session, email, password, database)
}

export mutation change_password(
  edit session: Session,
  user: User,
  old_password: Password,
  new_password: Password,
) {
  backend.change_password(edit session, user, old_password, new_password, database, (_, _) => {})
}
