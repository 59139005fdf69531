// Signing in, and a user's own account. Members join by an invitation, from people.stet.
import calls { Edit }
import server/backend { Password, Session, User }
import ./name_text { is_readable, is_respelling }
import ./roles { Role }
import ./state { State, database }

pub type UserName = state.UserName

pub fn name_of(db: State, user_id: Str) -> Text { db.names.get(user_id) else "" }

fn own_name(db: State, user: User) -> UserName {
  db.names.get(user.id) else panic("an account is saved with its name")
}

// Members check each other's sessions by name, so nobody may take another's.
pub fn set_name(edit db: State, member_id: Str, name: UserName) {
  claim succeeds == may_be_called(old db, member_id, name)
  claim if succeeds {
    db.names.row(member_id) == name and db.names.differs_only_at((old db).names, member_id)
  }

  is_own = db.names.get(member_id) is some(own) and is_respelling(own, name)
  if not is_own and not db.is_name_free(member_id, name) {
    name_text.check_readable(name)
    fail calls.invalid("Another member already has that name.", field: "name")
  }

  db.names.put(member_id, name)
}

export query my_name(user: User, db: State) -> UserName { own_name(db, user) }

// A chart names its anglers, and the first admin would otherwise always be "Admin".
export mutation rename(user: User, edit db: State, change: Edit<UserName>) -> UserName {
  name = change.over(own_name(db, user))
  set_name(edit db, user.id, name)
  name
}

export query is_secretary(user: User) -> Bool { user.role >= Role.secretary.rank() }
export query is_admin(user: User) -> Bool { user.role >= Role.admin.rank() }

// Leaving out one angler means nothing if one person can be several, so nobody joins by themselves.
// The page never calls this. It's here to tell any other caller why.
export mutation join(
  edit _: Session,
  name: UserName,
  email: Text,
  password: Password,
  code: Text?,
) by anyone {
  // Without these parameters, a call would be refused for its unknown fields instead.
  _ = (name, email, password, code)
  fail calls.forbidden("You need an invitation to join.")
}

export mutation sign_in(edit session: Session, email: Text, password: Password) by anyone {
  safe to repeat

  backend.sign_in(edit session, email, password, database)
}

export mutation change_password(
  edit session: Session,
  user: User,
  old_password: Password,
  new_password: Password,
) {
  backend.change_password(edit session, user, old_password, new_password, database, (_, _) => {})
}

// ## What the claims mean

spec fn may_be_called(db: State, member_id: Str, name: Str) -> Bool {
  (db.names.row(member_id) is some(own) and is_respelling(own, name))
    or (is_readable(name) and every id: Text { id == member_id or not db.is_called(id, name) })
}
