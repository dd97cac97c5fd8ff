// Signing in, and a user's own account. Accounts come from the invitations in people.stet.
import calls
import server/backend { Password, Session, User }
import ../share/condenser { Name }
import ./roles
import ./roles { Role }
import ./state { database, State }

pub type UserName = Name

pub fn name_of(db: State, user_id: Str) -> Text { db.names.get(user_id) else "" }

pub data Profile { name: Text, role: Role, works_for_firm: Bool }

export query me(user: User, db: State) -> Profile {
  Profile {
    name: name_of(db, user.id),
    role: roles.with_rank(user.role),
    works_for_firm: roles.works_for_firm(user.role),
  }
}

// Nobody can sign themselves up, so the page never calls this. It tells any other caller why not.
export mutation join(
  edit _: Session,
  name: UserName,
  email: Text,
  password: Password,
  code: Text?,
) by anyone {
  safe to repeat

  // The parameters stay, so that a call which has them gets this answer.
  _ = (name, email, password, code)
  fail calls.forbidden("You need an invitation to join.")
}

export mutation sign_in(edit session: Session, email: Text, password: Password) by anyone {
  safe to repeat

  backend.sign_in(edit session, email, password, database)
}

export mutation change_password(
  edit session: Session,
  user: User,
  old_password: Password,
  new_password: Password,
) {
  backend.change_password(edit session, user, old_password, new_password, database, (_, _) => {})
}
