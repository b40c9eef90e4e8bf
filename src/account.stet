// Signing in, and a user's own account.
import calls { Edit }
import server/backend { Password, Session, Tx, User }
import ./access
import ./roles { Role }
import ./state { database, State }
import ./teammate { Teammate }

pub type UserName = teammate.UserName

pub data Me { name: UserName, is_lead: Bool, is_admin: Bool }

export query me(user: User, db: State) -> Me {
  Me {
    name: access.own_teammate(db, user).name,
    is_lead: roles.is_lead(user.role),
    is_admin: user.role >= Role.admin.rank(),
  }
}

export mutation rename(edit db: State, edit tx: Tx, name: Edit<UserName>) -> UserName {
  saved = db.teammates.get(tx.user_id) else panic("every account is saved with its teammate")
  new_name = name.over(saved.name)
  db.teammates.put(tx.user_id, Teammate { ..saved, name: new_name })
  new_name
}

export mutation sign_in(edit session: Session, email: Text, password: Password) by anyone {
  safe to repeat

  backend.sign_in(edit session, email, password, database)
}

export mutation change_password(
  edit session: Session,
  user: User,
  old_password: Password,
  new_password: Password,
) {
  backend.change_password(edit session, user, old_password, new_password, database, (_, _) => {})
}
