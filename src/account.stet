// Joining, signing in, and a user's own account.
import calls { Edit }
import server/backend { Password, Session, User }
import server/members { Members }
import ../share/joining { anyone_may_join }
import ./account_mail
import ./roles
import ./state { State, UserName, database }

pub fn name_of(db: State, user_id: Str) -> UserName { db.names.get(user_id) else "Someone" }

pub fn is_disabled(accounts: Members, user_id: Str) -> Bool {
  accounts.get(user_id)?.disabled == true
}

pub data Me { id: Text, name: UserName, is_coordinator: Bool }

export query me(user: User, db: State) -> Me {
  Me {
    id: user.id,
    name: name_of(db, user.id),
    is_coordinator: roles.with_rank(user.role) is :coordinator,
  }
}

export mutation rename(user: User, edit db: State, name: Edit<UserName>) -> UserName {
  new_name = name.over(name_of(db, user.id))
  db.names.put(user.id, new_name)
  new_name
}

// The page calls this twice: the first call mails a code, and the second brings it. Without that, a
// stranger could take a colleague's address, which coordinators go by. The name is saved in the
// transaction that adds the user.
export mutation join(
  edit session: Session,
  name: UserName,
  email: Text,
  password: Password,
  code: Text?,
) by anyone {
  safe to repeat

  if not anyone_may_join { fail calls.forbidden("You need an invitation to join.") }
  account_mail.check_can_send()
  backend.sign_up_with_code(edit session, email, password, code, database, (draft, user) => {
    draft.state.names.insert(user.id, name)
  })
}

export mutation sign_in(edit session: Session, email: Text, password: Password) by anyone {
  safe to repeat

  backend.sign_in(edit session, email, password, database)
}

export mutation change_password(
  edit session: Session,
  user: User,
  old_password: Password,
  new_password: Password,
) {
  backend.change_password(edit session, user, old_password, new_password, database, (_, _) => {})
}
