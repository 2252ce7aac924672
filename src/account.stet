// Joining, signing in, and a user's own account.
import calls
import server/backend { Password, Session, User }
import ./account_mail
import ./roles { Role }
import ./state { database, State }
import ./visible

pub type UserName = state.UserName

pub fn name_of(db: State, user_id: Str) -> Text { db.names.get(user_id) else "" }

pub fn check_name(name: Str) {
  visible.check(name, "name", "Enter a name of up to 100 characters.")
}

pub data Me { name: Text, is_warden: Bool, is_coordinator: Bool, household_id: Text? }

export query me(user: User, db: State) -> Me {
  Me {
    name: name_of(db, user.id),
    is_warden: roles.is_warden(user.role),
    is_coordinator: user.role >= Role.coordinator.rank(),
    household_id: if db.has_household(state.viewer(user)) { user.id } else { none },
  }
}

// The page calls this twice: the first call mails a code, and the second brings it. Without that, a
// stranger could take someone's address, and be given their records by wardens who go by it. The
// function that's passed last runs in the transaction that adds the user. It can refuse them or
// save rows.
export mutation join(
  edit session: Session,
  name: UserName,
  email: Text,
  password: Password,
  code: Text?,
) by anyone {
  safe to repeat

  check_name(name)
  account_mail.check_can_send()
  backend.sign_up_with_code(edit session, email, password, code, database, (draft, user) => {
    draft.state.names.insert(user.id, name)
  })
}

export mutation sign_in(edit session: Session, email: Text, password: Password) by anyone {
  safe to repeat

  backend.sign_in(edit session, email, password, database)
}

export mutation change_password(
  edit session: Session,
  user: User,
  old_password: Password,
  new_password: Password,
) {
  backend.change_password(edit session, user, old_password, new_password, database, (_, _) => {})
}
