// Joining, signing in, and a user's own account.
import calls
import server/backend { Password, Session, User }
import ./account_mail
import ./roles { Role }
import ./state { database, State }

pub type UserName = state.UserName

pub fn name_of(db: State, user_id: Str) -> Text { db.names.get(user_id) else "" }

pub data Profile { name: Text, is_moderator: Bool, is_admin: Bool }

// Returns none to a visitor.
export query me(user: User?, db: State) -> Profile? by anyone {
  known = try user
  Profile {
    name: name_of(db, known.id),
    is_moderator: known.role >= Role.moderator.rank(),
    is_admin: known.role >= Role.admin.rank(),
  }
}

export query my_name(user: User, db: State) -> Text { name_of(db, user.id) }

pub const ascii_only = "An email address has to be plain ASCII. A domain with other letters can be given in its “xn--” spelling."

pub fn check_new_address(email: Str) {
  claim succeeds == email.bytes.is_ascii()

  if not email.bytes.is_ascii() { fail calls.invalid(ascii_only, field: "email") }
}

// The page calls this twice: the first call mails a code, and the second brings it. Without that, a
// stranger could take someone's address, or make up enough addresses to move a front. The name is
// saved in the change that adds the account, which is how `State.rules` finds it.
export mutation join(
  edit session: Session,
  name: UserName,
  email: Text,
  password: Password,
  code: Text?,
) by anyone {
  safe to repeat

  check_new_address(email)
  account_mail.check_can_send()
  backend.sign_up_with_code(edit session, email, password, code, database, (draft, user) => {
    draft.state.names.insert(user.id, name)
  })
}

export mutation sign_in(edit session: Session, email: Text, password: Password) by anyone {
  safe to repeat

  backend.sign_in(edit session, email, password, database)
}

export mutation change_password(
  edit session: Session,
  user: User,
  old_password: Password,
  new_password: Password,
) {
  backend.change_password(edit session, user, old_password, new_password, database, (_, _) => {})
}
