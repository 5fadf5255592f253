// Joining, signing in, and a user's own account.
import calls
import server/backend { Password, Session, User }
import ../share/joining { anyone_may_join }
import ./access
import ./account_mail
import ./roles { Role }
import ./state { database, State }

pub type UserName = state.UserName

pub fn name_of(db: State, user_id: Str) -> Text { db.names.get(user_id) else "" }

// `newcomers` is how many are waiting for this member to let them in.
pub data Me { name: Text, is_coach: Bool, is_admin: Bool, newcomers: Int }

export query me(user: User) -> Me {
  member = access.member(user)
  Me {
    name: name_of(database.state(), member.id),
    is_coach: member.is_coach,
    is_admin: user.role >= Role.admin.rank(),
    newcomers: if member.is_coach { count_newcomers() } else { 0 },
  }
}

fn count_newcomers() -> Int {
  database.members().list().items.count(it => it.role == Role.newcomer.rank() and not it.disabled)
}

export query my_name(user: User, db: State) -> Text { name_of(db, user.id) }
export query is_newcomer(user: User) -> Bool { user.role == Role.newcomer.rank() }

// The page calls this twice: the first call mails a code, and the second brings it. Without that, a
// stranger could take someone's address, and be let in by a coach who goes by it.
export mutation join(
  edit session: Session,
  name: UserName,
  email: Text,
  password: Password,
  code: Text?,
) by anyone {
  safe to repeat

  if not anyone_may_join { fail calls.forbidden("You need an invitation to join.") }
  account_mail.check_can_send()
  backend.sign_up_with_code(edit session, email, password, code, database, (draft, user) => {
    draft.state.names.insert(user.id, name)
  })
}

export mutation sign_in(edit session: Session, email: Text, password: Password) by anyone {
  safe to repeat

  backend.sign_in(edit session, email, password, database)
}

export mutation change_password(
  edit session: Session,
  user: User,
  old_password: Password,
  new_password: Password,
) {
  backend.change_password(edit session, user, old_password, new_password, database, (_, _) => {})
}
