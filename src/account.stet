// Joining, signing in, and a user's own account.
import calls { Edit }
import server/backend { Password, Session, Tx, User }
import ../share/joining { anyone_may_join }
import ./access
import ./account_mail
import ./state { database, Gardener, State }

pub type UserName = state.UserName

// The page goes by this to offer only what the server would allow.
pub data Me { name: UserName, is_steward: Bool, is_admin: Bool }

pub fn name_of(db: State, user_id: Str) -> UserName {
  db.gardeners.get(user_id)?.name else "Someone"
}

export query me(user: User, db: State) -> Me {
  Me {
    name: name_of(db, user.id),
    is_steward: access.is_at_least(user, :steward),
    is_admin: access.is_at_least(user, :admin),
  }
}

export mutation rename(_: User, edit db: State, edit tx: Tx, change: Edit<UserName>) -> UserName {
  gardener = db.gardeners.get(tx.user_id) else panic("every account has a gardener")
  name = change.over(gardener.name)
  db.gardeners.put(tx.user_id, Gardener { ..gardener, name })
  name
}

// The page calls this twice: the first call mails a code, and the second brings it. Without that, a
// stranger could take someone's address, and be given their records by stewards who go by it. The
// function that's passed last runs in the transaction that adds the user. It can refuse them or
// save rows.
export mutation join(
  edit session: Session,
  name: UserName,
  email: Text,
  password: Password,
  code: Text?,
) by anyone {
  safe to repeat

  if not anyone_may_join { fail calls.forbidden("You need an invitation to join.") }
  account_mail.check_can_send()
  backend.sign_up_with_code(edit session, email, password, code, database, (draft, user) => {
    draft.state.gardeners.insert(user.id, Gardener {
      name,
      joined: draft.tx.now,
      takes_part: false,
      admitted: :not_yet,
    })
  })
}

export mutation sign_in(edit session: Session, email: Text, password: Password) by anyone {
  safe to repeat

  backend.sign_in(edit session, email, password, database)
}

export mutation change_password(
  edit session: Session,
  user: User,
  old_password: Password,
  new_password: Password,
) {
  backend.change_password(edit session, user, old_password, new_password, database, (_, _) => {})
}
