// Joining, signing in, and a user's own account.
import calls { Edit }
import server/backend { Password, Session, Tx, User }
import ./access
import ./account_mail
import ./names
import ./roles { Role }
import ./state { database, State }
import ./texts

pub type UserName = texts.UserName

pub fn name_of(db: State, user_id: Str) -> Text { db.names.get(user_id) else "" }

pub data Me { name: UserName, is_host: Bool }

export query me(user: User, db: State) -> Me {
  Me { name: own_name(db, user), is_host: access.is_host(user) }
}

// This is false on a server that was started with no settings, where a newcomer would wait in vain.
export query club_has_host(_user: User) -> Bool {
  database.members().list().items.any(member => member.role >= Role.host.rank())
}

export mutation rename(user: User, edit db: State, edit tx: Tx, name: Edit<UserName>) -> UserName {
  // Nobody can be taken for anyone whom they couldn't be before.
  claim every id: Text, other_id: Text {
    if names.clash(db, tx.members, id, other_id) { names.clash(old db, tx.members, id, other_id) }
  }

  new_name = names.entered(name.over(own_name(db, user)))

  // This doesn't go by `user.role`, since a host may have let them in while the call was waiting.
  names.change(edit db, tx.members, user.id, new_name)
  new_name
}

fn own_name(db: State, user: User) -> UserName {
  db.names.get(user.id) else panic("every account is saved with a name")
}

// The page calls this twice: the first call mails a code, and the second brings it. Without that, a
// stranger could take someone's address, and be let in by a host who goes by it. The
// function that's passed last runs in the transaction that adds the user. It can refuse them or
// save rows.
export mutation join(
  edit session: Session,
  name: UserName,
  email: Text,
  password: Password,
  code: Text?,
) by anyone {
  safe to repeat

  new_name = names.entered(name)
  account_mail.check_can_send()
  backend.sign_up_with_code(edit session, email, password, code, database, (draft, user) => {
    draft.state.names.insert(user.id, new_name)
  })
}

export mutation sign_in(edit session: Session, email: Text, password: Password) by anyone {
  safe to repeat

  backend.sign_in(edit session, email, password, database)
}

export mutation change_password(
  edit session: Session,
  user: User,
  old_password: Password,
  new_password: Password,
) {
  backend.change_password(edit session, user, old_password, new_password, database, (_, _) => {})
}
