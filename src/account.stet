// Joining, signing in, and a user's own account.
import calls { Edit }
import error
import unicode
import server/backend { Password, Session, User }
import ../share/joining { anyone_may_join }
import ./access
import ./account_mail
import ./roles { Role }
import ./rows
import ./state { database, State }

pub type UserName = rows.UserName

pub fn name_of(db: State, user_id: Str) -> Text { db.names.get(user_id) else "" }

const name_is_taken: Literal = "Someone has that name already. Add an initial or a nickname."

// Anglers pick their partner by name, and the standings show nothing else, so no two may share one.
pub fn set_name(edit db: State, user_id: Str, name: UserName) {
  if is_taken(db, user_id, name) { fail calls.invalid(name_is_taken) }
  db.names.put(user_id, name)
}

// For someone who isn't there to choose another name. They get the first that's free of "Admin",
// "Admin 2", "Admin 3" and so on.
pub fn name_an_admin(edit db: State, user_id: Str) {
  var name: UserName = "Admin", number = 1
  while is_taken(db, user_id, name) {
    number += 1
    name = "Admin {number}"
  }

  db.names.put(user_id, name)
}

fn is_taken(db: State, user_id: Str, name: Str) -> Bool {
  name_key = unicode.name_key(name)
  db.names.all()
    .to_list()
    .any(((id, other)) => id != user_id and unicode.name_key(other) == name_key)
}

export query my_name(user: User, db: State) -> UserName {
  db.names.get(user.id) else panic("every account is given a name")
}

export mutation rename(user: User, edit db: State, change: Edit<UserName>) -> UserName {
  name = change.over(my_name(user, db))
  set_name(edit db, user.id, name)
  name
}

export query is_organizer(user: User) -> Bool { access.is_organizer(user) }
export query is_admin(user: User) -> Bool { user.role >= Role.admin.rank() }

// The page calls this twice: the first call mails a code, and the second brings it. Without that, a
// stranger could take someone's address, and be given their records by an organizer who goes by it.
// The function that's passed last runs in the transaction that adds the user. It can refuse them or
// save rows.
export mutation join(
  edit session: Session,
  name: UserName,
  email: Text,
  password: Password,
  code: Text?,
) by anyone {
  safe to repeat

  if not anyone_may_join { fail calls.forbidden("You need an invitation to join.") }
  account_mail.check_can_send()
  backend.sign_up_with_code(edit session, email, password, code, database, (draft, user) => {
    set_name(edit draft.state, user.id, name) catch _ { fail error.bad_request("{name_is_taken}") }
  })
}

export mutation sign_in(edit session: Session, email: Text, password: Password) by anyone {
  safe to repeat

  backend.sign_in(edit session, email, password, database)
}

export mutation change_password(
  edit session: Session,
  user: User,
  old_password: Password,
  new_password: Password,
) {
  backend.change_password(edit session, user, old_password, new_password, database, (_, _) => {})
}
