// Joining, signing in, and a user's own account.
import calls { Edit }
import error
import server/backend { Password, Session, User }
import ../share/joining { anyone_may_join }
import ./access
import ./account_mail
import ./names
import ./roles { Role }
import ./rows
import ./state { database, State }

pub type UserName = rows.UserName

pub fn name_of(db: State, user_id: Str) -> Text { db.names.get(user_id) else "" }

pub fn set_name(edit db: State, user_id: Str, name: UserName) {
  if refusal(db, user_id, name) is some(reason) { fail calls.invalid(reason) }
  db.names.put(user_id, name)
}

// For someone who isn't there to choose another name. They get the first that's free of "Admin",
// "Admin 2", "Admin 3" and so on.
pub fn name_an_admin(edit db: State, user_id: Str) {
  var name: UserName = "Admin", number = 1
  while refusal(db, user_id, name) is not none {
    number += 1
    name = "Admin {number}"
  }

  db.names.put(user_id, name)
}

// Anglers pick their partner by name, and the standings show nothing else, so no two may look
// alike. Even their saved name is refused if it's hidden, since no other edit depends on saving it.
fn refusal(db: State, user_id: Str, name: Str) -> Literal? {
  others = db.names.all()
    .to_list()
    .filter_map(((id, other)) => if id != user_id { copy other } else { none })
  names.refusal(name, others, "Someone has that name already. Add an initial or a nickname.")
}

export query my_name(user: User, db: State) -> UserName {
  db.names.get(user.id) else panic("every account is given a name")
}

export mutation rename(user: User, edit db: State, change: Edit<UserName>) -> UserName {
  name = change.over(my_name(user, db))
  set_name(edit db, user.id, name)
  name
}

export query is_organizer(user: User) -> Bool { access.is_organizer(user) }
export query is_admin(user: User) -> Bool { user.role >= Role.admin.rank() }

// The page calls this twice: the first call mails a code, and the second brings it. Without that, a
// stranger could take someone's address, and be given their records by an organizer who goes by it.
// The function that's passed last runs in the transaction that adds the user. It can refuse them or
// save rows.
export mutation join(
  edit session: Session,
  name: UserName,
  email: Text,
  password: Password,
  code: Text?,
) by anyone {
  safe to repeat

  if not anyone_may_join { fail calls.forbidden("You need an invitation to join.") }
  account_mail.check_can_send()
  backend.sign_up_with_code(edit session, email, password, code, database, (draft, user) => {
    if refusal(draft.state, user.id, name) is some(reason) { fail error.bad_request("{reason}") }
    draft.state.names.put(user.id, name)
  })
}

export mutation sign_in(edit session: Session, email: Text, password: Password) by anyone {
  safe to repeat

  backend.sign_in(edit session, email, password, database)
}

export mutation change_password(
  edit session: Session,
  user: User,
  old_password: Password,
  new_password: Password,
) {
  backend.change_password(edit session, user, old_password, new_password, database, (_, _) => {})
}
