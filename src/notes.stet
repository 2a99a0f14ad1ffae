// An angler's private note on a catch, for the spot and the lure.
import calls { Edit }
import server/backend { User }
import server/private_rows { Private }
import ./access
import ./rows { Remark }
import ./state { State }

// Gives none if the catch isn't the user's.
export query mine(user: User, db: State, derby_id: Text, id: Text) -> Remark? {
  access.own_note(db, user, derby_id, id)
}

export mutation save(
  user: User,
  edit db: State,
  derby_id: Text,
  id: Text,
  change: Edit<Remark>,
) -> Remark {
  saved = access.own_note(db, user, derby_id, id)
    else fail calls.forbidden("You can only keep notes on your own catches.")
  note = change.over(saved)
  db.notes.put((derby_id, id), Private(user.id, note))
  note
}
