// What the server saves, and the rules that it follows. Rows are held in memory, and each change is
// synced to a log on disk before the reply is sent.
import server/members
import server/saved_state
import server/store
import ./roles { Role }
import ./rows { Derby, Species, UserName }

pub type State {
  // By user id. Show these to others, and not email addresses.
  pub names: store.Table<Text, UserName> = store.Table(),
  pub derbies: store.Table<Text, Derby> = store.Table(),  // by id

  // The keys below begin with the derby's id.
  pub species: store.Table<(Text, Text), Species> = store.Table(),  // and its own
  pub entries: store.Table<(Text, Text), Moment> = store.Table(),   // and the angler's
}

pub State is store.Tables

pub const database = saved_state.Database<State>.new()

// Users sign in with an email address that they've shown is theirs. Their session is in a cookie.
pub const store_options: saved_state.Options = saved_state.Options {
  members: members.Options {
    token_transport: :cookie,
    names: :confirmed_emails,
    // So that an admin who leaves can be removed by another.
    top_role: Role.admin.rank(),
  },
}

pub State is saved_state.Stored {
  keeps_members = true
  keeps_jobs = true
  staff_role = Role.organizer.rank()  // The lowest rank for an export that takes `Staff`.

  // This runs after every change, whichever mutation, job or sign-up made it. If a rule is broken,
  // nothing is saved.
  fn rules(before: State, after: State, edit tx: saved_state.Tx) {
    State { names, derbies, species, entries } = after
    is_organizer = tx.role >= Role.organizer.rank()

    only_own_name = names.all_changes(before.names, (member_id, _, _) => member_id == tx.user_id)
    tx.guard_rule("only an organizer can set someone else's name", only_own_name or is_organizer)

    set_up_by_organizer = derbies.all_changes(before.derbies, (_, _, _) => is_organizer)
      and species.all_changes(before.species, (_, _, _) => is_organizer)
    kept_set_up = tx.keeps_rule("only an organizer sets up a derby", set_up_by_organizer)
    proved require kept_set_up

    enters_self = entries.all_changes(before.entries, (key, _, entry) => {
      key.1 == tx.user_id or (entry is none and is_organizer)
    })

    kept_enters_self = tx.keeps_rule("nobody is entered by someone else", enters_self)
    proved require kept_enters_self
  }
}
