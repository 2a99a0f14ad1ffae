// Proves that a private note makes no difference to what anyone else is told, whatever their role.
// None of this runs.
import calls { Edit }
import server/backend { Now, Staff, User }
import server/private_rows { Private }
import ./account
import ./anglers
import ./changes
import ./derbies
import ./logbook
import ./notes
import ./results
import ./rows { Remark }
import ./standings
import ./state { State }
import ./team_standings
import ./team_targets
import ./vouching

// Every query that takes the State. Add a case for each new one.
pub type Query =
  | my_name
  | angler_page
  | my_bag
  | derby_list
  | derby_page
  | catch_list
  | catch_page
  | last_partner
  | note
  | tally
  | standings
  | records
  | team_standings
  | team_targets
  | inbox
  | change_list

// All that a query may be given. `id` is a catch's or an angler's.
pub data Arguments { now: Moment, derby_id: Text, id: Text, page: Int }

// What the angler does to the note on one of their catches. With no `text`, it's removed.
pub data Secret { derby_id: Text, catch_id: Text, text: Remark? }

pub fn no_query_gives_a_note_away(
  edit db: State,
  user: User,
  staff: Staff,
  query: Query,
  arguments: Arguments,
  secret: Secret,
) -> ProofOnly<Bool> fails nothing {
  claim result

  before = copy db
  if not change_anothers_note(edit db, user, secret) { return proof_only(true) }
  Arguments { now, derby_id, id, page } = arguments
  match query {
    :my_name => agree(before, db, it => account.my_name(user, it))
    :angler_page => agree(before, db, it => anglers.one(user, it, derby_id, id))
    :my_bag => agree(before, db, it => anglers.my_bag(user, it, derby_id))
    :derby_list => agree(before, db, it => derbies.list(user, it, now))
    :derby_page => agree(before, db, it => derbies.one(user, it, now, derby_id))
    :catch_list => agree(before, db, it => logbook.all(user, it, derby_id))
    :catch_page => agree(before, db, it => logbook.one(user, it, derby_id, id))
    :last_partner => agree(before, db, it => logbook.last_partner(user, it, derby_id))
    :note => agree(before, db, it => notes.mine(user, it, derby_id, id))
    :tally => agree(before, db, it => results.tally(staff, it, derby_id))
    :standings => agree(before, db, it => standings.all(user, it, derby_id))
    :records => agree(before, db, it => standings.records(user, it, derby_id))
    :team_standings => agree(before, db, it => team_standings.all(user, it, derby_id))
    :team_targets => agree(before, db, it => team_targets.of(user, it, derby_id, id))
    :inbox => agree(before, db, it => vouching.inbox(user, it, derby_id))
    :change_list => agree(before, db, it => changes.list(user, it, derby_id, page))
  }
}

// A save is refused if the note isn't as it was shown, so this rules out guessing at one that way.
pub fn saving_gives_no_note_away(
  edit db: State,
  user: User,
  derby_id: Text,
  id: Text,
  change: Edit<Remark>,
  secret: Secret,
) -> ProofOnly<Bool> fails nothing {
  claim result

  before = copy db
  if not change_anothers_note(edit db, user, secret) { return proof_only(true) }
  agree(before, db, it => {
    var draft = copy it

    // allow(lost-edit): only the reply is compared.
    notes.save(user, edit draft, derby_id, id, change)
  })
}

// Returns false, and changes nothing, unless the catch is someone else's.
fn change_anothers_note(edit db: State, user: User, secret: Secret) -> Bool {
  key = (secret.derby_id, secret.catch_id)
  saved = db.catches.get(key) else return false
  if saved.angler_id == user.id { return false }
  match secret.text {
    some(text) => db.notes.put(key, Private(saved.angler_id, text))
    none => db.notes.remove(key)
  }

  true
}

// A refusal can give a secret away too, so those are compared as well.
pub fn agree<T, E>(before: State, after: State, call: fn(State) -> T fails E) -> ProofOnly<Bool> {
  (first, second) = (outcome(() => call(before)), outcome(() => call(after)))
  proof_only(identical(first, second))
}

type Outcome<T, E> = replied(T) | refused(E)

fn outcome<T, E>(call: fn() -> T fails E) -> Outcome<T, E> {
  :replied(call() catch refusal { return :refused(refusal) })
}
