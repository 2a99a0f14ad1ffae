// Who may do what. Queries and mutations get their rows from these functions, and don't test the
// user themselves. What's only for organizers takes `Staff`, which refuses everyone else.
import calls
import server/backend { User }
import server/private_rows { Private }
import ./roles { Role }
import ./rows { Catch, Derby, Remark, Species, Team }
import ./state { State }

// Everyone who is signed in may see every derby.
pub fn derby(db: State, id: Str) -> Derby {
  db.derbies.get(id) else fail calls.not_found("There's no such derby. It may have been deleted.")
}

// For a change to a derby or to anything in it.
pub fn open_derby(db: State, id: Str) -> Derby {
  found = derby(db, id)
  if found.is_final {
    fail calls.invalid("This derby's results are final, so it can't change.")
  }

  found
}

pub fn species(db: State, derby_id: Str, id: Str) -> Species {
  db.species.get((derby_id, id)) else fail calls.invalid("That species is no longer on the list.")
}

// For a change to a team.
pub fn open_team(db: State, derby_id: Str, id: Str) -> Team {
  _ = open_derby(db, derby_id)
  db.teams.get((derby_id, id)) else fail calls.invalid("That team has been deleted.")
}

pub fn is_organizer(user: User) -> Bool { user.role >= Role.organizer.rank() }

pub fn check_may_withdraw(user: User, angler_id: Str) {
  if user.id != angler_id and not is_organizer(user) {
    fail calls.forbidden("Only an organizer can remove someone else.")
  }
}

// Everyone who is signed in may see every catch.
pub fn any_catch(db: State, derby_id: Str, id: Str) -> Catch {
  db.catches.get((derby_id, id))
    else fail calls.not_found("There's no such catch. It may have been deleted.")
}

// Gives the note on one of the user's own catches, which is blank until they write one. It's none
// for anyone else's catch.
pub fn own_note(db: State, user: User, derby_id: Str, id: Str) -> Remark? {
  if db.catches.get((derby_id, id))?.angler_id != user.id { return none }
  stored = db.notes.get((derby_id, id)) else return ""
  read_note(user, stored)
}

// This is the only way to look inside a saved note, as main.stet claims.
pub fn read_note(user: User, stored: Private<Remark>) -> Remark? {
  claim if result is not none { stored.owner == user.id }

  stored.read(private_rows.read_as(user.id))
}

pub type CatchAction = change | delete | answer | rule

// Returns the catch if `user` may do `action` to it.
pub fn catch_for(db: State, user: User, derby_id: Str, id: Str, action: CatchAction) -> Catch {
  _ = open_derby(db, derby_id)
  saved = any_catch(db, derby_id, id)
  if refusal(user, saved, action) is some(reason) { fail calls.forbidden(reason) }
  saved
}

// Says why `user` may not do `action` to this catch, or gives none if they may. The queries ask
// this too, so the page offers only what the server would allow.
pub fn refusal(user: User, saved: Catch, action: CatchAction) -> Str? {
  claim if action is :answer | :rule and saved.angler_id == user.id { result is not none }
  claim if action is :answer
      and saved.report.partner_id == user.id
      and saved.disqualification is none {
    result is none
  }

  catch_rules(
    action,
    part_in(user, saved),
    is_disqualified: saved.disqualification is not none,
    has_dispute: saved.has_dispute(),
    is_organizer: is_organizer(user),
  )
}

type Part = angler | partner | onlooker

fn part_in(user: User, saved: Catch) -> Part {
  if saved.angler_id == user.id { return :angler }
  if saved.report.partner_id == user.id { :partner } else { :onlooker }
}

// The first row that matches wins.
table catch_rules(
  action: CatchAction,
  part: Part,
  is_disqualified: Bool,
  has_dispute: Bool,
  is_organizer: Bool,
) -> Str? {
  :change or :delete            | :partner or :onlooker | _     | _    | _     => "That isn't your fish."
  :answer                       | :angler               | _     | _    | _     => "You can't vouch for your own fish."
  :answer                       | :onlooker             | _     | _    | _     => "Only the partner who's named can answer for it."
  :change or :delete or :answer | _                     | true  | _    | _     => "That fish has been disqualified."
  :delete                       | _                     | false | true | _     => "That fish has a dispute, so it can't be deleted."
  :change or :delete or :answer | _                     | false | _    | _     => none
  :rule                         | _                     | _     | _    | false => "Only an organizer can rule on a fish."
  :rule                         | :angler               | _     | _    | true  => "You can't rule on your own fish."
  :rule                         | _                     | _     | _    | true  => none
}
