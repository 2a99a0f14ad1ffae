// Proves that teams make no difference to an angler's own figures. None of this runs.
import server/backend { User }
import ./anglers
import ./logbook
import ./privacy { agree }
import ./rows { Derby, Team }
import ./standings
import ./state { State }

// The queries that give an angler's bag, total, place or targets, or a catch's badge.
pub type Query = standings | angler_page | my_bag | catch_list

// Any teams and settings can be reached by these steps. With no `team`, it's deleted.
pub type Step =
  | save_team(derby_id: Text, id: Text, team: Team?)
  | set_vouching(derby_id: Text, teammates_may_vouch: Bool)

pub fn teams_change_no_anglers_figures(
  edit db: State,
  user: User,
  query: Query,
  derby_id: Text,
  angler_id: Text,
  step: Step,
) -> ProofOnly<Bool> fails nothing {
  claim result

  before = copy db
  take_step(edit db, step)
  match query {
    :standings => agree(before, db, it => standings.all(user, it, derby_id))
    :angler_page => agree(before, db, it => anglers.one(user, it, derby_id, angler_id))
    :my_bag => agree(before, db, it => anglers.my_bag(user, it, derby_id))
    :catch_list => agree(before, db, it => logbook.all(user, it, derby_id))
  }
}

fn take_step(edit db: State, step: Step) {
  match step {
    :save_team(derby_id, id, some(team)) => db.teams.put((derby_id, id), team)
    :save_team(derby_id, id, none) => db.teams.remove((derby_id, id))
    :set_vouching(derby_id, teammates_may_vouch) => {
      derby = db.derbies.get(derby_id) else return
      db.derbies.put(derby_id, Derby { ..derby, teammates_may_vouch })
    }
  }
}
