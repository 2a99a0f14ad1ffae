// An organizer makes a derby's results final, or reopens it.
import calls { Seen }
import server/backend { Staff, Tx }
import ../share/lateness { is_late }
import ./access
import ./bags
import ./changes
import ./rows { Derby }
import ./standings { Standing }
import ./state { State }
import ./team_standings { TeamStanding }

// An angler or a team that has first place.
pub data Winner { name: Text, total: Size }

// What an organizer agrees to: who wins, each angler's and each team's id and total, and how many
// fish would be left waiting, whether or not they name a partner yet. `late` counts the fish that
// were logged after fishing ended, and are in an angler's bag, a team's or both.
pub data Tally {
  winners: List<Winner>,
  winning_teams: List<Winner>,
  totals: List<(Text, Size)>,
  team_totals: List<(Text, Size)>,
  waiting: Int,
  late: Int,
}

export query tally(_: Staff, db: State, derby_id: Text) -> Tally {
  claim if succeeds { is_true(db, derby_id, result) }

  tally_of(db, derby_id)
}

fn tally_of(db: State, derby_id: Str) -> Tally {
  claim if succeeds { is_true(db, derby_id, result) }

  derby = access.derby(db, derby_id)
  everyone = standings.standings_of(db, derby_id)
  teams = team_standings.standings_of(db, derby_id, derby)
  (log, kept) = (bags.whole_log(db, derby_id), kept_ids(everyone, teams))
  Tally {
    winners: everyone
      .filter(it => it.place == 1)
      .map(it => Winner { name: it.angler.name, total: it.total }),
    winning_teams: teams
      .filter(it => it.place == 1)
      .map(it => Winner { name: it.name, total: it.total }),
    totals: everyone.map(it => (copy it.angler.id, it.total)),

    // These go by id, so that a new name doesn't change their order.
    team_totals: teams.map(it => (copy it.id, it.total)).sorted(),
    waiting: log.count(it => it.status([]) is :waiting | :needs_partner),
    late: log.count(it => is_late(it.saved.logged_at, derby.details.ends) and kept.has(it.id)),
  }
}

fn kept_ids(everyone: [Standing], teams: [TeamStanding]) -> Set<Text> {
  claim every id: Text { result.has(id) == is_in_a_bag(id, everyone, teams) }

  own = everyone.flat_map(it => it.bag.map(fish => copy fish.id))
  Set.of(own + teams.flat_map(it => it.bag.map(shared => copy shared.fish.id)))
}

export mutation finalize(_: Staff, edit db: State, edit tx: Tx, derby_id: Text, seen: Seen<Tally>) {
  claim if succeeds { is_true(old db, derby_id, seen.value) }

  derby = access.open_derby(db, derby_id)
  if derby.phase(tx.now) is not :weigh_in {
    fail calls.invalid("The results can't be final until fishing has ended.")
  }

  seen.check_unchanged(
    tally_of(db, derby_id),
    message: "The standings have just changed. Look at them again first.",
  )
  db.derbies.put(derby_id, Derby { ..derby, is_final: true })
  changes.record(edit db, tx, derby_id, :made_final)
}

export mutation reopen(_: Staff, edit db: State, edit tx: Tx, derby_id: Text) {
  derby = access.derby(db, derby_id)
  if not derby.is_final { return }
  db.derbies.put(derby_id, Derby { ..derby, is_final: false, was_reopened: true })
  changes.record(edit db, tx, derby_id, :reopened)
}

// ## What the claims mean

// It has both standings' winners and totals, and counts every fish that would lose its chance of an
// answer, and every late one that's in a bag.
spec fn is_true(db: State, derby_id: Str, shown: Tally) -> Bool {
  derby = db.derbies.row(derby_id) else return false
  everyone = standings.standings_of(db, derby_id)
  teams = team_standings.standings_of(db, derby_id, derby)
  shown.winners == everyone
      .filter(standing => standing.place == 1)
      .map(standing => Winner { name: standing.angler.name, total: standing.total })
    and shown.winning_teams == teams
      .filter(team => team.place == 1)
      .map(team => Winner { name: team.name, total: team.total })
    and shown.totals.size == everyone.size
    and (every at, (id, total) in shown.totals {
      id == everyone[at].angler.id and total == everyone[at].total
    })
    and is_permutation(shown.team_totals, teams.map(team => (team.id, team.total)))
    and shown.waiting == bags.whole_log(db, derby_id).count(entry => {
      bags.lacks_only_a_vouch(entry) and entry.saved.answer is :waiting
    })
    and shown.late == bags.whole_log(db, derby_id).count(entry => {
      entry.saved.logged_at is some(at)
        and at > derby.details.ends
        and is_in_a_bag(entry.id, everyone, teams)
    })
}

spec fn is_in_a_bag(id: Str, everyone: [Standing], teams: [TeamStanding]) -> Bool {
  (any standing in everyone {
    any fish in standing.bag { fish.id == id }
  })
    or any team in teams {
      any shared in team.bag { shared.fish.id == id }
    }
}
