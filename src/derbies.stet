// The derbies, as everyone sees them.
import unicode
import server/backend { Now, User }
import ./access
import ./account
import ./names
import ./rows { DerbyDetails, Phase, Shape, SpeciesDetails, TeamDetails }
import ./state { State }
import ./vouching

pub data DerbySummary {
  key id: Text,
  details: DerbyDetails,
  phase: Phase,
  shapes: List<Shape>,
  angler_count: Int,
  is_entered: Bool,
  to_vouch: Int,
}

// Gives what is on now, then what is coming up, and then the past. Within each, the derby that
// starts nearest to now comes first.
export query list(user: User, db: State, now: Now) -> List<DerbySummary> {
  var summaries = db.derbies.all().map(row => {
    (id, derby) = (row.key(), row.value())
    DerbySummary {
      id,
      details: derby.details,
      phase: derby.phase(now),
      shapes: species_of(db, id).map(listed => listed.details.shape),
      angler_count: db.entries.count_under(id),
      is_entered: db.entries.has((id, user.id)),
      to_vouch: vouching.waiting_for(db, id, user.id).size,
    }
  })

  summaries.sort_by(it => (urgency(it.phase), (it.details.starts.ms() - now.ms()).abs()))
  summaries
}

table urgency(phase: Phase) -> Int {
  :fishing  => 0
  :weigh_in => 1
  :upcoming => 2
  :final    => 3
}

pub data ListedSpecies { key id: Text, details: SpeciesDetails }

pub data ListedTeam { key id: Text, details: TeamDetails }

pub data Angler { key id: Text, name: Text }

pub data DerbyPage {
  id: Text,
  details: DerbyDetails,
  phase: Phase,
  was_reopened: Bool,
  species: List<ListedSpecies>,
  anglers: List<Angler>,
  teams: List<ListedTeam>,
  teammates_may_vouch: Bool,
  my_id: Text,
  is_entered: Bool,
  to_vouch: Int,
  may_organize: Bool,
}

export query one(user: User, db: State, now: Now, id: Text) -> DerbyPage {
  derby = access.derby(db, id)
  DerbyPage {
    id,
    details: derby.details,
    phase: derby.phase(now),
    was_reopened: derby.was_reopened,
    species: species_of(db, id),
    anglers: anglers_of(db, id),
    teams: teams_of(db, id),
    teammates_may_vouch: derby.teammates_may_vouch,
    my_id: user.id,
    is_entered: db.entries.has((id, user.id)),
    to_vouch: vouching.waiting_for(db, id, user.id).size,
    may_organize: access.is_organizer(user),
  }
}

// Gives them in the order that they were listed.
pub fn species_of(db: State, derby_id: Str) -> List<ListedSpecies> {
  claim every listed in result {
    db.species.row((derby_id, listed.id))?.details == listed.details
  }

  claim every id: Text {
    if db.species.row((derby_id, id)) is not none {
      any listed in result { listed.id == id }
    }
  }

  db.species.all()
    .under(derby_id)
    .to_list()
    .map(((key, species)) => ListedSpecies { id: key.1, details: species.details })
}

// Gives them in the order of their names.
pub fn teams_of(db: State, derby_id: Str) -> List<ListedTeam> {
  claim every listed in result {
    db.teams.row((derby_id, listed.id))?.details == listed.details
  }

  claim every id: Text {
    if db.teams.row((derby_id, id)) is not none {
      any listed in result { listed.id == id }
    }
  }

  claim result.all_distinct(listed => listed.id)

  db.teams.all()
    .under(derby_id)
    .to_list()
    .map(((key, team)) => ListedTeam { id: key.1, details: team.details })
    .sorted_by(it => names.key(it.details.name))
}

pub fn angler(db: State, id: Str) -> Angler {
  claim result.id == id and is_named_truly(db, result)

  Angler { id, name: account.name_of(db, id) }
}

pub spec fn is_named_truly(db: State, shown: Angler) -> Bool {
  if db.names.row(shown.id) is some(name) { shown.name == name }
}

// Gives them in the order of their names.
pub fn anglers_of(db: State, derby_id: Str) -> List<Angler> {
  claim every it in result {
    db.entries.row((derby_id, it.id)) is not none and it == angler(db, it.id)
  }

  claim every id: Text {
    if db.entries.row((derby_id, id)) is not none {
      any it in result { it.id == id }
    }
  }

  claim result.all_distinct(it => it.id)

  entered = db.entries.all().under(derby_id).keys().map(key => angler(db, key.1))
  entered.sorted_by(it => unicode.name_key(it.name))
}
