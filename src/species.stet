// Organizers keep each derby's list of species.
import calls { Edit, Seen }
import server/backend { Staff, Tx }
import ../share/lengths { Length, Ruler }
import ./access
import ./changes
import ./derbies { ListedSpecies }
import ./names
import ./rows { Species, SpeciesDetails }
import ./state { State }

export mutation add(
  _: Staff,
  edit db: State,
  edit tx: Tx,
  derby_id: Text,
  details: SpeciesDetails,
) {
  id = tx.new_id()
  check_details(db, derby_id, id, details)
  db.species.insert((derby_id, id), Species { details })
  changes.record(edit db, tx, derby_id, :added_species(details))
}

export mutation update(
  _: Staff,
  edit db: State,
  edit tx: Tx,
  derby_id: Text,
  id: Text,
  change: Edit<SpeciesDetails>,
) -> SpeciesDetails {
  was = access.species(db, derby_id, id).details
  details = change.over(was)
  check_details(db, derby_id, id, details)
  db.species.put((derby_id, id), Species { details })
  if details.name != was.name or details.sizes != was.sizes {
    changes.record(edit db, tx, derby_id, :changed_species(was, details))
  }

  details
}

export mutation remove(
  _: Staff,
  edit db: State,
  edit tx: Tx,
  derby_id: Text,
  seen: Seen<ListedSpecies>,
) {
  id = seen.value.id
  _ = access.open_derby(db, derby_id)
  details = access.species(db, derby_id, id).details
  seen.check_unchanged(ListedSpecies { id, details })
  if db.catches.count_by(it => it.species, (derby_id, id)) > 0 {
    fail calls.invalid("That species has catches, so it has to stay on the list.")
  }

  db.species.remove((derby_id, id))
  changes.record(edit db, tx, derby_id, :removed_species(details))
}

fn check_details(db: State, derby_id: Str, id: Str, details: SpeciesDetails) {
  ruler = access.open_derby(db, derby_id).details.ruler
  check_on_ruler(ruler, details.sizes.minimum, "sizes.minimum")
  check_on_ruler(ruler, details.sizes.trophy, "sizes.trophy")
  others = db.species.all()
    .under(derby_id)
    .to_list()
    .filter_map(((key, other)) => if key.1 != id { copy other.details.name } else { none })

  // Its saved name may stay, so that its lengths can be edited without renaming it.
  saved = db.species.get((derby_id, id))?.details.name
  refusal =
    names.refusal(details.name, others, "That species is already on the list.", may_keep: saved)
  if refusal is some(reason) { fail calls.invalid(reason, field: "name") }
}

pub fn check_on_ruler(ruler: Ruler, length: Length, field: Str) {
  if not ruler.has_mark_at(length) {
    fail calls.invalid("This derby measures in steps of {ruler.step_text()}.", field: field)
  }
}
