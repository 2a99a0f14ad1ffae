// The rules that every change to the saved data has to keep. state.stet names and enforces them.
// Mutations make their own checks first, so that they can say what's wrong.
import ./names
import ./rows { Catch, Deed, Derby, Report, Roster, RuledFish, Team, TeamDetails }
import ./state { State }

// Who is making the change.
pub data Actor { id: Text, is_organizer: Bool }

// ## People

pub fn own_names(before: State, after: State, by: Actor) -> Bool {
  after.names.all_changes(before.names, (id, _, _) => id == by.id or by.is_organizer)
}

pub fn names_are_unique(before: State, after: State) -> Bool {
  after.names.all_changes(before.names, (id, _, now) => {
    name_key = names.key(now else return true)
    after.names.all()
      .to_list()
      .all(((other_id, other)) => other_id == id or names.key(other) != name_key)
  })
}

pub fn names_are_visible(before: State, after: State) -> Bool {
  after.names.all_changes(before.names, (_, _, now) => names.is_visible(now else return true))
}

// ## Derbies, their species and their entries

pub fn set_up_by_organizers(before: State, after: State, by: Actor) -> Bool {
  after.derbies.all_changes(before.derbies, (_, _, _) => by.is_organizer)
    and after.species.all_changes(before.species, (_, _, _) => by.is_organizer)
}

// Lengths are saved as plain numbers, so a new ruler could turn a vouched 18 inches into 18 cm.
pub fn rulers_stay(before: State, after: State) -> Bool {
  after.derbies.all_changes(before.derbies, (id, was, now) => match (was, now) {
    (some(a), some(b)) => a.details.ruler == b.details.ruler or before.species.count_under(id) == 0
    else => true
  })
}

// A species that was listed twice would have four places in a bag.
pub fn species_are_unique(before: State, after: State) -> Bool {
  after.species.all_changes(before.species, (key, _, now) => {
    name_key = names.key(now?.details.name else return true)
    after.species.all()
      .under(key.0)
      .to_list()
      .all(((other_key, other)) => other_key == key or names.key(other.details.name) != name_key)
  })
}

// One that an earlier release saved may keep its name.
pub fn species_names_are_visible(before: State, after: State) -> Bool {
  after.species.all_changes(before.species, (_, was, now) => {
    name = now?.details.name else return true
    was?.details.name == name or names.is_visible(name)
  })
}

pub fn own_entries(before: State, after: State, by: Actor) -> Bool {
  after.entries.all_changes(before.entries, (key, _, entry) => {
    key.1 == by.id or (entry is none and by.is_organizer)
  })
}

// ## Logging and correcting catches

pub fn own_catches(before: State, after: State, by: Actor) -> Bool {
  after.catches.all_changes(before.catches, (_, was, now) => match (was, now) {
    (some(a), some(b)) =>
      a.angler_id == b.angler_id and (a.report == b.report or a.angler_id == by.id)
    (some(only), none) | (none, some(only)) => only.angler_id == by.id
    (none, none) => true
  })
}

// Everyone's screens read an angler's whole log, and nobody else may shorten it. A longer one that
// an earlier release saved can't grow, but its fish can still be changed.
pub fn logs_are_limited(before: State, after: State) -> Bool {
  after.catches.all_changes(before.catches, (key, was, now) => {
    saved = now else return true
    was?.angler_id == saved.angler_id
      or after.catches.count_by(it => it.angler, (key.0, saved.angler_id)) <= 1_000
  })
}

// A catch has the server's time from when it got its species, length and time, and no other.
pub fn logging_times_are_true(before: State, after: State, time: Moment) -> Bool {
  after.catches.all_changes(before.catches, (_, was, now) => {
    saved = now else return true
    if was is some(earlier)
        and saved.report == Report { ..earlier.report, partner_id: saved.report.partner_id } {
      saved.logged_at == earlier.logged_at
    } else {
      saved.logged_at == time
    }
  })
}

// ## Vouches and disputes

// An answer is only ever given by the partner, to a report that was already saved. So a report
// that's new or has changed can't have one.
pub fn answers_come_from_partners(before: State, after: State, by: Actor) -> Bool {
  after.catches.all_changes(before.catches, (_, was, now) => {
    saved = now else return true
    if was?.report != saved.report { return saved.answer is :waiting }
    was?.answer == saved.answer or (saved.report.partner_id == by.id and saved.angler_id != by.id)
  })
}

// Only its partner takes a dispute off a catch, by making a newer one or by vouching for just what
// they disputed. So a catch that has one can't be deleted.
pub fn disputes_stay(before: State, after: State, by: Actor) -> Bool {
  after.catches.all_changes(before.catches, (_, was, now) => {
    earlier = was else return true
    saved = now else return earlier.disputes.is_empty() and earlier.answer is not :disputed
    is_by_partner = saved.report.partner_id == by.id
    if has_only_the_answer(earlier) {
      return saved.disputes.any(it => it.is_about(earlier.report))
        or (saved.report == earlier.report
          and (has_only_the_answer(saved) or (is_by_partner and saved.answer is :vouched)))
    }

    earlier.disputes.all(
      dispute => saved.disputes.has(dispute)
        or (is_by_partner and dispute.partner_id == by.id and match saved.answer {
          :vouched => dispute.is_about(saved.report)
          :disputed => saved.disputes.any(it => it.is_about(saved.report))
          :waiting => false
        })
    )
  })
}

pub fn disputes_come_from_partners(before: State, after: State, by: Actor) -> Bool {
  after.catches.all_changes(before.catches, (_, was, now) => {
    saved = now else return true
    earlier = was else return saved.disputes.is_empty()
    saved.disputes.all(
      dispute => earlier.disputes.has(dispute)
        or (has_only_the_answer(earlier) and dispute.is_about(earlier.report))
        or (saved.answer is :disputed
          and dispute.partner_id == by.id
          and dispute.is_about(saved.report))
    )
  })
}

// That's how an earlier release left a disputed fish.
fn has_only_the_answer(saved: Catch) -> Bool {
  saved.answer is :disputed and saved.disputes.is_empty()
}

// ## Disqualifications

// A fish that stays disqualified can't be changed or deleted, which would hide the ruling.
pub fn rulings_come_from_organizers(before: State, after: State, by: Actor) -> Bool {
  after.catches.all_changes(before.catches, (_, was, now) => {
    (old_ruling, new_ruling) = (was?.disqualification, now?.disqualification)
    if old_ruling == new_ruling { return old_ruling is none }
    by.is_organizer
      and now?.angler_id != by.id
      and (new_ruling?.organizer_id else by.id) == by.id
      and was?.report == now?.report
  })
}

// A catch that was a twin already is left to the organizer.
pub fn disqualified_fish_stay_out(before: State, after: State) -> Bool {
  after.catches.all_changes(before.catches, (key, was, now) => {
    saved = now else return true
    (was is some(earlier) and earlier.report.is_twin_of(saved.report))
      or not before.has_disqualified_twin(key.0, saved.angler_id, saved.report)
  })
}

// ## Every catch fits its derby

pub fn catches_fit(before: State, after: State) -> Bool {
  after.catches.all_changes(before.catches, (key, was, now) => {
    saved = now else return true
    (was?.report == saved.report and was?.angler_id == saved.angler_id) or fits(after, key.0, saved)
  })
}

fn fits(db: State, derby_id: Str, saved: Catch) -> Bool {
  derby = db.derbies.get(derby_id) else return false
  report = saved.report
  derby.details.starts <= report.caught_at <= derby.details.ends
    and derby.details.ruler.has_mark_at(report.length)
    and db.species.has((derby_id, report.species_id))
    and db.entries.has((derby_id, saved.angler_id))
    and db.entries.has((derby_id, report.partner_id else saved.angler_id))
}

// The other half of `catches_fit`, for when it's the derby that changes and not the catch. Every
// catch did fit before, but a rule's proof starts from any rows at all, so this has to allow for
// one that didn't.
pub fn catches_still_fit(before: State, after: State) -> Bool {
  after.derbies.all_changes(before.derbies, (id, _, _) => {
    after.catches.all()
      .under(id)
      .values()
      .all(saved => fits(after, id, saved) or not fits(before, id, saved))
  })
    and after.species.all_changes(before.species, (key, _, now) => {
      now is not none or after.catches.count_by(it => it.species, key) == 0
    })
    and after.entries.all_changes(before.entries, (key, _, now) => {
      now is not none or not after.is_named_on_a_catch(key.0, key.1)
    })
}

// What those two keep true of all the rows.
pub spec fn is_valid(db: State) -> Bool {
  every key: (Text, Text) {
    if db.catches.row(key) is some(saved) { is_valid_catch(db, key.0, saved) }
  }
}

pub spec fn new_catches_are_valid(before: State, after: State) -> Bool {
  every key: (Text, Text) {
    if before.catches.row(key) is none and after.catches.row(key) is some(saved) {
      is_valid_catch(after, key.0, saved)
    }
  }
}

spec fn is_valid_catch(db: State, derby_id: Str, saved: Catch) -> Bool {
  db.derbies.row(derby_id) is some(derby)
    and derby.details.starts <= saved.report.caught_at <= derby.details.ends
    and saved.report.length.units % derby.details.ruler.step == 0
    and db.species.row((derby_id, saved.report.species_id)) is not none
    and db.entries.row((derby_id, saved.angler_id)) is not none
    and if saved.report.partner_id is some(id) { db.entries.row((derby_id, id)) is not none }
}

pub proof fn a_new_state_is_valid() { claim is_valid(State {}) }

// ## Private notes

pub fn own_notes(before: State, after: State, by: Actor) -> Bool {
  after.notes.all_old_rows(before.notes, note => note.owner == by.id)
    and after.notes.all_new_values(before.notes, note => note.owner, owner => owner == by.id)
}

// ## Teams

pub fn teams_come_from_organizers(before: State, after: State, by: Actor) -> Bool {
  after.teams.all_changes(before.teams, (key, was, now) => {
    by.is_organizer or only_lost_leavers(after, key.0, was, now)
  })
}

// Whether all that's happened to a team is that members have left the derby.
fn only_lost_leavers(after: State, derby_id: Str, was: Team?, now: Team?) -> Bool {
  (some(a), some(b)) = (was, now) else return false
  a.details.name == b.details.name
    and b.details.member_ids.all(id => a.details.member_ids.has(id))
    and a.details.member_ids.all(
      id => b.details.member_ids.has(id) or not after.entries.has((derby_id, id))
    )
}

pub fn teams_are_told_apart(before: State, after: State) -> Bool {
  after.teams.all_changes(before.teams, (key, was, now) => {
    name = now?.details.name else return true
    if was?.details.name == name { return true }
    name_key = names.key(name)
    names.is_visible(name)
      and after.teams.all()
        .under(key.0)
        .to_list()
        .all(((other_key, other)) => other_key == key or names.key(other.details.name) != name_key)
  })
}

// A team is in a derby that's there, and its members have entered that and are on no other team.
pub fn teams_fit(before: State, after: State) -> Bool {
  after.teams.all_changes(before.teams, (key, was, now) => {
    team = now else return true
    (was is not none or after.derbies.has(key.0)) and team.details.member_ids.all(id => {
      (was is some(earlier) and earlier.details.member_ids.has(id))
        or (after.entries.has((key.0, id)) and after.team_of(key.0, id, except_id: key.1) is none)
    })
  })
}

// The other half of `teams_fit`, for when it's a derby or an entry that goes.
pub fn teams_still_fit(before: State, after: State) -> Bool {
  after.derbies.all_changes(before.derbies, (id, _, now) => {
    now is not none or after.teams.count_under(id) == 0
  })
    and after.entries.all_changes(before.entries, (key, _, now) => {
      now is not none or after.team_of(key.0, key.1) is none
    })
}

// Besides what `changes_are_listed` covers, a team's total rests on its members and the setting.
// Someone can only leave the derby while no catch names them, so that changes no total.
pub fn team_changes_are_listed(before: State, after: State) -> Bool {
  after.teams.all_changes(before.teams, (key, was, now) => {
    only_lost_leavers(after, key.0, was, now) or is_listed(before, after, key.0, match (was, now) {
      (none, some(added)) => :added_team(roster(before, added.details))
      (some(gone), none) => :removed_team(roster(before, gone.details))
      (some(a), some(b)) => :changed_team(roster(before, a.details), roster(before, b.details))
      (none, none) => return true
    })
  })
    and after.derbies.all_changes(before.derbies, (id, was, now) => {
      (some(a), some(b)) = (was, now) else return true
      a.teammates_may_vouch == b.teammates_may_vouch
        or is_listed(before, after, id, :changed_vouching(b.teammates_may_vouch))
    })
}

fn roster(db: State, team: TeamDetails) -> Roster {
  Roster { team, member_names: team.member_ids.map(id => db.names.get(id) else "") }
}

// ## Final results

pub fn final_only_after_fishing(before: State, after: State, time: Moment) -> Bool {
  after.derbies.all_changes(before.derbies, (_, _, now) => {
    if now is some(derby) and derby.is_final { time > derby.details.ends } else { true }
  })
}

// All that can be done to a derby whose results are final is to reopen it.
pub fn final_results_stand(before: State, after: State) -> Bool {
  after.derbies.all_changes(before.derbies, (_, was, now) => {
    if was is some(derby) and derby.is_final {
      now == Derby { ..derby, is_final: false, was_reopened: true }
    } else {
      true
    }
  })
    and after.species.all_changes(before.species, (key, _, _) => not is_final(before, key.0))
    and after.entries.all_changes(before.entries, (key, _, _) => not is_final(before, key.0))
    and after.teams.all_changes(before.teams, (key, _, _) => not is_final(before, key.0))
    and after.catches.all_changes(before.catches, (key, _, _) => not is_final(before, key.0))
}

fn is_final(db: State, derby_id: Str) -> Bool { db.derbies.get(derby_id)?.is_final == true }

pub fn reopening_shows(before: State, after: State) -> Bool {
  after.derbies.all_changes(before.derbies, (_, was, now) => {
    (some(a), some(b)) = (was, now) else return true
    b.was_reopened == (a.was_reopened or (a.is_final and not b.is_final))
  })
}

// ## The list of changes

// A total rests on the species, the rulings, and the reports and answers that only anglers and
// partners give. So this covers each way that an organizer could change one.
pub fn changes_are_listed(before: State, after: State) -> Bool {
  after.species.all_changes(before.species, (key, was, now) => match (was, now) {
    (none, some(added)) => is_listed(before, after, key.0, :added_species(added.details))
    (some(gone), none) => is_listed(before, after, key.0, :removed_species(gone.details))
    (some(a), some(b)) => (a.details.name == b.details.name and a.details.sizes == b.details.sizes)
      or is_listed(before, after, key.0, :changed_species(a.details, b.details))
    (none, none) => true
  })
    and after.derbies.all_changes(before.derbies, (id, was, now) => {
      (some(a), some(b)) = (was, now) else return true
      (old_hours, new_hours) = (a.details.hours(), b.details.hours())
      (old_hours == new_hours or is_listed(before, after, id, :changed_hours(old_hours, new_hours)))
        and (a.is_final == b.is_final
          or is_listed(before, after, id, if b.is_final { :made_final } else { :reopened }))
    })
    and after.catches.all_changes(before.catches, (key, was, now) => {
      (some(a), some(b)) = (was, now) else return true
      if a.disqualification == b.disqualification { return true }
      species = before.species.get((key.0, a.report.species_id)) else return false
      fish = RuledFish {
        angler_name: before.names.get(a.angler_id) else "",
        species_name: species.details.name,
        length: a.report.length,
      }

      is_listed(before, after, key.0, match b.disqualification {
        some(ruling) => :disqualified(fish, ruling.reason)
        none => :reinstated(fish)
      })
    })
}

// Whether this change added a line for the deed, or needs none because nobody has a catch.
fn is_listed(before: State, after: State, derby_id: Str, deed: Deed) -> Bool {
  key = (derby_id, before.changes.count_under(derby_id))
  before.catches.count_under(derby_id) == 0
    or (not before.changes.has(key) and after.changes.get(key)?.deed == deed)
}

pub fn lines_stand(before: State, after: State, by: Actor, time: Moment) -> Bool {
  after.changes.all_changes(before.changes, (key, was, now) => {
    line = now else return not after.derbies.has(key.0)
    was is none
      and key.1 == before.changes.count_under(key.0)
      and by.is_organizer
      and line.organizer_id == by.id
      and line.organizer_name == (before.names.get(by.id) else "")
      and line.at == time
      and after.derbies.get(key.0)?.details.ruler == line.ruler
  })
}
