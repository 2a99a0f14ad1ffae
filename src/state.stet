// What the server saves, and the rules that it follows. Rows are held in memory, and each change is
// synced to a log on disk before the reply is sent.
import server/members
import server/private_rows { Private }
import server/saved_state
import server/store
import ./roles { Role }
import ./rows { Catch, Change, Derby, Remark, Report, Species, Team, UserName }
import ./rules

pub type State {
  // By user id. Show these to others, and not email addresses.
  pub names: store.Table<Text, UserName> = store.Table(),
  pub derbies: store.Table<Text, Derby> = store.Table(),  // by id

  // These are by the derby's id, and then the species', the angler's, the team's or the catch's.
  pub species: store.Table<(Text, Text), Species> = store.Table(),
  pub entries: store.Table<(Text, Text), Moment> = store.Table(),
  pub teams: store.Table<(Text, Text), Team> = store.Table(),
  pub catches: store.Table<(Text, Text), Catch, store.InMemory, CatchIndexes> = store.Table(),
  pub notes: store.Table<(Text, Text), Private<Remark>> = store.Table(),

  // By the derby's id, and then the line's number, from 0.
  pub changes: store.Table<(Text, Int), Change> = store.Table(),
}

pub State is store.Tables

// Each key begins with the derby's id.
pub data CatchIndexes {
  angler: store.Index<(Text, Text)>,
  partner: store.Index<(Text, Text)>,
  species: store.Index<(Text, Text)>,
  disqualified: store.Index<(Text, Text)>,  // by angler
}

pub CatchIndexes is store.Indexes<(Text, Text), Catch> {
  fn add_keys(edit self, key: (Text, Text), saved: Catch) {
    @angler.add((key.0, saved.angler_id))
    @species.add((key.0, saved.report.species_id))
    if saved.report.partner_id is some(partner_id) { @partner.add((key.0, partner_id)) }
    if saved.disqualification is not none { @disqualified.add((key.0, saved.angler_id)) }
  }
}

// Whether a catch in this derby has them as its angler or its partner.
pub fn State.is_named_on_a_catch(self, derby_id: Str, angler_id: Str) -> Bool {
  @catches.count_by(it => it.angler, (derby_id, angler_id)) > 0
    or @catches.count_by(it => it.partner, (derby_id, angler_id)) > 0
}

pub fn State.has_disqualified_twin(self, derby_id: Str, angler_id: Str, report: Report) -> Bool {
  claim result == any id: Text {
    @catches.row((derby_id, id)) is some(saved)
      and saved.angler_id == angler_id
      and saved.disqualification is not none
      and saved.report.is_twin_of(report)
  }

  @catches
    .all_with_key(it => it.disqualified, (derby_id, angler_id))
    .to_list()
    .any(((_, saved)) => saved.report.is_twin_of(report))
}

// Gives their team in this derby, with its id. The one whose id is `except_id` is passed over.
pub fn State.team_of(
  self,
  derby_id: Str,
  angler_id: Str,
  except_id: Text? = none,
) -> (Text, Team)? {
  claim match result {
    some((id, team)) => id != except_id
      and @teams.row((derby_id, id)) == team
      and team.details.member_ids.has(angler_id)
    none => every id: Text {
      if id != except_id and @teams.row((derby_id, id)) is some(team) {
        not team.details.member_ids.has(angler_id)
      }
    }
  }

  listed = @teams.all().under(derby_id).to_list()
  (key, team) =
    try listed.first_where(((at, it)) => at.1 != except_id and it.details.member_ids.has(angler_id))
  (key.1, team)
}

pub const database = saved_state.Database<State>.new()

// Users sign in with an email address that they've shown is theirs. Their session is in a cookie.
pub const store_options: saved_state.Options = saved_state.Options {
  members: members.Options {
    token_transport: :cookie,
    names: :confirmed_emails,
    // So that an admin who leaves can be removed by another.
    top_role: Role.admin.rank(),
  },
}

pub State is saved_state.Stored {
  keeps_members = true
  keeps_jobs = true
  staff_role = Role.organizer.rank()  // The lowest rank for an export that takes `Staff`.

  // This runs after every change, whichever mutation, job or sign-up made it. If a rule is broken,
  // nothing is saved. Each `proved require` shows that no mutation breaks that rule.
  fn rules(before: State, after: State, edit tx: saved_state.Tx) {
    // A new table won't compile until it's listed here, as a reminder to give it a rule.
    State {
      names: _,
      derbies: _,
      species: _,
      entries: _,
      teams: _,
      catches: _,
      notes: _,
      changes: _,
    } = after

    by = rules.Actor { id: tx.user_id, is_organizer: tx.role >= Role.organizer.rank() }

    kept_names = tx.keeps_rule(
      "only an organizer can set someone else's name",
      rules.own_names(before, after, by),
    )
    proved require kept_names

    // This isn't an invariant or a unique index. An earlier release could save two people as
    // "Admin", and either of those would keep the server from starting on its data.
    kept_names_unique = tx.keeps_rule(
      "nobody is given a name that someone has",
      rules.names_are_unique(before, after),
    )
    proved require kept_names_unique

    kept_names_visible =
      tx.keeps_rule("a name has no hidden characters", rules.names_are_visible(before, after))
    proved require kept_names_visible

    kept_species_unique =
      tx.keeps_rule("a species isn't listed twice", rules.species_are_unique(before, after))
    proved require kept_species_unique

    kept_species_visible = tx.keeps_rule(
      "a species' name has no hidden characters",
      rules.species_names_are_visible(before, after),
    )
    proved require kept_species_visible

    kept_team_names = tx.keeps_rule(
      "a team's name is its own, with no hidden characters",
      rules.teams_are_told_apart(before, after),
    )
    proved require kept_team_names

    kept_teams = tx.keeps_rule(
      "only an organizer changes a team",
      rules.teams_come_from_organizers(before, after, by),
    )
    proved require kept_teams

    kept_set_up = tx.keeps_rule(
      "only an organizer sets up a derby",
      rules.set_up_by_organizers(before, after, by),
    )
    proved require kept_set_up

    kept_rulers =
      tx.keeps_rule("a ruler stays while species are listed", rules.rulers_stay(before, after))
    proved require kept_rulers

    kept_entries =
      tx.keeps_rule("nobody is entered by someone else", rules.own_entries(before, after, by))
    proved require kept_entries

    kept_catches = tx.keeps_rule(
      "only its angler logs, changes or deletes a catch",
      rules.own_catches(before, after, by),
    )
    proved require kept_catches

    kept_limit = tx.keeps_rule(
      "an angler logs at most 1,000 catches in a derby",
      rules.logs_are_limited(before, after),
    )
    proved require kept_limit

    kept_answers = tx.keeps_rule(
      "only the partner vouches, and a change cancels it",
      rules.answers_come_from_partners(before, after, by),
    )
    proved require kept_answers

    kept_disputes = tx.keeps_rule(
      "a dispute stays until its partner takes it back",
      rules.disputes_stay(before, after, by),
    )
    proved require kept_disputes

    kept_disputers = tx.keeps_rule(
      "nobody disputes a fish in another's name",
      rules.disputes_come_from_partners(before, after, by),
    )
    proved require kept_disputers

    kept_rulings = tx.keeps_rule(
      "only an organizer rules on a fish, and never on their own",
      rules.rulings_come_from_organizers(before, after, by),
    )
    proved require kept_rulings

    kept_out = tx.keeps_rule(
      "a disqualified fish isn't logged again",
      rules.disqualified_fish_stay_out(before, after),
    )
    proved require kept_out

    kept_times = tx.keeps_rule(
      "a catch says when it was logged",
      rules.logging_times_are_true(before, after, tx.now),
    )
    proved require kept_times

    kept_results =
      tx.keeps_rule("final results don't change", rules.final_results_stand(before, after))
    proved require kept_results

    kept_hours = tx.keeps_rule(
      "results aren't final until fishing ends",
      rules.final_only_after_fishing(before, after, tx.now),
    )
    proved require kept_hours

    kept_notes =
      tx.keeps_rule("only its writer changes a private note", rules.own_notes(before, after, by))
    proved require kept_notes

    kept_in_view =
      tx.keeps_rule("what an organizer changes is listed", rules.changes_are_listed(before, after))
    proved require kept_in_view

    kept_teams_in_view =
      tx.keeps_rule("what's done to teams is listed", rules.team_changes_are_listed(before, after))
    proved require kept_teams_in_view

    kept_lines = tx.keeps_rule(
      "a line says who and when, and never changes",
      rules.lines_stand(before, after, by, tx.now),
    )
    proved require kept_lines

    kept_reopening =
      tx.keeps_rule("a reopening shows for good", rules.reopening_shows(before, after))
    proved require kept_reopening
  }

  // These run after every change too, and on all the rows that another release has saved.
  fn invariants(before: State, after: State, edit checks: saved_state.Checks) {
    kept_reports = checks.keeps_rule("a catch fits its derby", rules.catches_fit(before, after))
    proved require kept_reports

    // This step is all that the last line needs at a start, where every catch counts as new.
    proved require if checks.have_passed() { rules.new_catches_are_valid(before, after) }

    kept_footing = checks.keeps_rule(
      "a derby keeps what its catches rest on",
      rules.catches_still_fit(before, after),
    )
    proved require kept_footing

    kept_members = checks.keeps_rule(
      "a team's members have entered, and are on no other",
      rules.teams_fit(before, after),
    )
    proved require kept_members

    kept_leavers = checks.keeps_rule(
      "a team goes with its derby, and a member with their entry",
      rules.teams_still_fit(before, after),
    )
    proved require kept_leavers

    proved require if rules.is_valid(before) and checks.have_passed() { rules.is_valid(after) }
  }
}
