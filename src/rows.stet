// The types that are saved. A form shows the message that follows each `where`.
import ../share/lengths { Length, Ruler }
import ../share/scoring { Sizes }

pub type UserName = Text
  where not it.is_blank() and it.char_count() <= 100, "Enter a name of up to 100 characters."

pub type Title = Text
  where not it.is_blank() and it.char_count() <= 60, "Enter a name of up to 60 characters."

pub type Remark = Text where it.char_count() <= 1_000, "Keep it to 1,000 characters."

// What an organizer fills in. Fishing runs from `starts` to `ends`, with both included.
pub data DerbyDetails {
  name: Title,
  water: Title,
  starts: Moment,
  ends: Moment,
  ruler: Ruler = :quarter_inch,
  about: Remark = "",
}

pub fn DerbyDetails.is_on_at(self, time: Moment) -> Bool { @starts <= time <= @ends }

pub data Hours { starts: Moment, ends: Moment }

pub fn DerbyDetails.hours(self) -> Hours { Hours { starts: @starts, ends: @ends } }

pub data Derby {
  details: DerbyDetails,
  is_final: Bool = false,
  was_reopened: Bool = false,
  teammates_may_vouch: Bool = true,
}

pub type Phase = upcoming | fishing | weigh_in | final

pub fn Derby.phase(self, now: Moment) -> Phase {
  if @is_final { return :final }
  if now < @details.starts { return :upcoming }
  if now <= @details.ends { :fishing } else { :weigh_in }
}

// Which drawing stands for a species.
pub type Shape = bass | panfish | perch | pike | trout | catfish | carp

pub data SpeciesDetails { name: Title, shape: Shape = :bass, sizes: Sizes }
pub data Species { details: SpeciesDetails }

pub type SpeciesId = Text where not it.is_empty(), "Choose a species."

// What an angler says of a fish, all of which their partner vouches for.
pub data Report {
  species_id: SpeciesId,
  length: Length,
  caught_at: Moment,
  partner_id: Text? = none,
}

// A form's time has no seconds, so two reports of one minute look the same.
pub fn Report.is_twin_of(self, other: Report) -> Bool {
  @species_id == other.species_id
    and @length == other.length
    and @caught_at.round_down(1m) == other.caught_at.round_down(1m)
}

// What the partner has said of the report.
pub type Answer = waiting | vouched | disputed

// What a partner was shown when they disputed a fish. It has the species' name, since that species
// may be renamed or removed later.
pub data Dispute { partner_id: Text, species_id: Text, species_name: Text, length: Length }

// Whether the report's partner made it, about that species and length.
pub fn Dispute.is_about(self, report: Report) -> Bool {
  report.partner_id == @partner_id and @species_id == report.species_id and @length == report.length
}

pub type Reason = Text
  where not it.is_blank() and it.char_count() <= 200, "Give a reason, in up to 200 characters."

pub data Disqualification { organizer_id: Text, reason: Reason }

pub data Catch {
  angler_id: Text,
  report: Report,
  answer: Answer = :waiting,
  disqualification: Disqualification? = none,

  // An earlier release saved a dispute only as the `answer`, so read these with `disputes.of`.
  disputes: List<Dispute> = [],

  // When the server received its present species, length and time. An earlier release didn't say.
  logged_at: Moment? = none,
} where report.partner_id != angler_id, answer is :waiting or report.partner_id is not none

pub fn Catch.has_dispute(self) -> Bool { @answer is :disputed or not @disputes.is_empty() }

pub data TeamDetails { name: Title, member_ids: List<Text> = [] }

pub data Team { details: TeamDetails }
  where details.member_ids.size <= 4, not details.has_someone_twice()

pub fn TeamDetails.has_someone_twice(self) -> Bool {
  @member_ids.any(id => @member_ids.count(other => other == id) > 1)
}

// The order of the members means nothing.
pub fn TeamDetails.is_same_as(self, other: TeamDetails) -> Bool {
  @name == other.name
    and @member_ids.all(id => other.member_ids.has(id))
    and other.member_ids.all(id => @member_ids.has(id))
}

// A team as it once was, with the name that each member had then.
pub data Roster { team: TeamDetails, member_names: List<Text> }

pub data RuledFish { angler_name: Text, species_name: Text, length: Length }

pub type Deed =
  | added_species(SpeciesDetails)
  | removed_species(SpeciesDetails)
  | changed_species(was: SpeciesDetails, now: SpeciesDetails)
  | changed_hours(was: Hours, now: Hours)
  | disqualified(fish: RuledFish, reason: Reason)
  | reinstated(RuledFish)
  | made_final
  | reopened
  | added_team(Roster)
  | removed_team(Roster)
  | changed_team(was: Roster, now: Roster)
  | changed_vouching(teammates_may_vouch: Bool)

// A line in a derby's list of changes. It has its own copy of each name and of the ruler, since any
// of those may change later.
pub data Change { organizer_id: Text, organizer_name: Text, at: Moment, ruler: Ruler, deed: Deed }
