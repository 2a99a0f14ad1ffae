// What's shown of a catch on several screens.
import calls { Seen }
import locale
import ../../share/lateness
import ../../share/lengths { Ruler }
import ../../share/scoring { points_text }
import ../../share/squads { Squad }
import ../../src/bags { Status }
import ../../src/derbies { DerbyPage }
import ../../src/logbook { ListedCatch }
import ../../src/rows { Answer, Report }
import ./fish_art { FishArt }

pub table status_label(status: Status) -> Str {
  :in_bag        => "In the bag"
  :spare         => "Spare"
  :waiting       => "Waiting"
  :needs_partner => "Needs a partner"
  :disputed      => "Disputed"
  :undersized    => "Undersized"
  :disqualified  => "Disqualified"
}

pub view StatusBadge(status: Status) {
  <span
    class="badge"
    class.success={status is :in_bag}
    class.warning={status is :waiting | :needs_partner}
    class.danger={status is :disputed | :disqualified}
  >
    {status_label(status)}
  </span>
}

// What everyone should know about a fish, whether or not it counts.
pub fn marks_of(derby: DerbyPage, logged_at: Moment?, was_disputed: Bool) -> List<Text> {
  var marks = List<Text>()
  if was_disputed { marks.push("Was disputed") }
  if lateness.is_late(logged_at, derby.details.ends) { marks.push("Logged after fishing ended") }
  marks
}

pub view Marks(derby: DerbyPage, logged_at: Moment?, was_disputed: Bool) {
  live marks = marks_of(derby, logged_at, was_disputed)

  if not @marks.is_empty() {
    <span class="marks">
      for mark in @marks { <span class="badge warning">{mark}</span> }
    </span>
  }
}

// The mark is left out where the badge says so already.
pub fn needs_dispute_mark(listed: ListedCatch) -> Bool {
  not listed.disputes.is_empty() and listed.status is not :disputed
}

pub view Disputes(listed: ListedCatch, ruler: Ruler) {
  if not listed.disputes.is_empty() {
    <ul class="alert warning disputes" aria-label="Disputes">
      for dispute in listed.disputes key dispute.partner.id {
        <li>
          "{dispute.partner.name} disputed it as: {ruler.describe(dispute.length, dispute.species_name)}"
        </li>
      }
    </ul>
  }
}

// Draws nothing unless this partner keeps the angler's fish from counting for their team.
pub view TeammateNotice(derby: DerbyPage, angler_id: Str, partner_id: Text?) {
  team = derby.teams.first_where(it => it.details.member_ids.has(angler_id))?.details else return
  squad = Squad { member_ids: team.member_ids, teammates_may_vouch: derby.teammates_may_vouch }

  if squad.bars(partner_id) {
    <p class="alert warning teammate-notice" role="status">
      "This fish doesn't count for {team.name}, since its boat partner is on that team too. That makes no difference to its angler's own total."
    </p>
  }
}

// Such as "18.5-inch Walleye".
pub fn describe(listed: ListedCatch, ruler: Ruler) -> Text {
  ruler.describe(listed.report.length, listed.species.name)
}

pub view CatchRow(derby: DerbyPage, listed: ListedCatch) {
  <li>
    <FishArt shape={listed.species.shape}/>
    <div>
      <a href="/derbies/{derby.id}/catches/{listed.id}">{describe(listed, derby.details.ruler)}</a>
      <small>
        {locale.date_time(listed.report.caught_at)}
        if listed.partner is some(partner) { ", with {partner.name}" }
      </small>
      <Marks derby={derby} logged_at={listed.logged_at} was_disputed={needs_dispute_mark(listed)}/>
    </div>
    if listed.would_add is some(points) and points > 0 and derby.phase is not :final {
      <span class="muted would-add wide-only">"Would add {points_text(points)}"</span>
    }
    <StatusBadge status={listed.status}/>
  </li>
}

// A partner's answer, with the report that they gave it for.
pub data Reply { seen: Seen<Report>, answer: Answer }

// The partner's buttons, which leave out the answer that they've already given.
pub view AnswerButtons(listed: ListedCatch, ruler: Ruler, on.reply: Reply) {
  live decision = calls.deciding_on(listed.report)
  live fish = "{listed.angler.name}'s {describe(listed, ruler)}"

  fn send(answer: Answer) { await on.reply(Reply { seen: @decision.seen, answer }) }

  if listed.status is not :in_bag | :spare {
    <button class="primary" aria-label="Vouch for {@fish}" on.click={await send(:vouched)}>
      "Vouch for {ruler.format(listed.report.length)}"
    </button>
  }
  if listed.status is not :disputed {
    <button aria-label="Dispute {@fish}" on.click={await send(:disputed)}>"Dispute"</button>
  }
}
