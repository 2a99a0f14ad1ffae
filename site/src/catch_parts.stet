// What's shown of a catch on several screens.
import calls
import ../../share/lengths { Ruler }
import ../../src/bags { Status }
import ../../src/logbook { ListedCatch }
import ../../src/rows { Answer }
import ../../src/vouching

pub table status_label(status: Status) -> Str {
  :in_bag        => "In the bag"
  :spare         => "Spare"
  :waiting       => "Waiting"
  :needs_partner => "Needs a partner"
  :disputed      => "Disputed"
  :undersized    => "Undersized"
}

pub view StatusBadge(status: Status) {
  <span
    class="badge"
    class.success={status is :in_bag}
    class.warning={status is :waiting | :needs_partner}
    class.danger={status is :disputed}
  >
    {status_label(status)}
  </span>
}

// Such as "18.5 in Walleye".
pub fn describe(listed: ListedCatch, ruler: Ruler) -> Text {
  "{ruler.format(listed.report.length)} {listed.species.name}"
}

// The partner's buttons, which leave out the answer that they've already given.
pub view AnswerButtons(derby_id: Str, listed: ListedCatch, ruler: Ruler) {
  live decision = calls.deciding_on(listed.report)
  live fish = "{listed.angler.name}'s {describe(listed, ruler)}"

  fn send(answer: Answer) {
    await Server.vouching.answer(derby_id, listed.id, @decision.seen, answer)
  }

  if listed.status is not :in_bag | :spare {
    <button class="primary" aria-label="Vouch for {@fish}" on.click={await send(:vouched)}>
      "Vouch for {ruler.format(listed.report.length)}"
    </button>
  }
  if listed.status is not :disputed {
    <button aria-label="Dispute {@fish}" on.click={await send(:disputed)}>"Dispute"</button>
  }
}
