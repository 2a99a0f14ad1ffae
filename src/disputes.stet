// The disputes that a catch keeps, which are the latest from each partner.
import ./bags { Logged }
import ./rows { Answer, Dispute }

// Gives the oldest first. A fish that an earlier release left disputed has that dispute too, so
// save these whenever its report or its answer changes.
pub fn of(entry: Logged) -> List<Dispute> {
  claim result.is_empty() == not entry.saved.has_dispute()
  claim if entry.saved.disputes.is_empty() {
    every dispute in result { dispute.is_about(entry.saved.report) }
  } else {
    result == entry.saved.disputes
  }

  if entry.saved.answer is :disputed and entry.saved.disputes.is_empty() {
    return [as_shown(entry)]
  }

  entry.saved.disputes
}

// What the catch keeps once its partner has given this answer.
pub fn after(entry: Logged, answer: Answer) -> List<Dispute> {
  report = entry.saved.report
  match answer {
    :waiting => of(entry)
    :vouched => of(entry).filter(it => not it.is_about(report))
    :disputed => of(entry).filter(it => it.partner_id != report.partner_id) + [as_shown(entry)]
  }
}

fn as_shown(entry: Logged) -> Dispute {
  report = entry.saved.report
  Dispute {
    partner_id: report.partner_id else panic("only a named partner disputes a fish"),
    species_id: report.species_id,
    species_name: entry.species.name,
    length: report.length,
  }
}
