// Where and when a derby is, and how far it has got.
import icons { Icon }
import locale
import ../../src/rows { DerbyDetails, Phase }

table phase_label(phase: Phase) -> Str {
  :upcoming => "Coming up"
  :fishing  => "Lines in"
  :weigh_in => "Lines out"
  :final    => "Final"
}

pub view PhaseBadge(phase: Phase) {
  <span class="badge phase" class.success={phase is :fishing} class.warning={phase is :weigh_in}>
    {phase_label(phase)}
  </span>
}

pub view DerbyFacts(details: DerbyDetails) {
  live is_one_day = locale.local_date(details.starts) == locale.local_date(details.ends)
  live end = if @is_one_day {
    locale.moment_time(details.ends)
  } else {
    locale.date_time(details.ends)
  }

  <p class="facts">
    <span><Icon name={icons.map_pin}/>{details.water}</span>
    <span class="times">
      <Icon name={icons.calendar}/>"{locale.date_time(details.starts)} to {@end}"
    </span>
  </p>
}
