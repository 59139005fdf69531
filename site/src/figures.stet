// How fish, hours and rates are written on every screen.
import locale
import ../../src/tally { Hours, Tally }

// This is for display only. The server compares rates exactly.
pub fn rate(tally: Tally) -> F64 {
  if tally.hours == 0 { 0.0 } else { F64(tally.fish) * 100.0 / F64(tally.hours.units) }
}

pub fn rate_text(tally: Tally) -> Text {
  locale.number(rate(tally), decimals: decimals_for(rate(tally)))
}

// A carp may take weeks to catch, so even the slowest rate gets two significant digits.
fn decimals_for(per_hour: F64) -> Int {
  var decimals = 2, shifted = per_hour
  while 0.0 < shifted < 0.1 {
    decimals += 1
    shifted *= 10.0
  }

  decimals
}

pub fn hours_text(hours: Hours) -> Text { locale.number(F64(hours.units) / 100.0) }

pub view Totals(sessions: Int, tally: Tally) {
  <dl class="stats">
    <div><dt>"Sessions"</dt><dd>{locale.number(sessions)}</dd></div>
    <div><dt>"Fish"</dt><dd>{locale.number(tally.fish)}</dd></div>
    <div>
      <dt>"Hours"</dt>
      <dd>{hours_text(tally.hours)}</dd>
      <dd>"{hours_text(tally.empty_hours)} of them empty"</dd>
    </div>
    <div><dt>"Fish per hour"</dt><dd>{rate_text(tally)}</dd></div>
  </dl>
}
