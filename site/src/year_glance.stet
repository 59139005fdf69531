// Each month's own verdict, as a link to that month's chart.
import locale
import ../../src/periods { Period }
import ../../src/ponds { Summary }
import ./figures { hours_text }
import ./period_address { pond_address }
import ./period_names { all_months, days_text }
import ./verdict_views { VerdictLine, tone }

// `year` begins with January. It's empty if the pond has only just been locked.
pub view YearAtAGlance(pond_id: Str, period: Period, year: [Summary], retired: [Text]) {
  <h2>
    "The year at a glance"
    if days_text(period) is some(days) { ", {days}" }
  </h2>
  <ol class="year">
    for i, summary in year key i {
      month = all_months[i]
      <li>
        <a
          class={tone(summary.verdict)}
          class.fished={summary.session_count > 0}
          aria-current={if period.months == Set.of([month]) { "true" }}
          href={pond_address(pond_id, Set.of([month]), period.first_day, period.last_day)}
        >
          <h3>{locale.month_name(month)}</h3>
          if summary.session_count == 0 {
            <small class="muted">"No sessions"</small>
          } else {
            <VerdictLine summary={summary} retired={retired}/>
            <small class="muted">
              "{summary.session_count.with_noun("session", "sessions")}, {hours_text(summary.total.hours)} h"
            </small>
          }
        </a>
      </li>
    }
  </ol>
}
