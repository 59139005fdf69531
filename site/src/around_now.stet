// A card's line on last month, this month and next, which opens that period.
import time
import ../../src/periods { Period }
import ../../src/ponds { Summary }
import ./period_address { pond_address }
import ./period_names { month_after, period_name }
import ./verdict_views { VerdictLine }

pub fn months_around(month: time.Month) -> Period {
  Period { months: Set.of([month_after(month, -1), month, month_after(month, 1)]) }
}

pub view AroundNow(pond_id: Str, period: Period, summary: Summary, retired: [Text]) {
  <a class="around-now" href={pond_address(pond_id, period.months)}>
    <small class="muted">"Around now"</small>
    if summary.session_count == 0 {
      <span>"{period_name(period)} has no sessions"</span>
    } else {
      <VerdictLine summary={summary} scope=" for {period_name(period)}" retired={retired}/>
    }
  </a>
}
