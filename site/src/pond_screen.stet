// One pond's verdict and chart, or else an invitation to report a session there.
import ../../src/listings { Listing }
import ../../src/periods { Period }
import ../../src/ponds { Chart, Summary }
import ./figures { Totals }
import ./layout { ClubLayout }
import ./locked { Locked }
import ./period_address { problem_text, read_period }
import ./period_names { period_name }
import ./period_picker { PeriodPicker }
import ./pond_log { PondLog }
import ./recounts { Recounts }
import ./retired_baits { retired_names }
import ./verdict_views { VerdictBanner, VerdictLine, reason }
import ./year_glance { YearAtAGlance }

view PondScreen(
  id: Text,
  months: Text = "",
  from: Text = "",
  to: Text = "",
) at "/ponds/{id}" in ClubLayout {
  live pond = await Server.ponds.one(id, period_to_fetch(months, from, to))
  live year = await Server.ponds.year(id, period_to_fetch(months, from, to))
  live baits = await Server.listings.list(:bait)
  live asked = read_period(months, from, to)
  live details = @pond.listing.details

  <title>{@details.name}</title>
  <main class="flow">
    <header>
      <hgroup><h1>{@details.name}</h1><p>{@details.note}</p></hgroup>
      if @pond.listing.is_retired {
        <span class="badge">"Retired"</span>
      } else {
        <a class="button primary" href="/report?pond={id}">"Report a session"</a>
      }
    </header>
    if @pond.chart is some(chart) {
      <PeriodPicker pond_id={id} is_all_time={@asked == :valid(Period {})}>
        match @asked {
          :invalid(problem) => <p class="alert danger" role="alert">{problem_text(problem)}</p>
          :valid(period) => {
            <Findings
              pond_id={id}
              chart={chart}
              all_time={@pond.all_time}
              period={period}
              baits={@baits}
            />
            <YearAtAGlance
              pond_id={id}
              period={period}
              year={@year}
              retired={retired_names(@baits)}
            />
            <h2>"The sessions behind the chart"</h2>
            <Totals sessions={chart.session_count} tally={chart.total}/>
            <PondLog pond_id={id} period={period}/>
          }
        }
      </PeriodPicker>
    } else {
      <Locked pond={@pond.listing}/>
    }
  </main>
}

// A bad address gets no chart, but the screen still needs the pond's name, and whether it's locked.
fn period_to_fetch(months: Str, from: Str, to: Str) -> Period {
  if read_period(months, from, to) is :valid(period) { period } else { Period {} }
}

view Findings(pond_id: Text, chart: Chart, all_time: Summary?, period: Period, baits: [Listing]) {
  live retired = retired_names(baits)

  if chart.session_count == 0 {
    <div class="empty no-sessions">
      <strong>{period_name(period)}</strong>
      <p>"There are no sessions that count in this period."</p>
    </div>
  } else {
    <VerdictBanner
      found={chart.analysis.verdict}
      everyone={chart.analysis.everyone}
      period={period}
      detail={reason(chart, period)}
      retired={@retired}
    />
    if all_time is some(whole) and whole.verdict != chart.analysis.verdict {
      <p class="all-time">
        <VerdictLine summary={whole} scope=" over all time" retired={@retired}/>
      </p>
    }
    <Recounts
      pond_id={pond_id}
      chart={chart}
      period={period}
      untried_baits={untried(baits, chart)}
      retired={@retired}
    />
  }
}

fn untried(baits: [Listing], chart: Chart) -> List<Text> {
  names = baits.filter(bait => not bait.is_retired).map(bait => Text(bait.details.name))
  names.filter(name => not chart.analysis.everyone.tallies.has(name))
}
