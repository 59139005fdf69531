// One pond's verdict and chart, or else an invitation to report a session there.
import icons { Icon }
import ../../src/listings { Listing }
import ../../src/ponds { Chart }
import ./figures { Totals }
import ./layout { ClubLayout }
import ./pond_log { PondLog }
import ./recounts { Recounts }
import ./retired_baits { retired_names }
import ./verdict_views { VerdictBanner, reason }

view PondScreen(id: Text) at "/ponds/{id}" in ClubLayout {
  live pond = await Server.ponds.one(id)
  live sessions = Server.ponds.log(id)  // This can be large, so the chart doesn't wait for it.
  live baits = await Server.listings.list(:bait)
  live retired = retired_names(@baits)
  live details = @pond.listing.details

  <title>{@details.name}</title>
  <main class="flow">
    <header>
      <hgroup><h1>{@details.name}</h1><p>{@details.note}</p></hgroup>
      if @pond.listing.is_retired {
        <span class="badge">"Retired"</span>
      } else {
        <a class="button primary" href="/report?pond={id}">"Report a session"</a>
      }
    </header>
    if @pond.chart is some(chart) {
      <VerdictBanner
        found={chart.analysis.verdict}
        everyone={chart.analysis.everyone}
        detail={reason(chart)}
        retired={@retired}
      />
      <Recounts chart={chart} untried_baits={untried(@baits, chart)} retired={@retired}/>
      <h2>"The sessions behind the chart"</h2>
      <Totals sessions={chart.session_count} tally={chart.total}/>
      <PondLog sessions={@sessions}/>
    } else {
      <Locked pond={@pond.listing}/>
    }
  </main>
}

pub view Locked(pond: Listing) {
  <div class="empty locked">
    <Icon name={icons.lock}/>
    <p>
      if pond.is_retired {
        "This pond is retired, and only those who fished it can see its chart."
      } else {
        "Report a session here to see the chart. An empty one counts."
      }
    </p>
  </div>
}

fn untried(baits: [Listing], chart: Chart) -> List<Text> {
  names = baits.filter(bait => not bait.is_retired).map(bait => Text(bait.details.name))
  names.filter(name => not chart.analysis.everyone.tallies.has(name))
}
