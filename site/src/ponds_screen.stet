// The first screen has a card for each pond, beginning with those whose charts the angler can see.
import ../../src/account
import ../../src/listings
import ../../src/periods { Period }
import ../../src/ponds { PondCard, Summary }
import ./around_now { AroundNow, months_around }
import ./bait_chart { MiniChart }
import ./device_date { today }
import ./layout { ClubLayout }
import ./locked { Locked }
import ./retired_baits { retired_names }
import ./verdict_views { VerdictBanner }

view PondsScreen() at "/" in ClubLayout {
  live cards = await Server.ponds.cards()
  live is_secretary = await Server.account.is_secretary()
  live baits = await Server.listings.list(:bait)
  live retired = retired_names(@baits)

  // Only the angler's device knows their date, so the cards don't wait for these.
  var month = today().month
  live season = months_around(@month)
  live season_cards = Server.ponds.cards(@season)

  task follow_calendar {
    loop {
      await sleep(1m)
      @month = today().month
    }
  }

  <title>"Ponds"</title>
  <main class="flow">
    <header>
      <hgroup>
        <h1>"What's working?"</h1>
        <p>"The club recommends a bait only if it stays on top whichever angler is left out."</p>
      </hgroup>
      if not @cards.is_empty() {
        <a class="button primary" href="/report">"Report a session"</a>
      }
    </header>
    if @cards.is_empty() {
      <div class="empty">
        <p>"No ponds are listed yet."</p>
        if @is_secretary {
          <a class="button primary" href="/lists">"List your ponds and baits"</a>
        }
      </div>
    }
    <div class="pond-cards">
      for card in @cards.sorted_by(it => it.summary is none) key card.listing.id {
        in_season = @season_cards?.first_where(it => it.listing.id == card.listing.id)?.summary
        <Card card={card} season={@season} in_season={in_season} retired={@retired}/>
      }
    </div>
  </main>
}

view Card(card: PondCard, season: Period, in_season: Summary?, retired: [Text]) {
  live pond = card.listing

  <article class="card pond-card">
    <div>
      <div class="row">
        <h2><a href="/ponds/{@pond.id}">{@pond.details.name}</a></h2>
        if @pond.is_retired { <span class="badge">"Retired"</span> }
      </div>
      <p class="muted">{@pond.details.note}</p>
    </div>
    if card.summary is some(summary) {
      <VerdictBanner
        found={summary.verdict}
        everyone={summary.everyone}
        period={Period {}}
        detail={basis(summary)}
        retired={retired}
      />
      <MiniChart summary={summary} retired={retired}/>
      if in_season is some(lately) {
        <AroundNow pond_id={@pond.id} period={season} summary={lately} retired={retired}/>
      }
    } else {
      <Locked pond={@pond}/>
    }
  </article>
}

fn basis(summary: Summary) -> Text {
  sessions = summary.session_count.with_noun("session", "sessions")
  "From {sessions} by {summary.angler_count.with_noun("angler", "anglers")}"
}
