// The first screen has a card for each pond.
import ../../src/listings
import ./layout { ClubLayout }

view PondsScreen() at "/" in ClubLayout {
  live ponds = await Server.listings.list(:pond)

  <title>"Ponds"</title>
  <main class="flow">
    <h1>"Ponds"</h1>
    if @ponds.is_empty() {
      <p class="empty">"Your secretary hasn't listed any ponds yet."</p>
    }
    for pond in @ponds {
      <div class="card pond-card"><h2><a href="/ponds/{pond.id}">{pond.details.name}</a></h2></div>
    }
  </main>
}
