// Says how a bait does at other ponds. It has no verdict, and changes nothing in the chart.
import ../../src/ponds { Elsewhere }
import ./few_hours { FewHoursMark }
import ./figures { hours_text, rate_text }

pub view ElsewhereLine(found: Elsewhere) {
  tally = found.tally
  fish = if tally.fish == 0 { "no" } else { tally.fish.with_commas() }
  caught = "{fish} fish in {hours_text(tally.hours)} h"

  <p class="elsewhere muted">
    "Elsewhere: {rate_text(tally)} fish/h, {caught} at {found.pond_count.with_noun("pond", "ponds")}"
    <FewHoursMark tally={tally}/>
  </p>
}

// These baits have no bar for a line to go under, so each is named again.
pub view UntriedElsewhere(baits: [Text], elsewhere: Map<Text, Elsewhere>) {
  for bait in baits {
    found = elsewhere.get(bait) else continue
    <div class="untried-bait"><strong>{bait}</strong><ElsewhereLine found={found}/></div>
  }
}
