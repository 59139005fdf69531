// Marks a bait that the club has retired. A chart knows baits by name, and no two share one.
import ../../src/listings { Listing }

pub fn retired_names(baits: [Listing]) -> List<Text> {
  baits.filter(bait => bait.is_retired).map(bait => Text(bait.details.name))
}

// This goes just after the bait's name.
pub view RetiredMark() { " " <span class="badge danger retired">"Retired"</span> }
