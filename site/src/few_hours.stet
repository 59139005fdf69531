// Marks evidence that's thin. It changes no figure and no verdict.
import ../../src/tally { Hours, Tally }
import ../../src/verdict { Count }

const enough_hours: Hours = 10

// Draws nothing if the tally has enough hours.
pub view FewHoursMark(tally: Tally) {
  if tally.hours < enough_hours { " " <span class="badge warning few-hours">"Few hours"</span> }
}

// A verdict goes by its own bait's hours, with everyone counted.
pub view VerdictHoursMark(everyone: Count) {
  bait = everyone.leader else return

  <FewHoursMark tally={everyone.tallies[bait]}/>
}
