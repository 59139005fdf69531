// A bar of fish per hour for each bait. The order and the scale stay the same whoever is left out,
// so that only the bars move.
import ../../src/periods { Period }
import ../../src/ponds { Chart, Elsewhere, Summary }
import ../../src/tally { Tally }
import ../../src/verdict { Analysis, Count }
import ./elsewhere { ElsewhereLine }
import ./few_hours { FewHoursMark }
import ./figures { hours_text, rate, rate_text }
import ./retired_baits { RetiredMark }
import ./verdict_views { left_out_name, tone, within }

// `shown` is everyone's count, or one of the chart's recounts.
pub view BaitChart(
  chart: Chart,
  period: Period,
  shown: Count,
  retired: [Text],
  elsewhere: Map<Text, Elsewhere>,
) {
  live scale = highest_rate(chart.analysis)

  <ol class="bait-chart {tone(chart.analysis.verdict)}">
    for bait in best_first(chart.analysis.everyone) {
      <BaitRow
        chart={chart}
        period={period}
        shown={shown}
        bait={bait}
        scale={@scale}
        is_retired={retired.has(bait)}
        elsewhere={elsewhere.get(bait)}
      />
    }
  </ol>
}

view BaitRow(
  chart: Chart,
  period: Period,
  shown: Count,
  bait: Text,
  scale: F64,
  is_retired: Bool,
  elsewhere: Elsewhere?,
) {
  live overall = tally_in(chart.analysis.everyone, bait)
  live current = tally_in(shown, bait)

  <li class.leader={shown.leader == bait}>
    <span class="name">
      <strong>{bait}</strong>
      if is_retired { <RetiredMark/> }
      if shown.leader == bait { <span class="badge">"On top"</span> }
      <FewHoursMark tally={@current}/>
    </span>
    <small class="muted">{evidence(@current, period)}</small>
    <span class="rate">
      if @current.hours > 0 { {rate_text(@current)} } else { "–" }
    </span>
    <div class="track" aria-hidden="true">
      <div class="outline" style.width="{percent(@overall, scale)}%"></div>
      <div class="bar" style.width="{percent(@current, scale)}%"></div>
      for recount in chart.analysis.recounts key recount.left_out {
        without = recount.count.tallies.get(bait) else continue
        if without == @overall { continue }
        <span
          class="dot"
          style.left="{percent(without, scale)}%"
          data-tip="{rate_text(without)} without {left_out_name(chart, recount)}"
        ></span>
      }
    </div>
    if elsewhere is some(found) { <ElsewhereLine found={found}/> }
  </li>
}

// The best three baits, small enough for a pond's card.
pub view MiniChart(summary: Summary, retired: [Text]) {
  live best = best_first(summary.everyone)

  scale = rate(tally_in(summary.everyone, @best.first() else return))

  <ol class="bait-chart mini {tone(summary.verdict)}">
    for bait in @best[..min(3, @best.size)] {
      tally = tally_in(summary.everyone, bait)
      <li class.leader={summary.everyone.leader == bait}>
        <span class="name">
          {bait}
          if retired.has(bait) { <RetiredMark/> }
          <FewHoursMark tally={tally}/>
        </span>
        <span class="rate">"{rate_text(tally)} fish/h"</span>
        <div class="track"><div class="bar" style.width="{percent(tally, scale)}%"></div></div>
      </li>
    }
  </ol>
}

fn evidence(tally: Tally, period: Period) -> Text {
  if tally.hours == 0 { return "Nobody else has tried it{within(period)}" }
  caught = "{tally.fish.with_commas()} fish in {hours_text(tally.hours)} h"
  if tally.empty_hours == 0 { caught } else { "{caught}, {hours_text(tally.empty_hours)} h empty" }
}

fn tally_in(count: Count, bait: Str) -> Tally { count.tallies.get(bait) else Tally {} }

fn best_first(count: Count) -> List<Text> {
  count.tallies.keys().sorted().sorted_by(bait => -rate(tally_in(count, bait)))
}

fn highest_rate(analysis: Analysis) -> F64 {
  var highest = 0.0
  for count in [analysis.everyone] + analysis.recounts.map(recount => recount.count) {
    for _, tally in count.tallies { highest = max(highest, rate(tally)) }
  }

  highest
}

// To a tenth of one percent.
fn percent(tally: Tally, scale: F64) -> F64 {
  if scale == 0.0 { 0.0 } else { (rate(tally) / scale * 1000.0).round() / 10.0 }
}
