// A pond's chart, beside a tab for each angler that redraws it without them.
import locale
import widgets/tabs
import ../../src/periods { Period }
import ../../src/ponds { Chart, Elsewhere }
import ../../src/verdict { Count }
import ./bait_chart { BaitChart }
import ./elsewhere { UntriedElsewhere }
import ./period_names { is_all_time }
import ./verdict_views { left_out_name, outcome }

// The choice that leaves nobody out. Every other is an angler's id.
const everyone = ""

pub view Recounts(
  pond_id: Text,
  chart: Chart,
  period: Period,
  untried_baits: [Text],
  retired: [Text],
) {
  var picked: Text = everyone

  // The angler who was picked may since have withdrawn their only session, or have none in this
  // period.
  live choice: Text = if chart.angler_names.has(@picked) { @picked } else { everyone }

  // This reads every other pond, so the chart doesn't wait for it.
  live other_ponds = Server.ponds.elsewhere(pond_id, period)
  live elsewhere: Map<Text, Elsewhere> = @other_ponds else Map()
  live named = chart.analysis.everyone.tallies.keys() + untried_baits

  <div class="recounts">
    <tabs.Panel id="recounts" class="card stack">
      <h2>"Fish per hour, {phrase(chart, @choice)}"</h2>
      <BaitChart
        chart={chart}
        period={period}
        shown={count_for(chart, @choice)}
        retired={retired}
        elsewhere={@elsewhere}
      />
      <small class="muted">
        "Each ring is the bait's rate with one of its anglers left out."
        if @choice != everyone { " A dashed outline is its rate with everyone." }
      </small>
      if not untried_baits.is_empty() {
        when = if is_all_time(period) { "here yet" } else { "in this period" }
        <p class="untried">"Not tried {when}: {locale.list(untried_baits)}."</p>
        <UntriedElsewhere baits={untried_baits} elsewhere={@elsewhere}/>
      }
      if @other_ponds.failure is not none {
        <small class="danger">"The figures for other ponds couldn't be loaded."</small>
      } else if @named.any(bait => @elsewhere.has(bait)) {
        <small class="muted">"Other ponds only count if you can see their charts."</small>
      }
    </tabs.Panel>
    <div class="card stack picker">
      <h2>"Leave one angler out"</h2>
      <tabs.Tabs
        id="recounts"
        class="choices"
        aria-label="Who is left out"
        is_vertical={true}
        items={choices(chart)}
        selected={@choice}
        on.select={@picked = value}
      >
        view label(item) { <ChoiceLabel chart={chart} choice={item}/> }
      </tabs.Tabs>
    </div>
  </div>
}

view ChoiceLabel(chart: Chart, choice: Text) {
  <span class="who">
    if chart.angler_names.get(choice) is some(name) { "Without {name}" } else { "With everyone" }
  </span>
  <span class="badge" class.warning={changes_lead(chart, choice)}>
    {outcome(count_for(chart, choice))}
  </span>
}

// The anglers who change the lead come first, since they explain the verdict.
fn choices(chart: Chart) -> List<Text> {
  var recounts = copy chart.analysis.recounts
  locale.sort_by(edit recounts, recount => left_out_name(chart, recount))
  anglers = recounts.map(recount => recount.left_out).sorted_by(id => not changes_lead(chart, id))
  [Text(everyone)] + anglers
}

fn count_for(chart: Chart, choice: Str) -> Count {
  chart.analysis.recounts.first_where(it => it.left_out == choice)?.count
    else chart.analysis.everyone
}

fn changes_lead(chart: Chart, choice: Str) -> Bool {
  count_for(chart, choice).leader != chart.analysis.everyone.leader
}

fn phrase(chart: Chart, choice: Str) -> Text {
  if chart.angler_names.get(choice) is some(name) { "without {name}" } else { "with everyone" }
}
