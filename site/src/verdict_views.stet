// Puts the server's verdict on a pond into words.
import icons { Icon }
import locale
import ../../src/periods { Period }
import ../../src/ponds { Chart, Summary }
import ../../src/verdict { Count, Recount, Verdict }
import ./few_hours { VerdictHoursMark }
import ./period_names { is_all_time, period_name }
import ./retired_baits { RetiredMark }

pub view VerdictBanner(
  found: Verdict,
  everyone: Count,
  period: Period,
  detail: Str,
  retired: [Text],
) {
  <div class="verdict {tone(found)}">
    <span class="seal"><Icon name={icon_for(found)}/></span>
    <div>
      <div class="title">
        <p class="kind">{kind_of(found)}</p>
        <span class="period">{period_name(period)}</span>
      </div>
      <div class="title">
        <p class="headline">
          {headline(found, everyone)}
          if everyone.leader is some(bait) and retired.has(bait) { <RetiredMark/> }
        </p>
        <VerdictHoursMark everyone={everyone}/>
      </div>
      <p>{detail}</p>
    </div>
  </div>
}

// A verdict in one sentence. `scope` names its period, as in " over all time".
pub view VerdictLine(summary: Summary, scope: Str = "", retired: [Text]) {
  <span class="verdict-line {tone(summary.verdict)}">
    match summary.verdict {
      :recommended(bait) | :luck_or_skill(bait) => {
        <strong>{bait}</strong>
        if retired.has(bait) { <RetiredMark/> }
      }
      :no_leader => "No bait"
    }
    " is {standing(summary.verdict)}{scope}"
    <VerdictHoursMark everyone={summary.everyone}/>
  </span>
}

table standing(found: Verdict) -> Str {
  :recommended(_)   => "recommended"
  :luck_or_skill(_) => "one person's luck or skill"
  :no_leader        => "in the lead"
}

// The class that colors a verdict and its leading bar.
pub table tone(found: Verdict) -> Literal {
  :recommended(_)   => "tone-recommended"
  :luck_or_skill(_) => "tone-luck"
  :no_leader        => "tone-open"
}

fn icon_for(found: Verdict) -> icons.Drawing {
  match found {
    :recommended(_) => icons.award
    :luck_or_skill(_) => icons.clover
    :no_leader => icons.scale
  }
}

table kind_of(found: Verdict) -> Str {
  :recommended(_)   => "Club recommendation"
  :luck_or_skill(_) => "One person's luck or skill"
  :no_leader        => "No bait in the lead"
}

fn headline(found: Verdict, everyone: Count) -> Text {
  match found {
    :recommended(bait) | :luck_or_skill(bait) => bait
    :no_leader => outcome(everyone)
  }
}

pub fn outcome(count: Count) -> Text {
  if count.leader is some(bait) { return "{bait} on top" }
  if count.tallies.is_empty() { return "No sessions" }
  if count.tallies.all((_, tally) => tally.fish == 0) { "No fish" } else { "A tie" }
}

pub fn reason(chart: Chart, period: Period) -> Text {
  match chart.analysis.verdict {
    :recommended(_) => "It stays on top whichever of the {chart.analysis.recounts.size} anglers is left out.{caveat(chart, period)}"
    :luck_or_skill(bait) =>
      "It tops the chart, but loses its outright lead without {depends_on(chart, bait)}."
    :no_leader if chart.total.fish == 0 and is_all_time(period) =>
      "Every hour here has been empty so far."
    :no_leader if chart.total.fish == 0 => "Every hour in this period has been empty."
    :no_leader => "The best baits have caught at exactly the same rate."
  }
}

// Says so if the recommended bait had no rival to beat, in the chart or in a recount.
fn caveat(chart: Chart, period: Period) -> Text {
  if chart.analysis.everyone.tallies.size == 1 {
    return " No other bait has been tried here{within(period)}."
  }

  recount = chart.analysis.recounts.first_where(it => it.count.tallies.size == 1) else return ""
  " Only {left_out_name(chart, recount)} has tried another bait{within(period)}."
}

// This ends a sentence that may be untrue of the pond's other sessions.
pub fn within(period: Period) -> Str {
  if is_all_time(period) { "" } else { " in this period" }
}

fn depends_on(chart: Chart, bait: Text) -> Text {
  upsets = chart.analysis.recounts.filter(recount => recount.count.leader != bait)
  if upsets.size > 3 { return "any one of {upsets.size} anglers" }
  var names = upsets.map(recount => left_out_name(chart, recount))
  locale.sort_by(edit names, name => name)
  locale.list(names, :disjunction)
}

pub fn left_out_name(chart: Chart, recount: Recount) -> Text {
  chart.angler_names.get(recount.left_out) else panic("the chart names each of its anglers")
}
