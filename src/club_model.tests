// Runs generated steps on the real server and on a plain list, and compares what each angler is
// sent. That covers what the proofs take on trust: the store, its indexes, restarts and the JSON.
import time
import server/scenarios { TestClient, kill, start, wait }
import ./helpers/accounts { joined }
import ./helpers/club { add_listing, new_club }
import ./helpers/reports { correct_to, date, go_fishing, report_of, take_back }
import ./main { play }
import ./periods { Period }
import ./ponds
import ./sessions { Entry, Report }
import ./tally { FishCount, Hours, SessionHours, Tally }
import ./verdict { Count, Verdict }

type Angler = ann | bo | cy
type Pond = mill | lake | weir

table Bait | title: Str {
  corn     | "Corn"
  worm     | "Worm"
}

// There are few of these, so that ties and equal sessions are common.
table Outing | hours: SessionHours | fish: FishCount {
  empty      | 1.5                 | 0
  fair       | 1.5                 | 1
  good       | 3                   | 4
}

table Day       | text: Str {
  last_january  | "2025-01-31"
  new_years_eve | "2025-12-31"
  new_year      | "2026-01-01"
  july          | "2026-07-10"
}

// Each stands for a period.
type Season = all_time | january | winter | from_new_year | to_new_year | one_day | late_winter

fn period_of(season: Season) -> Period {
  (winter, new_year) = (Set<time.Month>.of([12, 1, 2]), date("2026-01-01"))
  match season {
    :all_time => Period {}
    :january => Period { months: Set.of([1]) }
    :winter => Period { months: winter }
    :from_new_year => Period { first_day: new_year }
    :to_new_year => Period { last_day: new_year }
    :one_day => Period { first_day: new_year, last_day: new_year }
    :late_winter => Period { months: winter, first_day: date("2025-02-01") }
  }
}

// This was worked out by hand.
table has_day(season: Season, day: Day) -> Bool {
  :all_time               | _                           => true
  :january                | :last_january or :new_year  => true
  :winter or :to_new_year | :last_january or :new_years_eve or :new_year => true
  :from_new_year          | :new_year or :july          => true
  :one_day                | :new_year                   => true
  :late_winter            | :new_years_eve or :new_year => true
  _                       | _                           => false
}

data Row { angler: Angler, pond: Pond, bait: Bait, outing: Outing, day: Day = :july }

// Nothing ever leaves the list.
data Kept { row: Row, first: Row, is_corrected: Bool = false, is_withdrawn: Bool = false }

// A correction or a withdrawal is of that angler's latest session that isn't withdrawn.
type Step =
  | report(Row)
  | correct(Angler, Bait, Outing)
  | move(Angler, Day)
  | withdraw(Angler)
  | two_days_pass
  | crash

type Rows = List<Row> where it.size <= 12
type Steps = List<Step> where it.size <= 8

test "the server agrees with a plain list of sessions" (first: Rows, steps: Steps, season: Season)
    with scenarios {
  set_time_limit(5m)
  follow(first.map(row => Step.report(row)) + steps, season)
}

// Generated steps seldom earn a recommendation.
test "the server agrees with the list as a recommendation is won and lost" with scenarios {
  follow([
    :report(Row { angler: :ann, pond: :mill, bait: :corn, outing: :good }),
    :report(Row { angler: :cy, pond: :mill, bait: :worm, outing: :fair }),
    :report(Row { angler: :bo, pond: :mill, bait: :corn, outing: :good }),
    :two_days_pass,
    :report(Row { angler: :bo, pond: :mill, bait: :corn, outing: :empty }),
    :report(Row { angler: :bo, pond: :mill, bait: :corn, outing: :empty }),
    :crash,
    :correct(:bo, :worm, :empty),
    :withdraw(:bo),
    :withdraw(:ann),
    :correct(:ann, :corn, :fair),
    :correct(:cy, :worm, :good),
  ])
}

test "the server agrees with the list as an angler withdraws one session after another"
    with scenarios {
  empty = Step.report(Row { angler: :ann, pond: :mill, bait: :corn, outing: :empty })
  follow([empty, empty, :withdraw(:ann), :correct(:ann, :worm, :good), :withdraw(:ann)])
}

test "the server agrees with the list in each period, as sessions move and settle" with scenarios {
  set_time_limit(5m)
  var steps = List<Step>()
  for day in Day.all {
    steps.push(:report(Row { angler: :ann, pond: :mill, bait: :corn, outing: :good, day }))
  }

  steps += [
    :report(Row { angler: :bo, pond: :mill, bait: :corn, outing: :fair }),
    :move(:bo, :new_year),
    :two_days_pass,
    :move(:bo, :july),
    :report(Row { angler: :cy, pond: :mill, bait: :worm, outing: :empty, day: :new_years_eve }),
    :withdraw(:cy),
  ]
  follow(steps, Season.all[each(0..7)])
}

test "the server agrees with the list as other ponds are unlocked, and locked again"
    with scenarios {
  follow([
    :report(Row { angler: :bo, pond: :lake, bait: :corn, outing: :good }),
    :report(Row { angler: :bo, pond: :weir, bait: :corn, outing: :empty, day: :new_year }),
    :report(Row { angler: :ann, pond: :mill, bait: :corn, outing: :fair }),
    :report(Row { angler: :ann, pond: :lake, bait: :corn, outing: :fair }),
    :report(Row { angler: :ann, pond: :weir, bait: :worm, outing: :empty }),
    :correct(:ann, :corn, :good),
    :withdraw(:ann),
    :withdraw(:bo),
  ])
}

// After each step, this compares all time, and that season.
fn follow(steps: [Step], season: Season = :winter) {
  play(() => {
    club = new_club()
    clients = Angler.all.map(angler => joined(angler.name))
    pond_ids = [club.mill, club.lake, add_listing(club.secretary, :pond, "Weir")]
    bait_ids = [club.corn, club.worm]

    // The rows before `settled_count` are too old to withdraw.
    var kept = List<Kept>(), settled_count = 0
    for step in steps {
      match step {
        :report(row) => {
          (pond_id, bait_id) = (pond_ids[Int(row.pond)], bait_ids[Int(row.bait)])
          (client, outing) = (clients[Int(row.angler)], row.outing)
          go_fishing(client, pond_id, bait_id, outing.hours, outing.fish, day: row.day.text)
          kept.push(Kept { row, first: row })
        }
        :correct(angler, bait, outing) => {
          at = latest_of(kept, angler) else continue
          (client, was) = (clients[Int(angler)], kept[at].row)
          typed = Report {
            ..report_of(bait_ids[Int(bait)], outing.hours, outing.fish),
            day: date(was.day.text),
          }

          if at < settled_count and (bait != was.bait or outing.hours < was.outing.hours) {
            expect correct_to(client, latest_counted(client), typed) fails e and e.kind is :invalid
          } else {
            correct_to(client, latest_counted(client), typed)
            kept[at].row = Row { ..was, bait, outing }
            if kept[at].row != was { kept[at].is_corrected = true }
          }
        }
        :move(angler, day) => {
          at = latest_of(kept, angler) else continue
          if day == kept[at].row.day { continue }
          client = clients[Int(angler)]
          entry = latest_counted(client)
          typed = Report { ..entry.report, day: date(day.text) }
          if at < settled_count {
            expect correct_to(client, entry, typed) fails e and e.kind is :invalid
          } else {
            correct_to(client, entry, typed)
            kept[at].row.day = day
            kept[at].is_corrected = true
          }
        }
        :withdraw(angler) => {
          at = latest_of(kept, angler) else continue
          client = clients[Int(angler)]
          if at < settled_count {
            expect take_back(client, latest_counted(client)) fails e and e.kind is :forbidden
          } else {
            take_back(client, latest_counted(client))
            kept[at].is_withdrawn = true
          }
        }
        :two_days_pass => {
          wait(48h)
          settled_count = kept.size
        }
        :crash => {
          kill()
          start([])
        }
      }

      for angler in Angler.all {
        for pond in Pond.all {
          there = kept.filter(it => it.row.pond == pond)
          for asked in [Season.all_time, season] {
            check_pond(clients[Int(angler)], angler, pond_ids[Int(pond)], there, asked)
            sent = Server.ponds.elsewhere(pond_ids[Int(pond)], period_of(asked))
            expect clients[Int(angler)].send(sent) == elsewhere(kept, angler, pond, asked)
          }
        }
      }
    }
  })
}

fn latest_of(kept: [Kept], angler: Angler) -> Size? {
  kept.find_last_where(it => it.row.angler == angler and not it.is_withdrawn)
}

fn latest_counted(client: TestClient) -> Entry {
  entries = client.send(Server.sessions.mine()).entries
  entries.first_where(it => not it.is_withdrawn) else panic("the list has one that counts")
}

fn check_pond(client: TestClient, angler: Angler, pond_id: Str, there: [Kept], season: Season) {
  (period, kept) = (period_of(season), there.filter(it => has_day(season, it.row.day)))
  rows = kept.filter(it => not it.is_withdrawn).map(it => it.row)
  card = client.send(Server.ponds.cards(period)).first_where(it => it.listing.id == pond_id)
    else panic("each pond has a card")
  (pond, log) =
    (client.send(Server.ponds.one(pond_id, period)), client.send(Server.ponds.log(pond_id, period)))
  year = client.send(Server.ponds.year(pond_id, period))
  if latest_of(there, angler) is none {
    expect pond.chart is none and card.summary is none and log.is_empty()
    expect pond.all_time is none and year.is_empty()
    return
  }

  chart = pond.chart else panic("a session unlocks the chart")
  expect chart.analysis.verdict == verdict_on(rows) and card.summary?.verdict == verdict_on(rows)
  expect chart.analysis.everyone == count_of(rows) and chart.total == tally_of(rows)
  expect Map.of(chart.analysis.recounts, it => (chart.angler_names[it.left_out], it.count))
    == Map.of(rows, row => (Text(row.angler.name), count_of(without(rows, row.angler))))
  whole = there.filter(it => not it.is_withdrawn).map(it => it.row)
  expect pond.all_time?.verdict == if season is :all_time { none } else { some(verdict_on(whole)) }
  check_year(year, whole, season)
  expect chart.session_count == rows.size and log.size == kept.size
  for i, logged in log.reversed() { check_logged(logged, kept[i]) }
}

fn elsewhere(
  kept: [Kept],
  reader: Angler,
  pond: Pond,
  season: Season,
) -> Map<Text, ponds.Elsewhere> {
  counted = kept.filter(it => not it.is_withdrawn).map(it => it.row)
  rows = counted.filter(row => {
    row.pond != pond
      and has_day(season, row.day)
      and counted.any(own => own.angler == reader and own.pond == row.pond)
  })

  Map.of(rows, row => {
    with_bait = rows.filter(it => it.bait == row.bait)
    pond_count = Set.of(with_bait.map(it => it.pond)).size
    (Text(row.bait.title), ponds.Elsewhere { tally: tally_of(with_bait), pond_count })
  })
}

fn check_year(year: [ponds.Summary], whole: [Row], season: Season) {
  within_days = whole.filter(row => match season {
    :january | :winter => true
    :late_winter => row.day is not :last_january
    else => has_day(season, row.day)
  })

  expect year.size == 12
  for i, summary in year {
    rows = within_days.filter(row => row.day.text[5..7] == (i + 1).zero_pad(2))
    expect summary.verdict == verdict_on(rows) and summary.everyone == count_of(rows)
    expect summary.session_count == rows.size and summary.total == tally_of(rows)
  }
}

fn check_logged(logged: ponds.LoggedSession, kept: Kept) {
  Row { angler, bait, outing, day, .. } = kept.row
  expect logged.angler == angler.name and logged.bait == bait.title and logged.day == date(day.text)
  expect logged.hours == outing.hours and logged.fish == outing.fish
  expect logged.is_withdrawn == kept.is_withdrawn and logged.is_corrected == kept.is_corrected
  expect logged.first == ponds.FirstReported {
    day: if_other<time.Date>(date(kept.first.day.text), logged.day),
    bait: if_other(Text(kept.first.bait.title), logged.bait),
    hours: if_other<Hours>(kept.first.outing.hours, logged.hours),
    fish: if_other<Int>(kept.first.outing.fish, logged.fish),
  }
}

fn if_other<T: Equal + Copy + Owned>(first: T, present: T) -> T? {
  if first == present { none } else { first }
}

fn without(rows: [Row], angler: Angler) -> List<Row> { rows.filter(row => row.angler != angler) }

fn tally_of(rows: [Row]) -> Tally {
  Tally {
    fish: rows.sum(row => row.outing.fish),
    hours: Hours.units(rows.sum(row => row.outing.hours.units)),
    empty_hours: Hours.units(150 * rows.count(row => row.outing is :empty)),
  }
}

fn count_of(rows: [Row]) -> Count {
  tallies =
    Map.of(rows, row => (Text(row.bait.title), tally_of(rows.filter(it => it.bait == row.bait))))
  best = tallies.values().map(rate).max() else 0.0
  on_top = tallies.keys().filter(bait => best > 0.0 and rate(tallies[bait]) == best)
  Count { tallies, leader: if on_top.size == 1 { on_top[0] } else { none } }
}

// These numbers are so small that two rates only round to one float if they're equal.
fn rate(tally: Tally) -> F64 { F64(tally.fish) / F64(tally.hours.units) }

fn verdict_on(rows: [Row]) -> Verdict {
  bait = count_of(rows).leader else return :no_leader
  stays = rows.all(row => count_of(without(rows, row.angler)).leader == bait)
  if stays { :recommended(bait) } else { :luck_or_skill(bait) }
}
