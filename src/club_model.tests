// Runs generated steps on the real server and on a plain list, and compares what each angler is
// sent. That covers what the proofs take on trust: the store, its indexes, restarts and the JSON.
import server/scenarios { TestClient, kill, start, wait }
import ./account { joined }
import ./club { go_fishing, new_club, report_of }
import ./main { play }
import ./tally { FishCount, Hours, SessionHours, Tally }
import ./verdict { Count, Verdict }
import ./ponds
import ./sessions { correct_to, latest_entry, take_back }

type Angler = ann | bo | cy
type Pond = mill | lake

table Bait | title: Str {
  corn     | "Corn"
  worm     | "Worm"
}

// There are few of these, so that ties and equal sessions are common.
table Outing | hours: SessionHours | fish: FishCount {
  empty      | 1.5                 | 0
  fair       | 1.5                 | 1
  good       | 3                   | 4
}

data Row { angler: Angler, pond: Pond, bait: Bait, outing: Outing }

// A correction or a withdrawal is of that angler's latest session.
type Step = report(Row) | correct(Angler, Bait, Outing) | withdraw(Angler) | two_days_pass | crash
type Rows = List<Row> where it.size <= 12
type Steps = List<Step> where it.size <= 8

test "the server agrees with a plain list of sessions" (first: Rows, steps: Steps) with scenarios {
  set_time_limit(5m)
  follow(first.map(row => Step.report(row)) + steps)
}

// Generated steps seldom earn a recommendation.
test "the server agrees with the list as a recommendation is won and lost" with scenarios {
  follow([
    :report(Row { angler: :ann, pond: :mill, bait: :corn, outing: :good }),
    :report(Row { angler: :cy, pond: :mill, bait: :worm, outing: :fair }),
    :report(Row { angler: :bo, pond: :mill, bait: :corn, outing: :good }),
    :two_days_pass,
    :report(Row { angler: :bo, pond: :mill, bait: :corn, outing: :empty }),
    :report(Row { angler: :bo, pond: :mill, bait: :corn, outing: :empty }),
    :crash,
    :correct(:bo, :worm, :empty),
    :withdraw(:bo),
    :withdraw(:ann),
    :correct(:ann, :corn, :fair),
    :correct(:cy, :worm, :good),
  ])
}

fn follow(steps: [Step]) {
  play(() => {
    club = new_club()
    clients = Angler.all.map(angler => joined(angler.name))
    (pond_ids, bait_ids) = ([club.mill, club.lake], [club.corn, club.worm])

    // The rows before `settled_count` are too old to withdraw.
    var rows = List<Row>(), settled_count = 0
    for step in steps {
      match step {
        :report(row) => {
          (pond_id, bait_id) = (pond_ids[Int(row.pond)], bait_ids[Int(row.bait)])
          go_fishing(clients[Int(row.angler)], pond_id, bait_id, row.outing.hours, row.outing.fish)
          rows.push(row)
        }
        :correct(angler, bait, outing) => {
          at = rows.find_last_where(row => row.angler == angler) else continue
          client = clients[Int(angler)]
          typed = report_of(bait_ids[Int(bait)], outing.hours, outing.fish)
          if at < settled_count
              and (bait != rows[at].bait or outing.hours < rows[at].outing.hours) {
            expect correct_to(client, latest_entry(client), typed) fails e and e.kind is :invalid
          } else {
            correct_to(client, latest_entry(client), typed)
            rows[at] = Row { ..rows[at], bait, outing }
          }
        }
        :withdraw(angler) => {
          at = rows.find_last_where(row => row.angler == angler) else continue
          client = clients[Int(angler)]
          if at < settled_count {
            expect take_back(client, latest_entry(client)) fails e and e.kind is :forbidden
          } else {
            take_back(client, latest_entry(client))
            rows.remove(at)
          }
        }
        :two_days_pass => {
          wait(48h)
          settled_count = rows.size
        }
        :crash => {
          kill()
          start([])
        }
      }

      for angler in Angler.all {
        for pond in Pond.all {
          there = rows.filter(row => row.pond == pond)
          check_pond(clients[Int(angler)], angler, pond_ids[Int(pond)], there)
        }
      }
    }
  })
}

fn check_pond(client: TestClient, angler: Angler, pond_id: Str, rows: [Row]) {
  card = client.send(Server.ponds.cards()).first_where(it => it.listing.id == pond_id)
    else panic("each pond has a card")
  (pond, log) = (client.send(Server.ponds.one(pond_id)), client.send(Server.ponds.log(pond_id)))
  if not rows.any(row => row.angler == angler) {
    expect pond.chart is none and card.summary is none and log.is_empty()
    return
  }

  chart = pond.chart else panic("a session unlocks the chart")
  expect chart.analysis.verdict == verdict_on(rows) and card.summary?.verdict == verdict_on(rows)
  expect chart.analysis.everyone == count_of(rows) and chart.total == tally_of(rows)
  expect Map.of(chart.analysis.recounts, it => (chart.angler_names[it.left_out], it.count))
    == Map.of(rows, row => (Text(row.angler.name), count_of(without(rows, row.angler))))
  expect log.reversed().map(it => "{it.angler} {it.bait} {it.hours} {it.fish}")
    == rows.map(it => "{it.angler.name} {it.bait.title} {it.outing.hours} {it.outing.fish}")
}

fn without(rows: [Row], angler: Angler) -> List<Row> { rows.filter(row => row.angler != angler) }

fn tally_of(rows: [Row]) -> Tally {
  Tally {
    fish: rows.sum(row => row.outing.fish),
    hours: Hours.units(rows.sum(row => row.outing.hours.units)),
    empty_hours: Hours.units(150 * rows.count(row => row.outing is :empty)),
  }
}

fn count_of(rows: [Row]) -> Count {
  tallies =
    Map.of(rows, row => (Text(row.bait.title), tally_of(rows.filter(it => it.bait == row.bait))))
  best = tallies.values().map(rate).max() else 0.0
  on_top = tallies.keys().filter(bait => best > 0.0 and rate(tallies[bait]) == best)
  Count { tallies, leader: if on_top.size == 1 { on_top[0] } else { none } }
}

// These numbers are so small that two rates only round to one float if they're equal.
fn rate(tally: Tally) -> F64 { F64(tally.fish) / F64(tally.hours.units) }

fn verdict_on(rows: [Row]) -> Verdict {
  bait = count_of(rows).leader else return :no_leader
  stays = rows.all(row => count_of(without(rows, row.angler)).leader == bait)
  if stays { :recommended(bait) } else { :luck_or_skill(bait) }
}
