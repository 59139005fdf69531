// Searching and sorting a pond's log and a logbook.
import test_tabs { BrowserTab, css }
import unicode
import server/scenarios { TestClient }
import ./helpers/accounts { joined }
import ./helpers/club { Club, corn_is_recommended, new_club }
import ./helpers/reports {
  correct_fish, correct_to, date, go_fishing, latest_entry, report_of, take_back,
}
import ./helpers/screens { column }
import ./main { play }
import ./sessions { Report }

with scenarios, test_tabs

// Each row is the text of its cells after the day.
fn found_by(tab: BrowserTab, search: Str) -> List<Text> {
  tab.type(css("input[type=search]"), search)
  cells = tab.texts(css("tbody tr > :nth-child(n+2):nth-child(-n+6)"))
  cells.chunks(5).map(row => Text(row.join(" ").trim()))
}

// Ann corrects her session on worm, and Cy withdraws an empty one. Returns them both.
fn rows_are_marked(club: Club) -> (TestClient, TestClient) {
  (ann, cy) = (corn_is_recommended(club), joined("Cy"))
  correct_fish(ann, latest_entry(ann), 7)
  go_fishing(cy, club.mill, club.corn, hours: 8, fish: 0, note: "Windy")
  take_back(cy, latest_entry(cy))
  (ann, cy)
}

test "a pond's log is searched by its marks" {
  play(() => {
    club = new_club()
    tab = rows_are_marked(club).0.open_tab("/ponds/{club.mill}")
    for search in ["withdrawn", "EMPTY"] {
      expect found_by(tab, search) == ["Cy Corn 8 Empty Withdrawn"]
    }

    for search in ["Corrected", "first reported"] {
      expect found_by(tab, search) == ["Ann Worm 2 7 Corrected First reported as 2 fish"]
    }

    expect found_by(tab, "Windy").is_empty()
    expect found_by(tab, "Bo") == ["Bo Worm 2 2", "Bo Corn 2 4"]
  })
}

test "a logbook is searched by its marks" {
  play(() => {
    (ann, cy) = rows_are_marked(new_club())
    (anns, cys) = (ann.open_tab("/logbook"), cy.open_tab("/logbook"))
    for search in ["Withdrawn", "Empty"] {
      expect found_by(cys, search) == ["Mill Pond Corn 8 Empty Withdrawn"]
      expect found_by(anns, search).is_empty()
    }
  })
}

test "a log and a logbook are sorted by their numbers, and not by how those are written" {
  play(() => {
    (club, ann) = (new_club(), joined("Ann"))
    go_fishing(ann, club.mill, club.corn, hours: 10, fish: 10)
    go_fishing(ann, club.mill, club.corn, hours: 2, fish: 0)
    go_fishing(ann, club.mill, club.corn, hours: 9, fish: 9)
    go_fishing(ann, club.mill, club.corn, hours: 3, fish: 1_200)
    for address in [Text("/ponds/{club.mill}"), "/logbook"] {
      tab = ann.open_tab(address)
      tab.click(css("th button", text: "Fish"))
      expect column(tab, 5) == ["Empty", "9", "10", "1,200"]
      tab.click(css("th button", text: "Hours"))
      expect column(tab, 4) == ["2", "3", "9", "10"]
    }
  })
}

type Correction = not_corrected | of_note | of_day | of_bait | of_hours | of_fish
data History { is_empty: Bool, correction: Correction, is_withdrawn: Bool }
type Histories = List<History> where it.size <= 5

fn live_through(angler: TestClient, club: Club, history: History) {
  first = report_of(club.corn, 2, if history.is_empty { 0 } else { 1_200 })
  angler.send(Server.sessions.add(club.mill, first))
  correct_to(angler, latest_entry(angler), match history.correction {
    :not_corrected => first
    :of_note => Report { ..first, note: "Calm" }
    :of_day => Report { ..first, day: date("2026-07-10") }
    :of_bait => Report { ..first, bait_id: club.worm }
    :of_hours => Report { ..first, hours: 3 }
    :of_fish => Report { ..first, fish: if history.is_empty { 1 } else { 0 } }
  })

  if history.is_withdrawn { take_back(angler, latest_entry(angler)) }
}

// This reads the marks off the screen, so it also covers one that's added later.
test "whatever a row is marked with finds it, and a mark finds no other" (histories: Histories) {
  set_time_limit(5m)
  play(() => {
    (club, ann) = (new_club(), joined("Ann"))
    go_fishing(ann, club.mill, club.bread, hours: 1, fish: 1)
    for history in histories { live_through(ann, club, history) }
    for address in [Text("/ponds/{club.mill}"), "/logbook"] {
      tab = ann.open_tab(address)
      rows = found_by(tab, "")
      (marks, remarks) = (tab.texts(css("tbody .badge")), tab.texts(css("tbody small")))
      for mark in Set.of(marks) {
        expect found_by(tab, unicode.upper(mark)) == rows.filter(row => row.contains(mark))
      }

      // Each word is looked for by itself, so other rows may have them all too.
      for remark in Set.of(remarks) {
        expect found_by(tab, unicode.lower(remark)).filter(row => row.contains(remark))
          == rows.filter(row => row.contains(remark))
      }
    }
  })
}
