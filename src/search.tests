// Searching a pond's log and a logbook.
import test_tabs { BrowserTab, css }
import server/scenarios { TestClient }
import ./account { joined }
import ./club { Club, corn_is_recommended, new_club, report_of }
import ./main { play }
import ./sessions { Report, correct_fish, latest_entry, take_back }

with scenarios, test_tabs

// Each row is the text of its cells after the day.
fn found_by(tab: BrowserTab, search: Str) -> List<Text> {
  tab.type(css("input[type=search]"), search)
  cells = tab.texts(css("tbody tr > :nth-child(n+2):nth-child(-n+6)"))
  cells.chunks(5).map(row => Text(row.join(" ").trim()))
}

// Ann corrects her session on worm, and Cy withdraws an empty one. Returns them both.
fn rows_are_marked(club: Club) -> (TestClient, TestClient) {
  (ann, cy) = (corn_is_recommended(club), joined("Cy"))
  correct_fish(ann, latest_entry(ann), 7)
  cy.send(Server.sessions.add(club.mill, Report { ..report_of(club.corn, 8, 0), note: "Windy" }))
  take_back(cy, latest_entry(cy))
  (ann, cy)
}

test "a pond's log is searched by its marks" {
  play(() => {
    club = new_club()
    tab = rows_are_marked(club).0.open_tab("/ponds/{club.mill}")
    for search in ["withdrawn", "EMPTY"] {
      expect found_by(tab, search) == ["Cy Corn 8 Empty Withdrawn"]
    }

    for search in ["Corrected", "first reported"] {
      expect found_by(tab, search) == ["Ann Worm 2 7 Corrected First reported as 2 fish"]
    }

    expect found_by(tab, "Windy").is_empty()
    expect found_by(tab, "Bo") == ["Bo Worm 2 2", "Bo Corn 2 4"]
  })
}

test "a logbook is searched by its marks" {
  play(() => {
    (ann, cy) = rows_are_marked(new_club())
    (anns, cys) = (ann.open_tab("/logbook"), cy.open_tab("/logbook"))
    for search in ["Withdrawn", "Empty"] {
      expect found_by(cys, search) == ["Mill Pond Corn 8 Empty Withdrawn"]
      expect found_by(anns, search).is_empty()
    }
  })
}
