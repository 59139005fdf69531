// Reporting a session and keeping a logbook, through the page.
import test_tabs { css }
import server/scenarios { becomes_true, wait }
import ./helpers/accounts { joined }
import ./helpers/club { new_club }
import ./helpers/reports { go_fishing, latest_entry, take_back }
import ./helpers/screens { column, fill_in }
import ./listings { Details }
import ./main { play }
import ./sessions

with scenarios, test_tabs

test "an angler reports an empty session, and its hours count in their logbook" {
  play(() => {
    (club, ann) = (new_club(), joined("ann"))
    go_fishing(ann, club.lake, club.worm, hours: 1.5, fish: 6)
    tab = ann.open_tab("/report")
    tab.type("Pond", "Mill Pond")
    fill_in(tab, "Corn", hours: "2.5", fish: "0")
    tab.click("Save session")
    expect tab.is_visible("Saved. Your empty hours count too.")

    tab.click("Logbook")
    expect tab.texts(css(".stats dd")) == ["2", "6", "4", "2.5 of them empty", "1.50"]
    expect column(tab, 1) == ["Mar 1, 2027", "Feb 28, 2027"]
    expect column(tab, 2) == ["Mill Pond", "Long Lake"] and column(tab, 3) == ["Corn", "Worm"]
    expect column(tab, 4) == ["2.5", "1.5"] and column(tab, 5) == ["Empty", "6"]

    tab.click("Report")
    expect tab.value("Hours") == "" and tab.value("Fish") == ""
  })
}

test "a mistake is explained, and nothing is saved" {
  play(() => {
    (club, ann) = (new_club(), joined("ann"))
    tab = ann.open_tab("/report?pond={club.mill}")
    for (hours, fish, message) in [
      ("0", "3", "Enter more than 0 hours, and at most 168."),
      ("169", "3", "Enter more than 0 hours, and at most 168."),
      ("2", "-1", "Enter a number of fish from 0 to 9,999."),
    ] {
      fill_in(tab, "Corn", hours, fish)
      tab.click("Save session")
      expect tab.is_visible(message) and tab.value("Hours") == hours
    }

    tab.click("Logbook")
    expect tab.is_visible("Nothing yet. Report your last trip, even if you caught nothing.")
  })
}

test "a session is saved once, whatever the network does" {
  play(() => {
    (club, ann) = (new_club(), joined("ann"))
    tab = ann.open_tab("/report?pond={club.mill}")
    fill_in(tab, "Corn", hours: "2", fish: "3")
    tab.set_network(each(:lost_request(1), :lost_reply(1), :repeat(5s)))
    tab.click("Save session")
    wait(45s)
    expect ann.send(Server.sessions.mine()).entries.size == 1
  })
}

test "an angler is told if their bait is retired while the report is on its way" {
  play(() => {
    (club, ann) = (new_club(), joined("ann"))
    tab = ann.open_tab("/report?pond={club.mill}")
    fill_in(tab, "Corn", hours: "2", fish: "3")
    tab.set_network(:late_request(2s))
    tab.click("Save session")
    club.secretary.send(Server.listings.set_retired(club.corn, true))
    expect becomes_true(10s, () => tab.has_text(css("body"), "Corn has been retired"))
    expect ann.send(Server.sessions.mine()).entries.is_empty()
  })
}

test "the form offers only the ponds and baits that are in use" {
  play(() => {
    ann = joined("ann")
    expect ann.open_tab("/report").is_visible("A secretary has to list a pond and a bait first.")
    club = new_club()
    for id in [club.lake, club.corn] { club.secretary.send(Server.listings.set_retired(id, true)) }
    expect ann.open_tab("/report").texts(css("option"))
      == ["Choose a pond", "Mill Pond", "Choose a bait", "Bread", "Worm"]
  })
}

const menu = "Change Corn at Mill Pond on Feb 28, 2027"

test "an angler corrects a session, and then withdraws it, even if its bait is retired" {
  play(() => {
    (club, ann) = (new_club(), joined("ann"))
    go_fishing(ann, club.mill, club.corn, hours: 3, fish: 40)
    club.secretary.send(Server.listings.set_retired(club.corn, each(false, true)))
    tab = ann.open_tab("/logbook")
    tab.click(menu)
    tab.click("Correct")
    tab.type(css("dialog [inputmode=numeric]"), "4")
    tab.click("Save correction")
    expect column(tab, 5) == ["4"]

    tab.click(menu)
    tab.click("Withdraw")
    expect tab.has_text(css("dialog"), "others will still see it in the pond's log")
    tab.click("Withdraw it")
    expect column(tab, 5) == ["4"] and column(tab, 6) == ["Withdrawn"] and not tab.is_visible(menu)
  })
}

test "after two days, an empty session can't be withdrawn" {
  play(() => {
    (club, ann) = (new_club(), joined("ann"))
    go_fishing(ann, club.mill, club.corn, hours: 3, fish: 0)
    wait(48h)
    tab = ann.open_tab("/logbook")
    tab.click(menu)
    expect tab.is_visible("Correct") and not tab.is_visible("Withdraw")
    expect take_back(ann, latest_entry(ann)) fails e
      and e.message == "A session can only be withdrawn for 48 hours. You can still correct it."
  })
}

test "after two days, an angler is told what they can't correct, and can correct the rest" {
  play(() => {
    (club, ann) = (new_club(), joined("ann"))
    go_fishing(ann, club.mill, club.corn, hours: 3, fish: 40)
    wait(48h)
    tab = ann.open_tab("/logbook")
    expect tab.has_text(css("hgroup"), "48 hours to withdraw it, change its day or bait")
    tab.click(menu)
    tab.click("Correct")
    for (bait, hours, refusal) in [
      ("Worm", "3", "its bait can't be changed"),
      ("Corn", "2.99", "its hours can't be lowered"),
    ] {
      fill_in(tab, bait, hours, fish: "4")
      tab.click("Save correction")
      expect tab.is_visible("This was reported over 48 hours ago, so {refusal}.")
    }

    fill_in(tab, "Corn", hours: "3.5", fish: "4")
    tab.type("Day", "2027-02-27")
    tab.click("Save correction")
    expect tab.texts(css("dialog .field-pair > div:has([type=date])"))
      == ["Day This was reported over 48 hours ago, so its day can't be changed."]

    tab.type("Day", "2027-02-28")
    tab.click("Save correction")
    expect column(tab, 4) == ["3.5"] and column(tab, 5) == ["4"]
  })
}

test "choosing a bait shows the secretary's note on it" {
  play(() => {
    club = new_club()
    _ = club.secretary.send(Server.listings.add(:bait, Details {
      name: "Hemp",
      note: "Cooked only",
    }))

    tab = joined("ann").open_tab("/report")
    tab.type("Bait", "Hemp")
    expect tab.is_visible("Cooked only")
  })
}
