import tasks
import test_tabs { css }
import server/scenarios { anonymous }
import ./helpers/accounts { joined, signed_in }
import ./helpers/club { listed_names }
import ./main { play }

with scenarios

test "a secretary lists ponds and baits, and anglers see the ponds in order" with test_tabs {
  play(() => {
    (office, home) = (signed_in("admin").open_tab("/"), joined("ann").open_tab("/"))
    expect home.is_visible("No ponds are listed yet.")
    office.click("Club lists")
    for name in ["Mill Pond", "alder Pool"] {
      office.type("New pond", name)
      office.click("Add pond")
    }

    office.type("New bait", " ")
    office.click("Add bait")
    expect office.is_visible("Enter a name of up to 60 characters.")
    office.type("New bait", "Bread")
    office.click("Add bait")
    expect office.texts(css(".listings strong")) == ["alder Pool", "Mill Pond", "Bread"]
    home.reload()
    expect home.texts(css(".pond-card h2")) == ["alder Pool", "Mill Pond"]
    expect not home.is_visible("Club lists")
  })
}

test "when two secretaries take one name at once, just one gets it" {
  play(() => {
    (admin, clerk) = (signed_in("admin"), joined("clerk", :secretary))
    (maize, corn) = (Details { name: "Maize" }, Details { name: "Corn" })
    id = admin.send(Server.listings.add(:bait, maize))
    simulate(only: [], () => {
      replies = tasks.map_index(2, i => match i {
        0 => admin.post_call(Server.listings.update(id, Edit.of(maize, corn)))
        else => clerk.post_call(Server.listings.add(:bait, corn))
      })

      expect replies.count(reply => reply.status() == 200) == 1
      expect replies.count(reply => reply.contains("Corn is already on the list.")) == 1
      expect listed_names(admin, :bait).count(name => name == "Corn") == 1
    })
  })
}

test "a secretary renames a bait, retires it and restores it" with test_tabs {
  play(() => {
    admin = signed_in("admin")
    _ = admin.send(Server.listings.add(:bait, Details { name: "corn" }))
    _ = admin.send(Server.listings.add(:bait, Details { name: "Worm" }))
    tab = admin.open_tab("/lists")
    tab.click("Edit corn")
    tab.type("Name", "worm")
    tab.click("Save")
    expect tab.is_visible("Worm is already on the list.")
    tab.type("Name", "Corn")
    tab.type("Note for anglers", "From a tin")
    tab.click("Save")
    expect listed_names(admin, :bait) == ["Corn", "Worm"] and tab.is_visible("From a tin")

    tab.click("Retire Corn")
    expect tab.is_visible("Retired")
    tab.click("Restore Corn")
    expect not tab.is_visible("Retired")
  })
}

test "an edit from a screen that's out of date doesn't undo another secretary's" {
  play(() => {
    (admin, corn) = (signed_in("admin"), Details { name: "Corn" })
    id = admin.send(Server.listings.add(:bait, corn))
    _ = admin.send(Server.listings.update(id, Edit.of(corn, Details { name: "Sweetcorn" })))
    expect admin.send(Server.listings.update(id, Edit.of(corn, Details { name: "Maize" }))) fails e
      and e.code == "changed_elsewhere"
    expect listed_names(admin, :bait) == ["Sweetcorn"]
  })
}

test "an angler can't change the lists, and a visitor can't read them" with test_tabs {
  play(() => {
    (ann, moat) = (joined("ann"), Details { name: "Moat" })
    expect ann.send(Server.listings.add(:pond, moat)) fails e and e.kind is :forbidden
    id = signed_in("admin").send(Server.listings.add(:pond, moat))
    expect ann.send(Server.listings.update(id, Edit.of(moat, moat))) fails e
      and e.kind is :forbidden
    expect ann.send(Server.listings.set_retired(id, true)) fails e and e.kind is :forbidden
    expect ann.open_tab("/lists").is_visible("Only a secretary can change the lists.")
    expect anonymous().send(Server.listings.list(:pond)) fails e and e.kind is :signed_out
  })
}
