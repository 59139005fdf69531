import test_tabs
import server/scenarios { checkpoint }
import ./helpers/accounts { accept, code_in_link, id_of, invite, joined, signed_in }
import ./main { play }
import ./people

test "an admin invites someone as a secretary, demotes them, and disables them"
    with scenarios, test_tabs {
  play(() => {
    (office, since) = (signed_in("admin").open_tab("/account"), checkpoint())
    office.click("People")
    office.type("Their name", "ann")
    office.type("Their email", "ann@example.com")
    office.type("Their role", "secretary")
    office.click("Invite")
    accept(code_in_link("ann", since))

    ann = signed_in("ann")
    expect ann.send(Server.people.list()).size == 2
    office.click("Make ann@example.com angler")
    expect ann.send(Server.people.list()) fails e and e.kind is :forbidden
    office.click("Disable ann@example.com")
    expect ann.send(Server.people.list()) fails e and e.kind is :signed_out
  })
}

test "a secretary can't give a role, or change their equals or an admin" with scenarios {
  play(() => {
    (ann, _) = (joined("ann", :secretary), joined("bo", :secretary))
    expect invite(ann, "cy", :secretary) fails e and e.kind is :forbidden
    for person in ann.send(Server.people.list()) {
      expect ann.send(Server.people.set_disabled(person.id, true)) fails e and e.kind is :forbidden
    }
  })
}

test "an admin can disable another, even the first, but not themselves" with scenarios {
  play(() => {
    (ann, first) = (joined("ann", :admin), signed_in("admin"))
    ann_id = id_of(first, "ann")
    ann.send(Server.people.set_disabled(id_of(ann, "admin"), true))
    expect first.send(Server.people.list()) fails e and e.kind is :signed_out
    expect ann.send(Server.people.set_disabled(ann_id, true)) fails e and e.kind is :forbidden
  })
}
