// An invitation goes when its sender is disabled or demoted.
import server/scenarios { TestClient, anonymous, checkpoint, kill, start, wait }
import ./account { mailed_code, signed_in }
import ./main { play }
import ./people { invited }
import ./reset
import ./roles { Role }

with scenarios

// Returns the code in their link.
fn invite(sender: TestClient, name: Str, role: Role = :angler) -> Text {
  since = checkpoint()
  sender.send(Server.people.invite(name, "{name}@example.com", role))
  mailed_code(name, since)
}

fn accept(code: Str) {
  anonymous().send(Server.reset.set_password(code, "a-password"))
}

fn everyone(admin: TestClient) -> List<Text> {
  admin.send(Server.people.list()).map(person => person.name).sorted()
}

test "a disabled or demoted admin can't come back by an invitation that they sent" {
  play(() => {
    (admin, (eve, eve_id)) = (signed_in("admin"), invited("eve", :admin))
    (flos_code, _) = (invite(eve, "flo", :admin), invite(eve, "hal"))
    accept(invite(eve, "gus"))
    hals_code = invite(admin, "hal")
    if each(false, true) {
      kill()
      start([])
    }

    if each(false, true) {
      admin.send(Server.people.set_role(eve_id, :secretary))
    } else {
      admin.send(Server.people.set_disabled(eve_id, true))
    }

    expect everyone(admin) == ["Admin", "eve", "gus", "hal"]
    expect accept(flos_code) fails _
    since = checkpoint()
    anonymous().send(Server.reset.send_link("flo@example.com"))
    wait(10m)
    expect since.outgoing_calls("MAIL").is_empty()

    accept(hals_code)
    for name in ["gus", "hal"] {
      expect signed_in(name).send(Server.account.my_name()) == name
    }

    admin.send(Server.people.set_disabled(eve_id, false))
    admin.send(Server.people.set_role(eve_id, :admin))
    expect everyone(admin) == ["Admin", "eve", "gus", "hal"]

    new_code = invite(admin, "flo")
    expect accept(flos_code) fails _
    accept(new_code)
    expect not signed_in("flo").send(Server.account.is_secretary())
  })
}
