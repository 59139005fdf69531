// An invitation goes when its sender is disabled or demoted.
import tasks
import test_tabs
import server/scenarios { anonymous, checkpoint, kill, start, wait }
import ./account
import ./helpers/accounts { accept, all_names, id_of, invite, joined, signed_in }
import ./main { play }
import ./people
import ./reset
import ./roles { Role }

with scenarios

test "a disabled or demoted admin can't come back by an invitation that they sent" {
  play(() => {
    (admin, eve) = (signed_in("admin"), joined("eve", :admin))
    eve_id = id_of(admin, "eve")
    (flos_code, _) = (invite(eve, "flo", :admin), invite(eve, "hal"))
    accept(invite(eve, "gus"))
    hals_code = invite(admin, "hal")
    if each(false, true) {
      kill()
      start([])
    }

    if each(false, true) {
      admin.send(Server.people.set_role(eve_id, :secretary))
    } else {
      admin.send(Server.people.set_disabled(eve_id, true))
    }

    expect all_names(admin) == ["Admin", "eve", "gus", "hal"]
    expect accept(flos_code) fails _
    since = checkpoint()
    anonymous().send(Server.reset.send_link("flo@example.com"))
    wait(10m)
    expect since.outgoing_calls("MAIL").is_empty()

    accept(hals_code)
    for name in ["gus", "hal"] {
      expect signed_in(name).send(Server.account.my_name()) == name
    }

    admin.send(Server.people.set_disabled(eve_id, false))
    admin.send(Server.people.set_role(eve_id, :admin))
    expect all_names(admin) == ["Admin", "eve", "gus", "hal"]

    new_code = invite(admin, "flo")
    expect accept(flos_code) fails _
    accept(new_code)
    expect not signed_in("flo").send(Server.account.is_secretary())
  })
}

test "inviting a member's address again is refused, and leaves their account as it was" {
  play(() => {
    (admin, _) = (signed_in("admin"), joined("Ann"))
    since = checkpoint()
    expect invite(admin, "Annie", :admin, mailbox: "ann") fails e
      and e.message == "That name or email address already has an account."
    wait(10m)
    expect since.outgoing_calls("MAIL").is_empty()

    ann = signed_in("ann")
    expect ann.send(Server.account.my_name()) == "Ann"
      and not ann.send(Server.account.is_secretary())
  })
}

test "People says that a member's invitations go with them, and shows it" with test_tabs {
  play(() => {
    _ = invite(joined("eve", :admin), "flo", :admin)
    tab = signed_in("admin").open_tab("/people")
    expect tab.screen()
      .contains("deletes every unaccepted invitation that they were the last to send")
    expect tab.is_visible("flo")
    tab.click("Disable eve@example.com")
    expect not tab.is_visible("flo")
  })
}

test "an invitation that's sent or accepted as its sender is disabled is never left waiting" {
  play(() => {
    (admin, eve) = (signed_in("admin"), joined("eve", :admin))
    eve_id = id_of(admin, "eve")
    code = invite(eve, "flo", :admin)
    simulate(only: [], () => {
      replies = tasks.map_index(3, i => match i {
        0 => admin.post_call(Server.people.set_disabled(eve_id, true))
        1 => eve.post_call(Server.people.invite("gus", "gus@example.com", :admin))
        else => anonymous().post_call(Server.reset.set_password(code, "a-password"))
      })

      people = admin.send(Server.people.list())
      expect replies[0].status() == 200 and not people.any(it => it.is_invited)
      expect people.any(it => it.name == "flo") == (replies[2].status() == 200)
    })
  })
}

// Eve and Sam begin as an admin and a secretary. Nobody changes the first admin.
type Who = eve | sam | flo | gus

type Step =
  | invites(sender: Who?, Who, Role)  // The sender is none for the first admin.
  | accepts(Who)
  | gets_role(Who, Role)
  | is_disabled(Who)
  | is_enabled(Who)
  | is_deleted(Who)
  | restart

type Steps = List<Step> where it.size <= 10

// `link` is none once they've accepted.
data Account { id: Text, role: Role, is_disabled: Bool = false, link: Link? = none }

// Disabling someone who's invited ends their link, but they're still listed.
data Link { code: Text, sender: Who?, is_ended: Bool = false }

test "an invitation lasts exactly until it's accepted or deleted, or its sender loses standing" (
  steps: Steps,
) {
  set_time_limit(5m)
  sent: List<Step> = [:invites(:eve, :flo, :admin), :invites(:sam, :gus, :angler)]
  follow(sent + steps + [:is_disabled(:eve), :gets_role(:sam, :angler)])
}

test "a promotion ends no invitation, and a demotion ends even one that's disabled or promoted" {
  follow([
    :invites(:sam, :flo, :angler),
    :invites(:sam, :gus, :angler),
    :gets_role(:sam, :secretary),
    :gets_role(:sam, :admin),
    :gets_role(:flo, :admin),
    :is_disabled(:gus),
    :gets_role(:sam, :secretary),
  ])
}

test "whoever sent an invitation last answers for it, and a sender's sender doesn't" {
  follow([
    :invites(:eve, :flo, :secretary),
    :accepts(:flo),
    :invites(:eve, :gus, :angler),
    :invites(:flo, :gus, :angler),
    :is_disabled(:eve),
    :gets_role(:flo, :angler),
  ])
}

// Other tests say who may invite whom, so this skips a step that's refused for a rank.
fn follow(steps: [Step]) {
  play(() => {
    admin = signed_in("admin")
    var club = Map<Who, Account>(), ended_codes = List<Text>()
    for (who, role) in [(Who.eve, Role.admin), (Who.sam, Role.secretary)] {
      _ = joined(who.name, role)
      club[who] = Account { id: id_of(admin, who.name), role }
    }

    for step in steps {
      var fallen: Who? = none
      match step {
        :invites(sender, who, role) => {
          if sender is some(it) and not can_sign_in(club.get(it)) { continue }
          code = invite(signed_in(sender?.name else "admin"), who.name, role) catch _ { continue }
          club[who] = Account { id: id_of(admin, who.name), role, link: Link { code, sender } }
        }
        :accepts(who) => {
          edit account = club.get(who) else continue
          link = copy (account.link else continue)
          if link.is_ended {
            expect accept(link.code) fails _
          } else {
            accept(link.code)
            account.link = none
          }
        }
        :gets_role(who, role) => {
          edit account = club.get(who) else continue
          admin.send(Server.people.set_role(account.id, role))
          if role.rank() < account.role.rank() { fallen = who }
          account.role = role
        }
        :is_disabled(who) | :is_enabled(who) => {
          edit account = club.get(who) else continue
          account.is_disabled = step is :is_disabled(_)
          admin.send(Server.people.set_disabled(account.id, account.is_disabled))
          if account.is_disabled {
            fallen = who
            if edit account.link is some(link) { link.is_ended = true }
          }
        }
        :is_deleted(who) => {
          id = (club.get(who) else continue).id
          _ = admin.send(Server.people.withdraw(id)) catch _ { continue }
          _ = club.swap_remove(who)
        }
        :restart => {
          kill()
          start([])
        }
      }

      for who in club.keys() {
        if fallen is not none and club[who].link is some(link) and link.sender == fallen {
          ended_codes.push(link.code)
          _ = club.swap_remove(who)
        }
      }

      expect all_names(admin) == [Text("Admin")] + club.keys().map(who => Text(who.name)).sorted()
    }

    for code in ended_codes { expect accept(code) fails _ }
  })
}

fn can_sign_in(account: Account?) -> Bool {
  account is some(found) and found.link is none and not found.is_disabled
}
