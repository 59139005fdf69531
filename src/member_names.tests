// Nobody takes another member's name, by an invitation or by changing their own. Which names
// read the same is tested in name_text.tests.
import calls { Edit }
import tasks
import test_tabs { BrowserTab, css }
import server/scenarios { TestClient, checkpoint, wait }
import ./account { UserName }
import ./helpers/accounts {
  accept, all_names, id_of, invite, joined, rename, second_admin, signed_in,
}
import ./main { play }
import ./people

with scenarios

const taken = "Another member already has that name."

// It has Ann Lee, Bo, a disabled Cy, and Di, who's invited. Returns its admin and Bo.
fn mixed_club() -> (TestClient, TestClient) {
  (admin, bo, _) = (signed_in("admin"), joined("Bo"), joined("Cy"))
  rename(joined("Ann"), "Ann Lee")
  admin.send(Server.people.set_disabled(id_of(admin, "cy"), true))
  _ = invite(admin, "Di")
  wait(1m)
  (admin, bo)
}

test "a member can't take a name that reads as another's, even if they're disabled or invited" {
  play(() => {
    (admin, bo) = mixed_club()
    others: [UserName] = ["ann  lee", "Cy", "Di"]
    for name in others { expect rename(bo, name) fails e and e.message == taken }
    expect rename(bo, "\u{200e}") fails e and e.message == "Enter a name."
    expect all_names(admin) == ["Admin", "Ann Lee", "Bo", "Cy", "Di"]

    rename(bo, "BO")
    rename(bo, "Ann Leigh")
    rename(admin, "Bo")
    expect all_names(admin) == ["Ann Lee", "Ann Leigh", "Bo", "Cy", "Di"]
  })
}

test "an invitation under another's name adds nobody, and sends no mail" {
  play(() => {
    ((admin, _), since) = (mixed_club(), checkpoint())
    for mailbox in ["new", "di"] {
      expect invite(admin, "Ann Lee", mailbox: mailbox) fails e and e.message == taken
      expect invite(admin, "\u{200e}", mailbox: mailbox) fails e and e.message == "Enter a name."
    }

    wait(10m)
    expect since.outgoing_calls("MAIL").is_empty()
    expect all_names(admin) == ["Admin", "Ann Lee", "Bo", "Cy", "Di"]
  })
}

test "an invitation can be sent again under its name, and frees that once it's withdrawn" {
  play(() => {
    ((admin, bo), since) = (mixed_club(), checkpoint())
    _ = invite(admin, "Di", mailbox: each("di", "DI"))
    wait(10m)
    expect since.outgoing_calls("MAIL").size == 1

    admin.send(Server.people.withdraw(id_of(admin, "di")))
    rename(bo, "Di")
    expect all_names(admin) == ["Admin", "Ann Lee", "Cy", "Di"]
  })
}

test "an invitation's link still works after a second one is refused" {
  play(() => {
    admin = signed_in("admin")
    code = invite(admin, "Di")
    expect invite(admin, "Admin", mailbox: "di") fails e and e.message == taken
    accept(code)
    expect signed_in("di").send(Server.account.my_name()) == "Di"
  })
}

test "the settings' admin may be a namesake, and can respell that name until they give it up" {
  play(() => {
    second = second_admin()
    rename(second, " ADMIN")
    expect all_names(second) == [" ADMIN", "Admin"]
    rename(second, "Sam")
    expect rename(second, "Admin") fails e and e.message == taken
  })
}

test "when two members and an invitation take one name at once, just one gets it" {
  play(() => {
    (admin, ann, bo) = (signed_in("admin"), joined("Ann"), joined("Bo"))
    simulate(only: [], () => {
      replies = tasks.map_index(3, i => match i {
        0 => ann.post_call(Server.account.rename(Edit.of("Ann", "Di")))
        1 => bo.post_call(Server.account.rename(Edit.of("Bo", "Di")))
        else => admin.post_call(Server.people.invite("Di", "di@example.com", :angler))
      })

      expect replies.count(reply => reply.status() == 200) == 1
      expect replies.count(reply => reply.contains(taken)) == 2
      expect all_names(admin).count(name => name == "Di") == 1
    })
  })
}

test "each form shows the refusal at the name" with test_tabs {
  play(() => {
    (_, tab) = (joined("Ann"), signed_in("admin").open_tab("/people"))
    (name, refusal) = each(
      ("ann", taken),
      ("\u{200e}", "Enter a name."),
      ("\u{200b}", "Enter a name of up to 100 characters."),
    )
    tab.type("Their name", name)
    tab.type("Their email", "new@example.com")
    tab.click("Invite")
    expect_refused_at(tab, "Their name", refusal)

    tab.visit("/account")
    tab.type("Your name on the charts", name)
    tab.click("Save name")
    expect_refused_at(tab, "Your name on the charts", refusal)
  })
}

fn expect_refused_at(tab: BrowserTab, field: Str, refusal: Str) {
  expect tab.texts(css(".field-error")) == [refusal] and tab.is_focused(field)
}
