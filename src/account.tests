import test_tabs { css, open_tab }
import server/scenarios { anonymous }
import ./helpers/accounts { joined }
import ./helpers/screens { sign_in_by_form }
import ./main { play }

test "signing in takes the right password, which its owner can change" with scenarios, test_tabs {
  play(() => {
    (_, tab) = (joined("ann"), open_tab("/"))
    sign_in_by_form(tab, "ann", "a-wrong-one")
    expect tab.is_visible("Those details don't match an account.")
    sign_in_by_form(tab, "ann", "a-password")
    tab.visit("/account")
    tab.type("Current password", "a-password")
    tab.type("New password", "another-password")
    tab.click("Change password")
    expect tab.is_visible("Your password has been changed.")
  })
}

test "a visitor can only sign in, and is told to ask for an invitation" with scenarios, test_tabs {
  play(() => {
    tab = open_tab("/logbook")
    expect tab.is_visible("New here? Ask your club secretary for an invitation.")
    expect tab.texts(css("button, a")) == ["Sign in", "Forgot your password?"]
  })
}

test "a call to join is refused, whatever it brings, and makes no account" with scenarios {
  play(() => {
    for code in [none, some(Text("")), some(Text("k7qm-2x9d-ht4b"))] {
      reply = anonymous().post_call(Server.account.join("Bo", "bo@example.com", "a-password", code))
      expect reply.status() == 403 and reply.contains("You need an invitation to join.")
    }

    expect anonymous().send(Server.account.sign_in("bo@example.com", "a-password")) fails _
  })
}
