// Follows "Try it" in README.md through the page.
import test_tabs { BrowserTab, css, open_tab }
import server/scenarios { checkpoint }
import ./helpers/accounts { code_in_link }
import ./helpers/screens { fill_in, sign_in_by_form, verdict_in }
import ./main { play }

fn accept_and_sign_in(tab: BrowserTab, mailbox: Str, code: Str) {
  tab.visit("/reset#{code}")
  tab.type("Password", "a-password")
  tab.click("Set password")
  tab.click("Sign in with it")
  sign_in_by_form(tab, mailbox, "a-password")
}

fn report_by_form(tab: BrowserTab, bait: Str, fish: Str) {
  tab.click("Report")
  tab.type("Pond", "Mill Pond")
  fill_in(tab, bait, hours: "2", fish: fish)
  tab.click("Save session")
}

test "the README's example gives the rates and verdicts that it shows" with scenarios, test_tabs {
  play(() => {
    (tab, since) = (open_tab("/"), checkpoint())
    sign_in_by_form(tab, "admin", "a-password")
    tab.click("Club lists")
    for (kind, name) in [("pond", "Mill Pond"), ("bait", "Corn"), ("bait", "Worm")] {
      tab.type("New {kind}", name)
      tab.click("Add {kind}")
    }

    tab.click("People")
    for name in ["Ann", "Bo"] {
      tab.type("Their name", name)
      tab.type("Their email", "{name.lower_ascii()}@example.com")
      tab.click("Invite")
    }

    for (mailbox, on_corn, on_worm) in [("ann", "6", "2"), ("bo", "4", "3")] {
      accept_and_sign_in(tab, mailbox, code_in_link(mailbox, since))
      report_by_form(tab, "Corn", fish: on_corn)
      report_by_form(tab, "Worm", fish: on_worm)
    }

    expect tab.texts(css(".rate")) == ["2.50", "1.25"]
    expect verdict_in(tab)[..2] == ["Club recommendation", "Corn"]

    report_by_form(tab, "Corn", fish: "0")
    expect tab.texts(css(".rate")) == ["1.67", "1.25"]
    expect verdict_in(tab)[..2] == ["One person's luck or skill", "Corn"]
    tab.click(css(".who", text: "Without Ann"))
    expect tab.texts(css(".rate")) == ["1.00", "1.50"]
    expect tab.texts(css(".leader strong")) == ["Worm"]
  })
}
