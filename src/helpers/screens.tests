// Fills in the page's forms, and reads back its screens.
import test_tabs { BrowserTab, css }

pub fn sign_in_by_form(tab: BrowserTab, name: Str, password: Str) {
  tab.type("Email", "{name}@example.com")
  tab.type("Password", password)
  tab.click("Sign in")
}

pub fn fill_in(tab: BrowserTab, bait: Str, hours: Str, fish: Str) {
  tab.type("Bait", bait)
  tab.type("Hours", hours)
  tab.type("Fish", fish)
}

pub fn verdict_in(tab: BrowserTab) -> List<Text> { tab.texts(css(".verdict p")) }

pub fn period_in(tab: BrowserTab) -> Text {
  tab.texts(css(".verdict .period, .no-sessions strong")).join(" and also ")
}

pub fn bars_in(tab: BrowserTab) -> List<Text> { tab.texts(css(".bait-chart small")) }

// The sessions, the fish and the hours.
pub fn totals_in(tab: BrowserTab) -> List<Text> { tab.texts(css(".stats dt + dd"))[..3] }

// Counts columns from 1, as CSS does.
pub fn column(tab: BrowserTab, number: Int) -> List<Text> {
  tab.texts(css("tbody tr > :nth-child({number})"))
}
