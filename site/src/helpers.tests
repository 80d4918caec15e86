// A page test's clock starts on 1 March 2027, and its page opens on the example bank.
import test_tabs { BrowserTab, css }

pub fn card(name: Str) -> Text { css(".feature h3", text: name) }

pub fn cards_in(tab: BrowserTab, stage: Str) -> List<Text> { tab.texts(css(".lane-{stage} h3")) }

pub fn lane_totals(tab: BrowserTab) -> List<Text> { tab.texts(css(".lane-total")) }

pub fn verdict(tab: BrowserTab) -> Text { tab.texts(css(".verdict h2")).join("") }

pub fn set_limit(tab: BrowserTab, limit: Str) {
  tab.type("Most customers we'd strand", limit)
  tab.press("enter")
}
