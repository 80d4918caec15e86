import test_tabs { css, open_tab }
import ../helpers { reason_in, set_limit, set_notice, verdict }

with test_tabs

test "a limit that isn't a count is turned down" {
  tab = open_tab("/")
  for mistake in ["-1", "lots", "1.5", ""] {
    set_limit(tab, mistake)
    expect reason_in(tab).ends_with("within your limit of 5,000.")
  }
}

test "the limit is typed as the grids' counts are, and a refusal says what's allowed" {
  tab = open_tab("/")
  set_limit(tab, "1 000")
  expect reason_in(tab).contains("over your limit of 1,000")
  set_limit(tab, each("-1", "1.5", ""))
  expect tab.is_visible("The limit must be a whole number from 0 to 1,000,000,000.")
  expect tab.value("Most customers we'd strand") == "1000"
}

test "a notice that isn't from 0 to 24 whole months is refused" {
  tab = open_tab("/")
  set_notice(tab, "24")
  set_notice(tab, each("25", "-1", "1.5", ""))
  expect tab.is_visible("The notice must be a whole number of months from 0 to 24.")
  expect tab.value("Months of notice") == "24" and verdict(tab) == "March 2029"
}

test "two cells that are pasted into the limit are refused" {
  tab = open_tab("/")
  tab.press_in("Most customers we'd strand", "ctrl+a")
  tab.paste("Most customers we'd strand", "950\r\n380\r\n")
  tab.press("enter")
  expect tab.value("Most customers we'd strand") == "5000" and verdict(tab) == "March 2028"
  expect tab.has_text(css(".toast"), "several cells")
}
