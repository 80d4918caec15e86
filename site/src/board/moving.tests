// What switching off warns of, and what a move keeps.
import test_tabs { BrowserTab, css, open_tab }
import ../helpers {
  card_months, cards_in, hold_over, lane_totals, pick_date, schedule_cells, set_notice, statuses,
}

with test_tabs

fn warnings(tab: BrowserTab) -> Int { tab.count(css(".toast[data-kind=warning]")) }

test "a feature that skips its announcement gets a warning" {
  tab = open_tab("/")
  hold_over(tab, "Cheque scanning v1", "off")
  tab.pointer_up()
  expect tab.is_visible("“Cheque scanning v1” went off without being announced.")
}

test "switching off early warns, restoring keeps the date, and keeping forgets it" {
  tab = open_tab("/")
  pick_date(tab, "XML statements", "September 2027")
  tab.click("Switch off XML statements")
  expect tab.is_visible("“XML statements” went off early, before its date of September 2027.")
  expect cards_in(tab, "off").has("XML statements")

  tab.click("Restore XML statements")
  tab.reload()
  expect tab.value("Date for XML statements") == "2027-09" and statuses(tab) == ["Holds"]
  expect tab.value("Announced month for XML statements") == "2027-03"

  tab.click("Keep XML statements")
  tab.click("Announce XML statements")
  expect tab.value("Date for XML statements") == "" and statuses(tab).is_empty()
}

test "switching off warns until the notice ends and the date comes, and not from then on" {
  tab = open_tab("/")
  set_notice(tab, "2")
  tab.type("Announced month for XML statements", "January 2027")
  pick_date(tab, "XML statements", "March 2027")
  tab.click("Switch off XML statements")
  expect warnings(tab) == 0
  tab.click("Switch off Payments API v1")
  expect warnings(tab) == 1
  expect tab.is_visible("“Payments API v1” went off early, before its notice ends in May 2027.")
}

test "switching off before both the date and the end of the notice gives one warning" {
  tab = open_tab("/")
  set_notice(tab, "3")
  pick_date(tab, "XML statements", "September 2027")
  tab.click("Switch off XML statements")
  expect warnings(tab) == 1
  expect tab.is_visible(
    "“XML statements” went off early, before its date of September 2027 and before its notice ends in June 2027."
  )
}

test "a feature that's restored is scheduled again, with no month of announcement made up" {
  tab = open_tab("/")
  tab.click("Restore TLS 1.1")
  expect cards_in(tab, "announced")[2] == "TLS 1.1" and card_months(tab)[2] == "March 2027"
  expect tab.value("Announced month for TLS 1.1") == ""
    and tab.has_text("Announced month for TLS 1.1", "Not recorded")
  expect lane_totals(tab)[1..] == ["45,960 on notice", "0 cut off"]
  expect schedule_cells(tab)[0] == ["Mar 2027", "TLS 1.1", "1,310", "1,310"]
  expect schedule_cells(tab).last() == ["Total", "", "45,960", ""]
}
