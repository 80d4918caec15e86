import test_tabs { css, open_tab }
import ../helpers {
  cards_in, figures, go_to, open_board, pick_date, push, saved_board, set_limit, set_notice,
  type_over, verdict,
}
import ../rules/example
import ../rules/helpers as rule_helpers { chat_board, keep_board, month }

with test_tabs

test "each way out says what it would give, and gives it" {
  tab = open_tab("/")
  expect not tab.is_visible("Ways out")
  tab.click("Announce SMS login codes")
  expect tab.is_visible("Ways out")

  // 123,310 who can update fall to 8,476 in a year, and 18,250 can't.
  expect tab.texts(css(".ways-out p")) == [
    "Keep SMS login codes, and switch off the rest by March 2028.",
    "Release a version for phones up to 9 years old that avoids the retired features, and switch off by August 2028. 16,720 more could then update.",
    "Accept 26,726 stranded, and switch off by March 2028.",
  ]

  tab.click("Keep it: SMS login codes")
  expect verdict(tab) == "March 2028"
  tab.click("Announce SMS login codes")
  tab.click("Raise limit")
  expect verdict(tab) == "March 2028"
  expect tab.value("Most customers we'd strand") == "26726"
}

test "the ways out allow for those who would update into a retired feature" {
  expect open_board(chat_board()).texts(css(".ways-out p")) == [
    "Keep Chat v1, and switch off the rest by April 2027.",
    "Release a version for phones up to 7 years old that avoids the retired features, and switch off by October 2027. 35,510 more could then update.",
    "Accept 60,716 stranded, and switch off by March 2028.",
  ]
}

test "the release that's named gives the month that's named" {
  set_time_limit(120s)
  tab = open_tab("/")
  tab.click("Announce SMS login codes")
  set_limit(tab, "1550")

  // A release for phones up to 9 years old would leave 1,530 stuck, and too many yet to update.
  expect tab.texts(css(".ways-out p")).has(
    "Release a version for phones of any age that avoids the retired features, and switch off by December 2028. 18,250 more could then update."
  )

  go_to(tab, "Customers")
  tab.click("Add version")
  tab.type("Version number", "8")
  tab.type(css("dialog select"), "of any age")
  tab.click("Save")
  expect figures(tab) == ["141,560", "141,560", "0"]
  expect verdict(tab) == "December 2028"
}

test "a release that frees nobody can still help, by giving new phones a safe version" {
  set_time_limit(120s)
  tab = open_tab("/")
  go_to(tab, "Pace")
  tab.type("Percent who replace it each month", "20")
  go_to(tab, "Customers")
  type_over(tab, "5,200", "0")
  type_over(tab, "600", "0")
  tab.click("Add version")
  tab.type("Version number", "8")
  tab.type(css("dialog select"), "up to 1 year old")
  tab.click("TLS 1.1")
  tab.click("Save")
  go_to(tab, "Board")
  set_limit(tab, "1000")

  // All 40,160 would fall by a fifth a month, to about 910 after seventeen.
  expect tab.texts(css(".ways-out p")).has(
    "Release a version for phones up to 1 year old that avoids the retired features, and switch off by August 2028."
  )
}

test "a release gets no credit for the months before it exists" {
  set_time_limit(120s)
  tab = open_board(example.bank(month("2026-03")))
  tab.click("Announce SMS login codes")
  set_limit(tab, "12000")
  expect not tab.is_visible(css(".caveat"))

  // A year after the count, 8,476 have yet to update. The release adds 16,720, and those 25,196
  // fall to 10,321 in four months. Another 1,530 stay stuck.
  expect tab.texts(css(".ways-out p")).has(
    "Release a version for phones up to 9 years old that avoids the retired features, and switch off by July 2027. 16,720 more could then update."
  )

  go_to(tab, "Customers")
  tab.click("Add version")
  tab.type("Version number", "8")
  tab.type(css("dialog select"), "up to 9 years old")
  tab.click("Save")
  go_to(tab, "Board")
  expect verdict(tab) == "July 2027"
  expect tab.has_text(css(".reason"), "a projected 11,851 customers")
  expect tab.texts(css(".caveat"))[0].starts_with("16,720 customers can only update to a version")
}

test "each way out has the month that the headline would get, with the notice and the dates" {
  tab = open_tab("/")
  tab.click("Announce SMS login codes")
  set_notice(tab, "13")
  pick_date(tab, "XML statements", "May 2028")
  expect tab.texts(css(".ways-out p")) == [
    "Keep SMS login codes, and switch off the rest by May 2028.",
    "Release a version for phones up to 9 years old that avoids the retired features, and switch off by August 2028. 16,720 more could then update.",
    "Accept 26,726 stranded, and switch off by May 2028.",
  ]

  tab.click(each("Raise limit", "Keep it: SMS login codes"))
  expect verdict(tab) == "May 2028"
}

test "there are no ways out while a date is at risk" {
  tab = open_tab("/")
  tab.click("Announce SMS login codes")
  expect tab.is_visible("Ways out")
  pick_date(tab, "XML statements", "March 2027")
  expect verdict(tab) == "A date is at risk" and not tab.is_visible("Ways out")
}

test "a limit that's typed but not entered doesn't make Keep it keep another feature" {
  tab = open_board(keep_board())
  tab.type("Most customers we'd strand", "7000")
  push(tab, "Keep it: Chat", each(false, true))
  expect saved_board(tab).assumptions.limit == 7000
  expect cards_in(tab, "announced").has("Fax") and tab.value("Date for Fax") == "2027-08"
  expect cards_in(tab, "supported").is_empty() or verdict(tab) == "August 2027"
}
