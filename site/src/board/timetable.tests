import test_tabs { css, open_tab }
import ../helpers { open_board, set_limit, timetable, verdict }
import ../rules/helpers as rule_helpers { chat_board }

with test_tabs

test "the months are in order, with their features and figures" {
  tab = open_tab("/")
  expect timetable(tab)
    == ["Sep 2027 | XML statements | 4,423", "Mar 2028 | Payments API v1 | 4,585"]
  expect verdict(tab) == "March 2028"
}

test "features can share a month" {
  tab = open_board(chat_board())
  set_limit(tab, "60000")
  expect timetable(tab)
    == ["Mar 2027 | Payments API v1, XML statements | 45,960", "Apr 2028 | Chat v1 | 59,161"]
}

test "the features with no month come last" {
  tab = open_tab("/")
  tab.click("Announce SMS login codes")
  expect timetable(tab)
    == ["Dec 2027 | XML statements | 4,847", "No month | Payments API v1, SMS login codes | –"]
  expect verdict(tab) == "No safe month"
}

test "there's no schedule until something is announced" {
  tab = open_tab("/")
  tab.click("Keep Payments API v1")
  expect tab.is_visible(css(".timetable"))
  tab.click("Keep XML statements")
  expect not tab.is_visible(css(".timetable"))
}
