import test_tabs { open_tab }
import ../helpers { card_months, cards_in, open_board, safe_in, set_limit, set_notice, timetable }
import ../rules/helpers as rule_helpers { chat_board }

with test_tabs

test "each announced card has its own month, or says that it has none" {
  tab = open_tab("/")
  expect card_months(tab) == ["March 2028", "September 2027"]
  tab.click("Announce SMS login codes")
  expect card_months(tab) == ["No safe month", "December 2027", "No safe month"]
}

test "a supported card has its own month, with the notice that it would get" {
  tab = open_tab("/")
  set_notice(tab, "15")
  expect safe_in(tab)[0] == "Safe in Jun 2028"

  // Payments API v1 still has to wait until March 2028.
  set_notice(tab, "0")
  tab.click("Keep XML statements")
  expect safe_in(tab).last() == "Safe in Sep 2027"
}

test "holding a card previews its place in the column, and dropping it keeps that" {
  tab = open_board(chat_board())
  set_limit(tab, "60000")
  expect card_months(tab) == ["March 2027", "March 2027", "April 2028"]

  tab.press_in("Move Chat v1", "space")
  tab.press("up")
  tab.press("up")

  // The markup keeps its order until the drop.
  expect cards_in(tab, "announced") == ["Payments API v1", "XML statements", "Chat v1"]
  expect card_months(tab) == ["April 2028", "March 2028", "February 2028"]
  held = timetable(tab)
  expect held == [
    "Feb 2028 | Chat v1 | 58,536",
    "Mar 2028 | XML statements | 58,839",
    "Apr 2028 | Payments API v1 | 59,161",
  ]

  tab.press("space")
  tab.reload()
  expect cards_in(tab, "announced")[0] == "Chat v1" and timetable(tab) == held
  expect card_months(tab) == ["February 2028", "April 2028", "March 2028"]
}

test "a supported card that's held over Announced has the month for that place" {
  tab = open_board(chat_board())
  set_limit(tab, "60000")
  tab.click("Keep Chat v1")
  expect safe_in(tab).last() == "Safe in Apr 2028"
  tab.press_in("Move Chat v1", "space")
  for key in ["right", "up", "up"] { tab.press(key) }
  expect safe_in(tab).last() == "Safe in Feb 2028"
}
