import test_tabs { css, open_blank_tab, open_tab, wait }
import ../helpers {
  figures, go_to, open_board, reason_in, set_limit, set_notice, timetable, verdict,
}
import ../rules/example
import ../rules/helpers as rule_helpers { chat_board, login, march, month, plan_of, release }
import ../rules/scenario { Scenario }

with test_tabs

// 44,430 who can update fall by a fifth a month to 3,055 after a year, and 1,530 can't.
test "the month is the first that's within the limit" {
  tab = open_tab("/")
  expect verdict(tab) == "March 2028"
  expect reason_in(tab).contains("a projected 4,585 customers, within your limit of 5,000.")
  set_limit(tab, "4,585")
  expect verdict(tab) == "March 2028"
  set_limit(tab, "4584")
  expect verdict(tab) == "April 2028"
  set_limit(tab, "45960")
  expect verdict(tab) == "March 2027"
}

test "when there's no month, the page says whether phones or the pace are to blame" {
  tab = open_tab("/")
  set_limit(tab, "1529")
  expect verdict(tab) == "No safe month"
  expect reason_in(tab)
    .starts_with("1,530 customers can't update, which is over your limit of 1,529")
  set_limit(tab, "1530")
  expect verdict(tab) == "No safe month"
  expect reason_in(tab)
    == "At the recent pace, 1,546 customers would still be stranded in March 2030, over your limit of 1,530."
}

// 37,040 can't update, and 15,900 on 5.1 and 5.6 are offered 6.3.
test "those who would update into a retired feature count toward the limit" {
  tab = open_board(chat_board())
  expect verdict(tab) == "No safe month"
  expect reason_in(tab).starts_with(
    "52,940 customers can't update or would update into a retired feature, which is over your limit of 40,000"
  )

  set_limit(tab, "60000")
  expect verdict(tab) == "April 2028"
  expect reason_in(tab).contains("a projected 59,161 customers")
}

test "new phones help those who would update into a retired feature" {
  tab = open_board(chat_board())
  go_to(tab, "Pace")
  tab.type("Percent who replace it each month", "2")
  go_to(tab, "Board")
  expect verdict(tab) == "September 2028"
  expect reason_in(tab).contains("a projected 38,848 customers")
}

test "there can be no safe month though nobody is affected yet" {
  var board = Scenario.blank(march)
  board.plan = plan_of([release(1, :older, [], [1; 6]), release(2, :under_4, [login], [0; 6])])
  tab = open_board(board.with_move(login, :announced, march))
  expect figures(tab) == ["0", "0", "0"] and verdict(tab) == "No safe month"
  expect reason_in(tab).starts_with("2 customers would update into a retired feature, which is")
}

test "with nothing announced, no month is suggested" {
  tab = open_tab("/")
  tab.click("Keep Payments API v1")
  tab.click("Keep XML statements")
  expect verdict(tab) == "Nothing to schedule"
}

test "a page that's left open stops suggesting a month once it has passed" {
  set_time_limit(120s)
  tab = open_tab("/")
  set_limit(tab, "50000")
  expect verdict(tab) == "March 2027"
  wait(24h * 32)
  expect verdict(tab) == "April 2027"
}

test "the current month is the one where the team is" {
  tab = open_blank_tab()
  tab.set_time_zone("Pacific/Honolulu")
  tab.visit("/")
  set_limit(tab, "50000")
  expect verdict(tab) == "February 2027"
}

test "counts that the forecast has outrun get no month" {
  tab = open_board(example.bank(month("2024-02")))
  expect verdict(tab) == "The counts are too old"
  expect tab.count(css(".feature .badge"), showing: "Needs new counts") == 4
  tab.click("February 2024")
  expect tab.value(css("select")) == "2024-02"
}

test "notice holds the months and the chart's flag back, is saved, and is one step of Undo" {
  tab = open_tab("/")
  expect tab.value("Months of notice") == "0"
  set_notice(tab, "9")
  expect timetable(tab)[0] == "Dec 2027 | XML statements | 3,012"
  set_notice(tab, "15")
  expect verdict(tab) == "June 2028" and tab.texts(css(".flag-label")) == ["Jun 2028"]
  expect reason_in(tab).contains("a projected 3,095 customers")
  tab.click("Undo")
  tab.reload()
  expect tab.value("Months of notice") == "9" and verdict(tab) == "March 2028"
}

test "when notice outlasts the forecast, the limit is blamed only if it's in the way too" {
  tab = open_board(example.bank(month("2026-02")))
  set_notice(tab, "24")
  notice = "The notice for Payments API v1 and XML statements outlasts the forecast, which ends in February 2029. Enter newer counts, or give less notice."
  expect verdict(tab) == "No safe month" and reason_in(tab) == notice
  set_limit(tab, "1529")
  expect reason_in(tab)
    == "1,530 customers can't update, which is over your limit of 1,529 however fast the others do. {notice}"
}
