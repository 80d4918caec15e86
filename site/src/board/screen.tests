import test_tabs { BrowserTab, css, open_tab }
import ../helpers {
  cards_in, figures, go_to, hold_over, lane_totals, open_board, push, saved_board, set_limit,
  verdict,
}
import ../rules/assumptions { Assumptions }
import ../rules/example
import ../rules/helpers as rule_helpers {
  chat_board, keep_board, long_history, march, payments_api, release,
}
import ../rules/scenario { Scenario }
import ../rules/version { Version, VersionNumber }

with test_tabs

const opening_totals: List<Text> = ["434,040 unaffected", "44,650 on notice", "1,310 cut off"]

test "each customer is in one column, though Payments and XML share 12,560 of them" {
  tab = open_tab("/")
  expect lane_totals(tab) == opening_totals
  expect tab.texts(css(".lane-split"))[1..]
    == ["43,500 can update · 1,150 can't", "930 can update · 380 can't"]
  expect tab.texts(css(".lane-announced .users"))
    == ["In 3.8–4.9 · 45,960 customers", "In 3.8, 4.2 · 12,560 customers"]
}

test "those who would update into a retired feature are beside the forecast, and in no total" {
  expect not open_tab("/").screen().contains("would update")

  tab = open_board(chat_board())
  expect tab.texts(css(".exposed-note b"))
    == ["15,900 customers would update into a retired feature."]
  expect lane_totals(tab) == ["329,840 unaffected", "148,850 on notice", "1,310 cut off"]
}

test "after a safe release, those who may have taken the bad update are yet to update" {
  var board = chat_board()
  board.plan.add_version(Version {
    number: VersionNumber { major: 7, minor: 1 },
    oldest_phone: :under_8,
  })

  tab = open_board(board)
  expect figures(tab) == ["150,160", "148,630", "1,530"]
  expect not tab.is_visible(css(".exposed-note")) and tab.count(css(".cohort.exposed")) == 0
  expect verdict(tab) == "October 2027"
  expect tab.has_text(css(".reason"), "a projected 36,036 customers")
  expect tab.texts(css(".caveat"))[1].starts_with("15,900 customers on safe versions may have")
}

test "a new version that uses a retired feature is nobody's way out, and hides the safe ones" {
  var board = example.bank(march)
  board.plan.add_version(release(8, :under_6, [payments_api], [0; 6]))
  tab = open_board(board)
  expect figures(tab) == ["45,960", "14,230", "31,730"] and verdict(tab) == "No safe month"
  expect tab.texts(css(".exposed-note b"))
    == ["380,140 customers would update into a retired feature."]
}

test "a held card shows its effect, and dropping it keeps that" {
  tab = open_tab("/")
  hold_over(tab, "SMS login codes", "announced")
  after: List<Text> = ["338,440 unaffected", "140,250 on notice", "1,310 cut off"]
  expect lane_totals(tab) == after
  expect tab.texts(css(".figure")) == ["141,560", "123,310", "18,250"]
  expect verdict(tab) == "No safe month" and tab.is_disabled("Raise limit")
  expect tab.count(css(".cohort.stuck")) == 7
  tab.pointer_up()
  tab.reload()
  expect lane_totals(tab) == after
  expect cards_in(tab, "announced") == ["SMS login codes", "Payments API v1", "XML statements"]
}

test "a drag that's called off changes nothing" {
  tab = open_tab("/")
  hold_over(tab, "SMS login codes", "off")
  expect lane_totals(tab)[2] == "141,560 cut off, over the limit"
  tab.press("escape")
  tab.pointer_up()
  expect lane_totals(tab) == opening_totals
  expect cards_in(tab, "off") == ["TLS 1.1"]
}

test "those who are cut off are over the limit only when there are more of them" {
  tab = open_tab("/")
  set_limit(tab, "1310")
  expect lane_totals(tab)[2] == "1,310 cut off"
  set_limit(tab, "1309")
  expect lane_totals(tab)[2] == "1,310 cut off, over the limit"
}

test "buttons move a card too, and the focus follows it" {
  tab = open_tab("/")
  tab.click("Switch off XML statements")
  expect lane_totals(tab)[1..] == ["33,400 on notice", "12,560 cut off, over the limit"]
  expect tab.is_focused("Restore XML statements")
  tab.press("enter")
  expect lane_totals(tab) == opening_totals
  tab.click("Keep Payments API v1")
  expect cards_in(tab, "announced") == ["XML statements"]
}

test "a board with years of releases adds up" {
  set_time_limit(120s)
  tab = open_board(Scenario { ..Scenario.blank(march), plan: long_history() })

  // Versions 1 to 30 are affected, with 1,113 customers each. The next ones miss the oldest phones.
  expect tab.texts(css(".figure")) == ["33,390", "33,360", "30"]
  tab.click("Announce Feature 25")
  expect tab.texts(css(".figure")) == ["55,650", "55,550", "100"]
}

test "the keyboard drags a card too" {
  tab = open_tab("/")
  tab.press_in("Move Old push gateway", "space")
  tab.press("right")
  tab.press("space")
  expect lane_totals(tab) == ["391,040 unaffected", "87,650 on notice", "1,310 cut off"]
  tab.click("Undo")
  expect lane_totals(tab) == opening_totals
}

test "leaving the board with a card in hand moves nothing" {
  tab = open_tab("/")
  tab.press_in("Move Old push gateway", "space")
  tab.press("right")
  expect lane_totals(tab) != opening_totals
  go_to(tab, "Pace")
  go_to(tab, "Board")
  expect lane_totals(tab) == opening_totals and tab.is_disabled("Undo")
}

// The labels of the cards' and the ways out's buttons.
fn buttons(tab: BrowserTab, board: Scenario) -> List<Text> {
  verbs = ["Announce", "Keep", "Switch off", "Restore", "Set as date for", "Keep it:"]
  labels = board.plan.features.flat_map(it => verbs.map(verb => "{verb} {it.name}"))
  (labels + ["Raise limit"]).filter(it => tab.is_visible(it))
}

// Returns the board that was saved, and undoes it.
fn take_back(tab: BrowserTab) -> Scenario {
  board = saved_board(tab)
  while tab.is_enabled("Undo") { tab.click("Undo") }
  board
}

test "whatever is half entered is saved, and a button then does what it offered or nothing" {
  set_time_limit(120s)
  board = each(keep_board(), example.bank(march))
  (field, text) = each(("Most customers we'd strand", "7000"), ("Months of notice", "14"))
  by_finger = each(false, true)
  entered = if text == "7000" {
    Assumptions { ..board.assumptions, limit: 7000 }
  } else {
    Assumptions { ..board.assumptions, notice: 14 }
  }

  tab = open_board(board)
  for button in buttons(tab, board) {
    push(tab, button, by_finger)
    offered = take_back(tab)
    expect offered != board
    var both = Scenario { ..offered, assumptions: entered }
    if button == "Raise limit" { both.assumptions.limit = offered.assumptions.limit }

    tab.type(field, text)
    push(tab, button, by_finger)
    saved = take_back(tab)
    is_right = saved == both or saved == Scenario { ..board, assumptions: entered }
    expect (button, is_right) == (button, true)
  }
}
