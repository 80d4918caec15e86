import test_tabs { BrowserTab, css, open_tab }
import ../helpers {
  carry_to, hold_over, open_board, pick_date, schedule_cells, set_limit, timetable, verdict,
}
import ../rules/helpers as rule_helpers {
  chat, chat_board, fax, march, month, release, small_board,
}
import ../rules/plan { unrecorded }
import ../rules/version { VersionNumber }

with test_tabs

test "the months are in order, with their features and figures" {
  tab = open_tab("/")
  expect timetable(tab)
    == ["Sep 2027 | XML statements | 4,423", "Mar 2028 | Payments API v1 | 4,585"]
  expect verdict(tab) == "March 2028"
}

test "features can share a month" {
  tab = open_board(chat_board())
  set_limit(tab, "60000")
  expect timetable(tab)
    == ["Mar 2027 | Payments API v1, XML statements | 45,960", "Apr 2028 | Chat v1 | 59,161"]
}

test "the features with no month come last" {
  tab = open_tab("/")
  tab.click("Announce SMS login codes")
  expect timetable(tab)
    == ["Dec 2027 | XML statements | 4,847", "No month | Payments API v1, SMS login codes | –"]
  expect verdict(tab) == "No safe month"
}

test "there's no schedule until something is announced" {
  tab = open_tab("/")
  tab.click("Keep Payments API v1")
  expect tab.is_visible(css(".timetable"))
  tab.click("Keep XML statements")
  expect not tab.is_visible(css(".timetable"))
}

fn rows(tab: BrowserTab) -> List<Text> { schedule_cells(tab).map(cells => cells.join(" | ")) }

// The version, the customers and the last column of each of the CSV's lines.
fn mailings(tab: BrowserTab) -> List<Text> {
  tab.click("Download CSV")
  file = tab.downloads().last() else panic("nothing was downloaded")
  file.text().lines()[1..].map(line => {
    cells = line.split(',').list()
    "{cells[0]} {cells[2]} {cells[cells.size - 1]}"
  })
}

const small_rows: List<Text> = [
  "Apr 2027 | Fax | 1,000 | 620",
  "Jul 2027 | Chat | 6,000 | 628",
  "Total |  | 7,000 | ",
]

test "each row says whom to write to, apart from those who are cut off already" {
  tab = open_board(small_board())
  expect tab.texts(css(".timetable th")) == ["Month", "Goes off", "To write to", "Stranded"]
  expect rows(tab) == small_rows
}

test "features that share a month share a mailing" {
  tab = open_board(small_board())
  set_limit(tab, "8000")
  expect rows(tab) == ["Mar 2027 | Fax, Chat | 7,000 | 7,040", "Total |  | 7,000 | "]
  expect mailings(tab)[1..] == ["v2.0 6000 2027-03", "v1.0 800 2027-03", "v1.0 200 2027-03"]
}

test "the features with no month have a mailing too" {
  tab = open_board(small_board())
  set_limit(tab, "100")
  expect rows(tab)
    == ["Sep 2027 | Chat | 6,000 | 95", "No month | Fax | 1,000 | –", "Total |  | 7,000 | "]
  expect mailings(tab)[1..] == ["v2.0 6000 2027-09", "v1.0 800 No month", "v1.0 200 No month"]
}

test "a date that's at risk has its mailing" {
  tab = open_board(small_board())
  pick_date(tab, "Chat", "May 2027")
  expect rows(tab) == [
    "May 2027 | Chat (at risk) | 6,000 | 1,510",
    "Jul 2027 | Fax | 1,000 | 628",
    "Total |  | 7,000 | ",
  ]
  expect mailings(tab)[1..] == ["v2.0 6000 2027-05", "v1.0 800 2027-07", "v1.0 200 2027-07"]
}

// The page's clock is three months after the board's, as June is after March.
test "an overdue date's mailing is this month's" {
  var board = small_board(counted_in: "2026-12")
  board.set_date(chat, month("2027-02"), month("2026-12"))
  tab = open_board(board)
  expect rows(tab)[0] == "Mar 2027 | Chat (at risk) | 6,000 | 755"
  expect mailings(tab)[1] == "v2.0 6000 2027-03"
}

test "those who would update into a feature are written to" {
  var board = small_board()
  board.plan.add_version(release(5, :under_2, [chat], [0; 6]))
  tab = open_board(board)
  expect rows(tab)
    == ["Apr 2027 | Fax | 1,000 | 620", "Sep 2027 | Chat | 6,300 | 607", "Total |  | 7,300 | "]
  expect mailings(tab)[0] == "v4.0 300 2027-09"
}

test "the mailings follow a held card" {
  tab = open_board(small_board())
  tab.resize(1400, 1400)
  column = tab.bounding_box(css(".lane-announced .cards"))
  hold_over(tab, "Maps", "announced", down: column.height - 10.0)
  expect rows(tab)
    == ["Mar 2027 | Maps | 40 | 40", small_rows[0], small_rows[1], "Total |  | 7,040 | "]
  carry_to(tab, "off")
  expect rows(tab) == small_rows
  tab.pointer_up()
  expect rows(tab) == small_rows
}

test "switching a feature off ends its mailing" {
  tab = open_board(small_board())
  tab.click("Switch off Fax")
  expect rows(tab) == [small_rows[1], "Total |  | 6,000 | "]
  expect mailings(tab)[2..] == ["v1.0 800 Already off", "v1.0 200 Already off"]
  tab.click("Keep Chat")
  expect not tab.is_visible(css(".timetable")) and not tab.is_visible("Total")
}

// 4.2 uses both features, and 3.8 is cut off already.
test "a customer of two features is in the first one's mailing alone" {
  tab = open_tab("/")
  expect rows(tab) == [
    "Sep 2027 | XML statements | 11,250 | 4,423",
    "Mar 2028 | Payments API v1 | 33,400 | 4,585",
    "Total |  | 44,650 | ",
  ]
}

test "the longest schedule still ends with its total" {
  set_time_limit(120s)
  var board = small_board()
  for ahead in 0..=36 {
    id = board.plan.add_feature("Feature {ahead}")
    board.plan.move_feature(id, :announced, unrecorded)
    board.set_date(id, board.assumptions.month(ahead), march)
  }

  shown = rows(open_board(board))
  expect shown.size == 38 and shown[37] == "Total |  | 7,000 | "
}

test "the schedule fits a phone and the narrowest side panel, with long names and numbers" {
  set_time_limit(120s)
  var board = small_board()
  board.plan.rename_feature(fax, "com.examplebank.mobile.gateway.auth.LegacyCookieSessionService")
  board.plan.set_count(VersionNumber { major: 2 }, :under_4, 123_456_789)
  board.set_date(chat, march, march)
  tab = open_board(board)
  for width in [320, 360, 1130] {
    tab.resize(width, 740)
    for place in ["html", ".outlook", ".timetable .data-table"] {
      expect (width, place, tab.overflows_horizontally(css(place))) == (width, place, false)
    }
  }
}
