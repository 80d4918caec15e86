// What a card says of its next move, and a supported card's badge.
import test_tabs { BrowserTab, css, open_tab }
import ../helpers {
  badges, card_months, cards_in, lane_totals, open_board, pick_date, push, set_limit, set_notice,
  statuses, verdict,
}
import ../rules/example
import ../rules/helpers as rule_helpers { chat_board, march, month, release, tight_board }
import ../rules/plan { unrecorded }
import ../rules/version { VersionNumber }

with test_tabs

test "a card says what its next move would do" {
  tab = open_tab("/")
  expect tab.texts(css(".effect")) == [
    "Announcing it adds nobody.",
    "Announcing it adds 43,000 affected, who can all update.",
    "Announcing it adds 95,600 affected, and 16,720 who can't update.",
    "Announcing it adds 199,800 affected, and 68,130 who can't update.",
    "Switching it off cuts off 44,650 more, of whom 1,150 can't update.",
    "Switching it off cuts off 11,250 more, of whom 1,150 can't update.",
  ]
  expect badges(tab) == ["Safe in Mar 2028", "Safe in Jun 2028", "No safe month", "No safe month"]
}

fn effect_of(tab: BrowserTab, name: Str) -> Text {
  at = tab.texts(css(".feature h3")).find(name) else panic("there's no such card")
  tab.texts(css(".effect"))[at]
}

test "a card and its month take in those who would update into its feature" {
  tab = open_board(chat_board())
  expect effect_of(tab, "Chat v1")
    == "Switching it off cuts off 104,200 more, of whom 26,300 can't update. Another 15,900 would update into it."
  set_limit(tab, "60000")
  tab.click("Keep Chat v1")
  expect effect_of(tab, "Chat v1")
    == "Announcing it adds 104,200 affected, and 35,510 who can't update. Another 15,900 would update into it."
  expect badges(tab).last() == "Safe in Apr 2028"
}

test "a card doesn't say that it adds nobody when some would update into it" {
  var board = example.bank(march)
  video = board.plan.add_feature("Video")
  board.plan.add_version(release(8, :under_2, [video], [0; 6]))
  for feature in board.plan.features_at(:announced) {
    board.plan.move_feature(feature.id, :supported, unrecorded)
  }

  tab = open_board(board)
  expect effect_of(tab, "Video") == "Announcing it adds 145,800 who would update into it."
  tab.click("Announce Video")
  expect effect_of(tab, "Video") == "Switching it off cuts off 145,800 who would update into it."
}

test "the month on a card is the one that announcing it gives" {
  tab = open_tab("/")
  expect badges(tab)[1] == "Safe in Jun 2028"
  tab.click("Announce Old push gateway")
  expect verdict(tab) == "June 2028"
}

test "a supported card has its own month, with the notice that it would get" {
  tab = open_tab("/")
  set_notice(tab, "15")
  expect badges(tab)[0] == "Safe in Jun 2028"

  // Payments API v1 still has to wait until March 2028.
  set_notice(tab, "0")
  tab.click("Keep XML statements")
  expect badges(tab).last() == "Safe in Sep 2027"
}

test "a supported card that's held over Announced has the month for that place" {
  tab = open_board(chat_board())
  set_limit(tab, "60000")
  tab.click("Keep Chat v1")
  expect badges(tab).last() == "Safe in Apr 2028"
  tab.press_in("Move Chat v1", "space")
  for key in ["right", "up", "up"] { tab.press(key) }
  expect badges(tab).last() == "Safe in Feb 2028"
}

test "a held card changes no other supported card's badge, nor its own over Off" {
  tab = open_tab("/")
  saved: List<Text> = ["Safe in Mar 2028", "Safe in Jun 2028", "No safe month", "No safe month"]
  tab.press_in("Move SMS login codes", "space")
  for _ in 0..2 {
    tab.press("right")
    expect verdict(tab) == "No safe month" and badges(tab) == saved
  }

  tab.press("escape")
  tab.press_in("Move Old push gateway", "space")
  for _ in 0..2 { tab.press("right") }
  expect lane_totals(tab)[2] == "88,960 cut off, over the limit" and badges(tab) == saved
}

fn danger_notes(tab: BrowserTab) -> List<Text> { tab.texts(css(".danger-to-others")) }

fn open_with_two_dates() -> BrowserTab {
  tab = open_tab("/")
  set_limit(tab, "25000")
  pick_date(tab, "XML statements", "March 2027")
  pick_date(tab, "Payments API v1", "June 2027")
  tab
}

test "a supported card warns if announcing it would put a date at risk that holds" {
  tab = open_with_two_dates()
  expect statuses(tab) == ["Holds", "Holds"]
  expect badges(tab)
    == ["Safe in Jun 2027", "Safe in Sep 2027", "Puts others at risk", "No safe month"]
  expect tab.texts(css(".feature .badge.warning")) == ["Puts others at risk"]
  expect danger_notes(tab) == ["It would put the date for Payments API v1 at risk."]

  // The date is at risk already.
  tab.click("Announce SMS login codes")
  expect badges(tab)[0] == "Safe in Jul 2027" and danger_notes(tab).is_empty()
}

test "a supported card warns if announcing it would leave another with no month" {
  tab = open_board(tight_board())
  expect card_months(tab) == ["April 2027"] and badges(tab) == ["Puts others at risk"]
  expect danger_notes(tab) == ["It would leave Fax with no safe month."]
  tab.click("Announce Chat")
  expect card_months(tab)[0] == "No safe month"
}

test "a press on a card that says Safe in doesn't announce it once a new limit makes it unsafe" {
  var board = tight_board()
  board.plan.set_count(VersionNumber { major: 2 }, :under_10, 400)
  board.assumptions.limit = 1200
  tab = open_board(board)
  expect badges(tab) == ["Safe in Mar 2027"]
  tab.type("Most customers we'd strand", each("1000", "700"))
  push(tab, "Announce Chat", each(false, true))
  expect cards_in(tab, "supported") == ["Chat"] and badges(tab) == ["No safe month"]
}

test "a card names every feature that it would put at risk" {
  // April's 700 would be 750, since Chat's announcement leaves these 100 with no way out.
  var board = tight_board()
  board.plan.add_version(release(0, :under_10, [], [1300, 0, 0, 0, 100, 0]))
  for name in ["Maps", "Video"] {
    id = board.plan.add_feature(name)
    board.plan.set_use(VersionNumber { major: 0 }, id, true)
    board.plan.move_feature(id, :announced, unrecorded)
    board.set_date(id, month("2027-04"), march)
  }

  expect danger_notes(open_board(board))
    == ["It would put the dates for Maps and Video at risk, and leave Fax with no safe month."]
}

test "a card that's held over Announced warns of what it would do in that place" {
  // There's room within the limit for just one of Fax and Chat.
  var board = tight_board()
  board.plan.set_count(VersionNumber { major: 1 }, :under_10, 0)
  board.plan.set_count(VersionNumber { major: 2 }, :under_10, 400)
  tab = open_board(board)
  expect badges(tab) == ["No safe month"] and danger_notes(tab).is_empty()
  tab.press_in("Move Chat", "space")
  for key in ["right", "up"] { tab.press(key) }
  expect badges(tab) == ["Puts others at risk"]
  expect danger_notes(tab) == ["It would leave Fax with no safe month."]
  tab.press("down")
  expect badges(tab) == ["No safe month"] and danger_notes(tab).is_empty()
}
