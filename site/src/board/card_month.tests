// An announced card's month, its date and its notice.
import json
import test_tabs { BrowserTab, css, open_tab }
import ../helpers {
  badges, card_months, cards_in, go_to, hold_over, open_board, pick_date, saved_board, set_limit,
  set_notice, statuses, timetable, type_over, verdict,
}
import ../rules/example
import ../rules/helpers as rule_helpers { chat_board, march, month, xml_statements }

with test_tabs

test "each announced card has its own month, or says that it has none" {
  tab = open_tab("/")
  expect card_months(tab) == ["March 2028", "September 2027"]
  tab.click("Announce SMS login codes")
  expect card_months(tab) == ["No safe month", "December 2027", "No safe month"]
}

test "holding a card previews its place in the column, and dropping it keeps that" {
  tab = open_board(chat_board())
  set_limit(tab, "60000")
  expect card_months(tab) == ["March 2027", "March 2027", "April 2028"]

  tab.press_in("Move Chat v1", "space")
  tab.press("up")
  tab.press("up")

  // The markup keeps its order until the drop.
  expect cards_in(tab, "announced") == ["Payments API v1", "XML statements", "Chat v1"]
  expect card_months(tab) == ["April 2028", "March 2028", "February 2028"]
  held = timetable(tab)
  expect held == [
    "Feb 2028 | Chat v1 | 58,536",
    "Mar 2028 | XML statements | 58,839",
    "Apr 2028 | Payments API v1 | 59,161",
  ]

  tab.press("space")
  tab.reload()
  expect cards_in(tab, "announced")[0] == "Chat v1" and timetable(tab) == held
  expect card_months(tab) == ["February 2028", "April 2028", "March 2028"]
}

test "the mouse drags a card up the column too" {
  tab = open_board(chat_board())
  tab.resize(1400, 1400)
  set_limit(tab, "60000")
  hold_over(tab, "Chat v1", "announced")
  expect timetable(tab)[0] == "Feb 2028 | Chat v1 | 58,536"
  tab.pointer_up()
  expect card_months(tab) == ["February 2028", "April 2028", "March 2028"]
}

fn risks(tab: BrowserTab) -> List<Text> { tab.texts(css(".risk")) }

test "notice runs from the month of announcement, which can be made earlier" {
  tab = open_tab("/")
  set_notice(tab, "9")
  expect card_months(tab) == ["March 2028", "December 2027"]
  tab.type("Announced month for XML statements", "January 2027")
  expect timetable(tab)[0] == "Oct 2027 | XML statements | 3,845"
  set_notice(tab, "15")
  expect timetable(tab)
    == ["Apr 2028 | XML statements | 2,138", "Jun 2028 | Payments API v1 | 3,095"]
  expect tab.texts(css(".notice-end"))
    == ["Notice ends in June 2028.", "Notice ends in April 2028."]
  expect badges(tab)[0] == "Safe in Jun 2028"
}

test "a card says whether its notice has ended or is still to end" {
  tab = open_tab("/")
  set_notice(tab, "2")
  tab.type("Announced month for XML statements", "December 2026")
  expect cards_in(tab, "announced") == ["Payments API v1", "XML statements"]
  expect tab.texts(css(".notice-end"))
    == ["Notice ends in May 2027.", "Notice ended in February 2027."]
  expect card_months(tab) == ["March 2028", "September 2027"]
}

test "announcing records this month" {
  tab = open_tab("/")
  tab.click("Announce Old push gateway")
  expect saved_board(tab).plan.features_at(:announced).map(it => it.announced_in)
    == [none, none, march]
  expect tab.value("Announced month for Old push gateway") == "2027-03"
}

test "a date stays put through a recount, and says whether it still holds" {
  set_time_limit(120s)
  tab = open_tab("/")
  tab.click("Set as date for Payments API v1")
  tab.click("Set as date for XML statements")
  expect statuses(tab) == ["Holds", "Holds"] and tab.is_focused("Date for XML statements")

  go_to(tab, "Customers")
  type_over(tab, "1,150", "1,600")
  go_to(tab, "Board")
  expect card_months(tab) == ["March 2028", "September 2027"]
    and statuses(tab) == ["At risk", "Holds"]
  expect timetable(tab)
    == ["Sep 2027 | XML statements | 4,873", "Mar 2028 | Payments API v1 (at risk) | 5,035"]
  expect risks(tab) == [
    "A projected 5,035 customers would be stranded then, over your limit of 5,000. Without its date, it would get April 2028.",
  ]
  expect verdict(tab) == "A date is at risk" and not tab.is_visible(css(".flag-label"))
  expect tab.texts(css(".reason"))
    == ["The date for Payments API v1 can't be counted on. Its card says why."]

  tab.click("Undo")
  expect statuses(tab) == ["Holds", "Holds"] and verdict(tab) == "March 2028"
}

test "the other cards make way for a date, which can be changed or cleared" {
  tab = open_tab("/")
  pick_date(tab, "Payments API v1", "December 2027")
  expect timetable(tab)
    == ["Dec 2027 | Payments API v1 (at risk) | 7,495", "Mar 2028 | XML statements | 4,585"]
  pick_date(tab, "Payments API v1", "June 2028")
  expect timetable(tab)
    == ["Sep 2027 | XML statements | 4,423", "Jun 2028 | Payments API v1 | 3,095"]
  expect statuses(tab) == ["Holds"] and verdict(tab) == "June 2028"
  pick_date(tab, "Payments API v1", "None")
  expect statuses(tab).is_empty() and verdict(tab) == "March 2028"
  tab.click("Undo")
  expect tab.value("Date for Payments API v1") == "2028-06"
}

test "two dates can be at risk at once, and each card says why" {
  tab = open_tab("/")
  pick_date(tab, "XML statements", "June 2027")
  pick_date(tab, "Payments API v1", "December 2027")
  expect verdict(tab) == "A date is at risk"
  expect tab.texts(css(".reason")) == [
    "The dates for Payments API v1 and XML statements can't be counted on. Their cards say why.",
  ]
  expect risks(tab) == [
    "A projected 7,495 customers would be stranded then, over your limit of 5,000. Without its date, it would get March 2028.",
    "A projected 7,178 customers would be stranded then, over your limit of 5,000. Without its date, it would get March 2028.",
  ]
}

test "a date is offered from this month to the forecast's end" {
  tab = open_board(example.bank(month("2024-05")))
  expect tab.texts(css("#date-{xml_statements} option"))
    == ["None", "March 2027", "April 2027", "May 2027"]
}

test "a date is at risk until its notice fits" {
  tab = open_tab("/")
  pick_date(tab, "XML statements", "September 2027")
  set_notice(tab, "9")
  expect risks(tab)
    == ["Its notice won't have ended by then. Without its date, it would get December 2027."]
  set_notice(tab, "6")
  expect statuses(tab) == ["Holds"] and risks(tab).is_empty()
}

// The page's clock is eight months after the board's, as November is after March.
test "a date that has passed is overdue, and counts as this month" {
  var board = example.bank(month("2026-07"))
  board.set_date(xml_statements, month("2027-01"), month("2026-07"))
  board.assumptions.notice = 6
  tab = open_board(board)
  expect card_months(tab)[1] == "January 2027" and tab.value("Date for XML statements") == "2027-01"
  expect statuses(tab) == ["Holds", "Overdue, so it counts as March 2027"]
  expect timetable(tab)[0] == "Mar 2027 | XML statements | 3,382"
}

test "counts that are too old put a date at risk" {
  var board = example.bank(month("2024-02"))
  board.set_date(xml_statements, month("2027-01"), month("2024-02"))
  tab = open_board(board)
  expect verdict(tab) == "A date is at risk"
    and tab.has_text(css(".reason"), "The counts are from February 2024")
  expect risks(tab) == [
    "The forecast only runs from February 2024 to February 2027. Without its date, it would have no safe month.",
  ]
  expect timetable(tab)
    == ["Mar 2027 | XML statements (at risk) | –", "No month | Payments API v1 | –"]
}

test "a limit that's typed but not entered doesn't make Set as date set another month" {
  tab = open_tab("/")
  tab.type("Most customers we'd strand", "20000")
  tab.click("Set as date for Payments API v1")
  expect saved_board(tab).assumptions.limit == 20_000
  expect tab.value("Date for Payments API v1") is "2028-03" | ""
}

test "a month that's only previewed can't be taken" {
  tab = open_tab("/")
  tab.press_in("Move XML statements", "space")
  tab.press("up")
  expect tab.is_disabled("Set as date for Payments API v1")
}

test "a card that another tab has kept takes no date" {
  tab = open_tab("/")
  kept = example.bank(march).with_move(xml_statements, :supported, march)
  tab.store(:local, "retirement-board", json.encode(kept), is_heard: false)
  tab.click("Set as date for XML statements")
  expect tab.has_text(css(".toast"), "That feature isn't announced any more.")
  expect saved_board(tab) == kept
}
