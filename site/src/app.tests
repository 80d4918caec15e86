import test_tabs { css, open_blank_tab, open_tab, wait }
import ./helpers {
  card_months, cards_in, figures, go_to, hold_over, schedule_cells, set_limit, verdict,
}

with test_tabs

test "README.md's example runs as shown, in whatever month it's read" {
  set_time_limit(120s)
  (days_later, in_six_months, in_twelve) =
    each((0, "September 2027", "March 2028"), (290, "June 2028", "December 2028"))
  tab = open_blank_tab()
  wait(24h * days_later)
  tab.visit("/")
  expect figures(tab) == ["45,960", "44,430", "1,530"]
  expect tab.value("Most customers we'd strand") == "5000"
  expect cards_in(tab, "announced") == ["Payments API v1", "XML statements"]
  expect card_months(tab) == [in_twelve, in_six_months] and verdict(tab) == in_twelve
  expect schedule_cells(tab)[..2].map(row => row[3]) == ["4,423", "4,585"]

  hold_over(tab, "SMS login codes", "announced")
  tab.pointer_up()
  expect figures(tab)[2] == "18,250" and verdict(tab) == "No safe month"
  expect tab.count(css(".ways-out li")) == 3

  tab.click("Raise limit")
  expect tab.value("Most customers we'd strand") == "26726" and verdict(tab) == in_twelve
  tab.click("Download CSV")
  expect tab.downloads()[0].text().lines()[1].starts_with("v5.6,0–1 years,9100,update to 7.0,")
}

test "changes are undone and redone one at a time, by button or by key" {
  tab = open_tab("/")
  expect tab.is_disabled("Undo") and tab.is_disabled("Redo")
  set_limit(tab, "50000")
  tab.click("Announce Cookie sessions")
  expect verdict(tab) == "No safe month"

  tab.click("Undo")
  expect verdict(tab) == "March 2027"
  tab.press("ctrl+z")
  expect verdict(tab) == "March 2028" and tab.is_disabled("Undo")
  tab.press("ctrl+shift+z")
  tab.reload()
  expect verdict(tab) == "March 2027"
}

test "the last 200 changes can be undone, and no more" {
  set_time_limit(5m)
  tab = open_tab("/")
  for limit in 1..=201 { set_limit(tab, "{limit}") }

  // This section is quicker to draw than the board.
  go_to(tab, "Pace")
  for _ in 0..200 { tab.click("Undo") }
  go_to(tab, "Board")
  expect tab.is_disabled("Undo") and tab.value("Most customers we'd strand") == "1"
}

test "a second tab follows the first, and Undo can't erase its work" {
  first = open_tab("/")
  second = open_tab("/")
  first.click("Announce Old push gateway")
  wait(1s)
  second.click("Switch off Old push gateway")
  wait(1s)
  expect cards_in(first, "off") == ["TLS 1.1", "Old push gateway"]
  expect first.is_disabled("Undo") and second.is_enabled("Undo")
}

test "every section fits a phone, where the suggestion stays in sight" {
  tab = open_tab("/")
  tab.resize(360, 740)
  tab.click("Announce Old push gateway")
  expect tab.texts(css(".pinned strong")) == ["June 2028"]
  for section in Section.all {
    go_to(tab, section.label)
    expect not tab.overflows_horizontally(css("html"))
  }
}

test "aimless use breaks nothing" {
  set_time_limit(120s)
  tab = open_tab("/")
  go_to(tab, each(Section.all).label)
  tab.run_random_steps(30)
}

test "a long name stays inside whatever shows it" {
  set_time_limit(120s)
  name = "com.examplebank.mobile.gateway.auth.LegacyCookieSessionService"
  tab = open_tab("/")
  tab.resize(360, 740)
  go_to(tab, "Features")
  tab.type("Name of Cookie sessions", name)
  go_to(tab, "Board")
  tab.click("Announce {name}")
  for place in ["html", ".feature", ".ways-out", "tr:last-child .retired"] {
    expect (place, tab.overflows_horizontally(css(place, showing: "Legacy"))) == (place, false)
  }

  go_to(tab, "Customers")
  tab.click("Add version")
  expect not tab.overflows_horizontally(css("dialog"))
}
