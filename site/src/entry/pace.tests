import test_tabs { BrowserTab, css, open_tab }
import ../helpers { go_to, type_over, verdict }

with test_tabs

fn open_pace() -> BrowserTab {
  tab = open_tab("/")
  tab.click("20% a month")
  tab
}

test "a faster month brings the shutdown forward" {
  tab = open_pace()
  expect tab.texts(css("td:first-child")) == ["Dec 2026", "Jan 2027", "Feb 2027"]
  expect tab.texts(css("td:last-child")) == ["20.9%", "20.7%", "18.1%"]

  // That makes 300,000 of 750,000. At 40%, 44,430 falls to 3,456 in five months.
  type_over(tab, "43,500", "193,500")
  expect tab.is_visible("40% a month")
  go_to(tab, "Board")
  expect verdict(tab) == "August 2027"
}

test "no more can update than had an update waiting" {
  tab = open_pace()
  type_over(tab, "43,500", "240,001")
  expect tab.has_text(css("main"), "No more can install an update than had one waiting")
  tab.press("escape")
  type_over(tab, "240,000", "")
  tab.press("escape")
  expect tab.is_visible("20% a month") and tab.is_disabled("Undo")
}

test "new phones can make a month possible, unless the newest version is retired" {
  tab = open_pace()
  tab.type("Percent who replace it each month", "20")
  go_to(tab, "Board")
  tab.click("Announce SMS login codes")

  // All 141,560 now fall by a fifth a month, to about 4,980 after fifteen.
  expect verdict(tab) == "June 2028"

  go_to(tab, "Features")
  tab.click("7.0 uses TLS 1.1")
  go_to(tab, "Board")
  expect verdict(tab) == "No safe month"
  tab.click("Not counted on")
  expect tab.has_text(css(".alert.warning"), "a new phone wouldn't help")
}
