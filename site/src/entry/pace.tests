import test_tabs { BrowserTab, css, open_tab, wait }
import ../helpers { cell, go_to, paste_at, type_over, verdict }

with test_tabs

fn open_pace() -> BrowserTab {
  tab = open_tab("/")
  tab.click("20% a month")
  tab
}

test "a faster month brings the shutdown forward" {
  tab = open_pace()
  expect tab.texts(css("td:first-child")) == ["Dec 2026", "Jan 2027", "Feb 2027"]
  expect tab.texts(css("td:last-child")) == ["20.9%", "20.7%", "18.1%"]

  // That makes 300,000 of 750,000. At 40%, 44,430 falls to 3,456 in five months.
  type_over(tab, "43,500", "193,500")
  expect tab.is_visible("40% a month")
  go_to(tab, "Board")
  expect verdict(tab) == "August 2027"
}

test "no more can update than had an update waiting" {
  tab = open_pace()
  type_over(tab, "43,500", "240,001")
  expect tab.has_text(css("main"), "No more can install an update than had one waiting")
  tab.press("escape")
  type_over(tab, "240,000", "")
  tab.press("escape")
  expect tab.is_visible("20% a month") and tab.is_disabled("Undo")
}

test "new phones can make a month possible, unless the newest version is retired" {
  tab = open_pace()
  tab.type("Percent who replace it each month", "20")
  go_to(tab, "Board")
  tab.click("Announce SMS login codes")

  // All 141,560 now fall by a fifth a month, to about 4,980 after fifteen.
  expect verdict(tab) == "June 2028"

  go_to(tab, "Features")
  tab.click("7.0 uses TLS 1.1")
  go_to(tab, "Board")
  expect verdict(tab) == "No safe month"
  tab.click("Not counted on")
  expect tab.has_text(css(".alert.warning"), "a new phone wouldn't help")
}

test "a cell is turned down if it doesn't fit with what another tab has entered beside it" {
  set_time_limit(120s)
  tab = open_pace()
  tab.double_click(cell("43,500"))
  tab.type(css("td input"), "200000")
  type_over(open_pace(), "240,000", "100,000")
  wait(1s)
  tab.press("enter")
  expect tab.has_text(css("body"), "Another tab has changed that month")
  expect tab.texts(css("td"))[8..] == ["Feb 2027", "100,000", "43,500", "43.5%"]
}

test "a pasted month may have fewer waiting than used to install" {
  tab = open_pace()
  paste_at(tab, cell("262,000"), "100\t50")
  expect tab.texts(css("td"))[..4] == ["Dec 2026", "100", "50", "50%"]
}

test "the rate may have a percent sign, and a refusal says what's allowed" {
  tab = open_pace()
  for text in ["2%", "101"] {
    tab.type("Percent who replace it each month", text)
    tab.press("enter")
  }

  expect tab.is_visible("The rate must be from 0 to 100%, with at most one decimal place.")
  go_to(tab, "Board")
  expect tab.is_visible("2% a month")
}

test "a paste gives each month the figures that are beside its name, or changes nothing" {
  set_time_limit(120s)
  (first, second, mismatch) = each(
    ("Jan 2027", "february 2027", ""),
    ("2027-01", "2027-02", ""),
    ("", "", ""),
    ("Feb 2027", "Jan 2027", "Feb 2027 doesn't match that row's month, Jan 2027."),
    ("2027-01", "2027-03", "2027-03 doesn't match that row's month, Feb 2027."),
    ("Jan 2026", "Feb 2026", "Jan 2026 doesn't match that row's month, Jan 2027."),
  )

  tab = open_pace()
  paste_at(tab, cell("Jan 2027"), "{first}\t100\t10\n{second}\t100\t30\n")
  if mismatch.is_empty() {
    expect tab.texts(css("td:last-child")) == ["20.9%", "10%", "30%"]
  } else {
    expect tab.is_disabled("Undo") and tab.has_text(css(".toast"), mismatch)
  }
}
