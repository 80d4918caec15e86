import test_tabs { BrowserTab, css, open_tab, wait }
import ./helpers { go_to, set_limit, set_notice }

with test_tabs

const about_notice = "The notice must be a whole number of months from 0 to 24."

fn copies(tab: BrowserTab, message: Str) -> Int { tab.count(css(".toast"), showing: message) }

test "a refusal that's repeated is on the screen once" {
  tab = open_tab("/")
  for _ in 0..3 {
    set_notice(tab, "25")
    expect copies(tab, about_notice) == 1
  }
}

test "a repeat gets its full time, and then goes" {
  tab = open_tab("/")
  set_notice(tab, "25")
  wait(4s)
  set_notice(tab, "25")
  wait(4s)
  expect copies(tab, about_notice) == 1
  wait(2s)
  expect copies(tab, about_notice) == 0
}

test "a refusal that was dismissed comes back when it's repeated" {
  tab = open_tab("/")
  set_notice(tab, "25")
  tab.click(each("Dismiss", "OK"))
  expect copies(tab, about_notice) == 0
  set_notice(tab, "25")
  expect copies(tab, about_notice) == 1
}

test "different refusals are each on the screen once" {
  tab = open_tab("/")
  for _ in 0..2 {
    set_notice(tab, "25")
    set_limit(tab, "many")
  }

  expect copies(tab, about_notice) == 1 and copies(tab, "The limit must be") == 1
}

test "the other tabs' refusals aren't repeated either" {
  tab = open_tab("/")
  go_to(tab, "Features")
  for _ in 0..2 {
    tab.type("Name of TLS 1.1", "Cookie sessions")
    tab.press("enter")
  }

  expect copies(tab, "Another feature has that name.") == 1
  go_to(tab, "Pace")
  for _ in 0..2 {
    tab.type("Percent who replace it each month", "101")
    tab.press("enter")
  }

  expect copies(tab, "The rate must be") == 1
}
