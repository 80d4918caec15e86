import json
import test_tabs { BrowserTab, css, open_tab }
import ./helpers { cell, enter, go_to, paste_at, pick_date, set_limit, set_notice, type_over }
import ./rules/helpers as rule_helpers { march }

with test_tabs

// Every kind of control that changes part of the board.
table Control    | section: Str {
  card           | "Board"
  limit          | "Board"
  notice         | "Board"
  date           | "Board"
  announced_in   | "Board"
  name           | "Features"
  tick           | "Features"
  new_feature    | "Features"
  count          | "Customers"
  pasted_counts  | "Customers"
  count_month    | "Customers"
  version_number | "Customers"
  version_phone  | "Customers"
  version_tick   | "Customers"
  behind         | "Pace"
  updated        | "Pace"
  replacement    | "Pace"
}

fn operate(tab: BrowserTab, control: Control) {
  match control {
    :card => tab.click("Announce SMS login codes")
    :limit => set_limit(tab, "77")
    :notice => set_notice(tab, "7")
    :date => pick_date(tab, "XML statements", "May 2028")
    :announced_in => tab.type("Announced month for XML statements", "January 2027")
    :name => enter(tab, "Name of TLS 1.1", "Old ciphers")
    :tick => tab.click("4.2 uses SMS login codes")
    :new_feature => enter(tab, "New feature", "Fax gateway")
    :count => type_over(tab, "600", "77")
    :pasted_counts => paste_at(tab, cell("600"), "77\t78\n79\t80")
    :count_month => tab.type(css("select"), "January 2027")
    :version_number => revise(tab, () => tab.type("Version number", "4.3"))
    :version_phone => revise(tab, () => tab.type(css("dialog select"), "up to 3 years old"))
    :version_tick => revise(tab, () => tab.click("SMS login codes"))
    :behind => type_over(tab, "262,000", "777,000")
    :updated => type_over(tab, "43,500", "77")
    :replacement => enter(tab, "Percent who replace it each month", "7")
  }
}

fn revise(tab: BrowserTab, fill_in: fn()) {
  tab.click("Edit version 4.2")
  fill_in()
  tab.click("Save")
}

fn example_board() -> Text { json.encode(example.bank(march)) }

// The example, after another tab has changed something beside each thing that `operate` does.
fn changed_board() -> Text {
  var board = example_board()
  for (was, now) in [
    ("1700,1150", "1700,9150"),
    ("420,380", "420,9380"),
    (`"older","uses":[4,3,2,1,5,6]`, `"under_10","uses":[4,3,2,5,6,7]`),
    ("55000", "56000"),
    ("240000", "250000"),
    (`"limit":5000`, `"limit":6000`),
    (`"TLS 1.1","stage":"off"`, `"TLS 1.1","stage":"announced"`),
    ("Cookie sessions", "Cookies"),
  ] {
    if not board.contains(was) { panic("the example has no {was}") }
    board = board.replace(was, now)
  }

  board
}

// What's saved if the control is used after another tab's change, which this one may not have seen.
fn saved_after(control: Control, is_heard: Bool) -> Text? {
  tab = open_tab("/", browser: "{is_heard}")
  go_to(tab, control.section)
  tab.store(:local, "retirement-board", changed_board(), is_heard: is_heard)
  operate(tab, control)
  tab.stored(:local, "retirement-board")
}

test "no control saves anything that it only showed, which another tab may have changed" {
  set_time_limit(120s)
  control = each(Control.all)
  up_to_date = saved_after(control, true)
  expect up_to_date != changed_board()
  expect saved_after(control, false) == up_to_date
}

test "a board that the page refuses, for any reason and at any time, can be downloaded as it is" {
  board = example_board()
  refused: Text = each(
    board.first_bytes(board.size / 2),
    board.replace(`"uses":[4,3,2,1,5,6,7],`, ""),
    board.replace("TLS 1.1", "xml statements"),
    board.replace(`"stet_version":2`, `"stet_version":99`),
  )

  tab = open_tab("/")
  tab.store(:local, "retirement-board", refused)
  if each(true, false) { tab.reload() }
  tab.click("Download what was saved")
  expect tab.downloads()[0].text() == refused
  expect tab.stored(:local, "retirement-board") == refused
}
