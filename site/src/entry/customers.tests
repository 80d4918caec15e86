import json
import test_tabs { BrowserTab, css, open_tab, wait }
import ../helpers {
  cell, figures, go_to, open_board, open_file, paste_at, saved_board, type_over, verdict,
}
import ../rules/example
import ../rules/helpers as rule_helpers { march, month }
import ../rules/scenario { Scenario }

with test_tabs

fn open_customers() -> BrowserTab {
  tab = open_tab("/")
  go_to(tab, "Customers")
  tab
}

test "a count that's typed reaches the totals and the board" {
  tab = open_customers()
  expect tab.texts(css(".total"))
    == ["234,240", "104,200", "52,600", "43,000", "33,400", "11,250", "1,310"]
  type_over(tab, "1,150", "6,150")
  expect tab.is_visible("485,000 customers in all")
  expect figures(tab) == ["50,960", "44,430", "6,530"]
  expect verdict(tab) == "No safe month"
}

test "a pasted block lands in the right cells, and is one step to undo" {
  tab = open_customers()
  paste_at(tab, cell("600"), "1\t2\t3\t4\t5\t6\n10\t20\t\t40\t50\t1,000\n")
  expect tab.texts(css(".count"))[30..]
    == ["1", "2", "3", "4", "5", "6", "10", "20", "0", "40", "50", "1,000"]
  expect figures(tab) == ["34,541", "33,535", "1,006"]
  tab.click("Undo")
  expect figures(tab) == ["45,960", "44,430", "1,530"]
}

test "a paste whose versions aren't those of its rows is refused, and the first is named" {
  oldest_first = example.bank(march).plan.versions
    .map(it => "{it.number.label()}\t{it.customers.map(count => "{count}").join("\t")}\n")
  (text, first) = each(
    ("7.1\t900\t0\t0\t0\t0\t0\n7.0\t98000\t84500\t51740\t0\t0\t0\n", "7.1"),
    (oldest_first.join(""), "3.8"),
    ("7.1\t900\n{oldest_first.reversed().join("")}", "7.1"),
  )
  tab = open_customers()
  paste_at(tab, cell("7.0"), text)
  expect tab.is_visible("480,000 customers in all") and tab.is_disabled("Undo")
  expect tab.has_text(css(".toast"), "{first} isn't that row's version, 7.0.")
}

test "a paste whose versions are those of its rows is taken" {
  tab = open_customers()
  paste_at(
    tab,
    cell("4.2"),
    "4.2\t600\t1900\t3100\t2800\t1700\t950\nv3.8\t0\t40\t160\t310\t420\t300\n",
  )
  expect figures(tab) == ["45,680", "44,430", "1,250"]
  tab.click("Undo")
  expect figures(tab) == ["45,960", "44,430", "1,530"]
}

test "a paste that runs past the last row is refused, though its first rows fit" {
  tab = open_customers()
  paste_at(tab, cell("4.2"), "4.2\t1\n3.8\t2\n3.0\t3\n")
  expect tab.screen().contains("Nothing was pasted, since it doesn't fit here.")
  expect tab.is_disabled("Undo")
}

// How a pasted line names its version, compared with the row that it lands on.
type Naming = exact | with_v | shortest | next_row | unlisted | blank

fn Naming.text(self, labels: [Str]) -> Text {
  match self {
    :exact => labels[0]
    :with_v => "v{labels[0]}"
    :shortest => labels[0].replace(".0", "")
    :next_row => labels[1]
    :unlisted => "{labels[0]}.1"
    :blank => ""
  }
}

test "a paste gives each version the count that's beside its number, or changes nothing" {
  set_time_limit(120s)
  (top, first) = (each(0, 4), each(Naming.all))
  labels = ["7.0", "6.3", "5.6", "5.1", "4.9", "4.2", "3.8"][top..]
  board = example.bank(march)
  var given = copy board
  for at in 0..3 {
    given.plan.set_count(board.plan.newest_first()[top + at].number, :under_2, at + 11)
  }

  tab = open_board(board)
  go_to(tab, "Customers")
  for second in Naming.all {
    namings = [first, second, Naming.exact]
    lines = List.filled_by(3, at => "{namings[at].text(labels[at..])}\t{at + 11}\r\n")
    paste_at(tab, cell(labels[0]), lines.join(""))
    if namings.find_where(it => it is :next_row | :unlisted | :blank) is some(at) {
      expect saved_board(tab) == board
      expect tab.has_text(css(".toast"), "isn't that row's version, {labels[at]}.")
      tab.click("OK")
    } else {
      expect saved_board(tab) == given and tab.count(css(".toast")) == 0
      tab.click("Undo")
    }
  }
}

test "an empty line in a paste needs no version, and leaves its row alone" {
  tab = open_customers()
  paste_at(tab, cell("7.0"), "7\t1\n\n5.6\t2\n")
  expect tab.texts(css(".total"))[..3] == ["136,241", "104,200", "43,502"]
}

test "one value that fills a block has to be the version of each row whose name it covers" {
  tab = open_customers()
  tab.click(cell("7.0"))
  for key in ["shift+right", "shift+down"] { tab.press(key) }
  tab.paste(css("[role=grid]"), "7")
  expect tab.is_disabled("Undo") and tab.has_text(css(".toast"), "7 isn't that row's version, 6.3.")
}

test "a block that's copied from the grid, which leaves its versions blank, can be pasted back" {
  tab = open_customers()
  tab.click(cell("4.2"))
  for key in ["shift+right", "shift+down", "ctrl+c"] { tab.press(key) }
  wait(1s)
  paste_at(tab, cell("7.0"), tab.copied() else panic("nothing was copied"))
  expect tab.texts(css(".total"))[..2] == ["136,840", "79,700"]
}

fn paste_over_1150(tab: BrowserTab, text: Str) {
  tab.double_click(cell("1,150"))
  tab.press("ctrl+a")
  tab.paste(css("td input"), text)
  tab.press("enter")
}

test "two cells that are pasted into an open one are refused, and one with a line break isn't" {
  tab = open_customers()
  paste_over_1150(tab, "950\r\n380\r\n")
  expect figures(tab)[2] == "1,530" and tab.has_text(css(".toast"), "several cells")
  go_to(tab, "Customers")
  paste_over_1150(tab, "950\r\n")
  expect figures(tab)[2] == "1,330"
}

test "a cell turns down what isn't a count" {
  tab = open_customers()
  for mistake in ["-5", "many", "2.5", "99999999999"] {
    type_over(tab, "1,150", mistake)
    expect tab.has_text(css("main"), "must be a whole number")
    tab.press("escape")
    expect tab.is_visible("480,000 customers in all") and tab.is_disabled("Undo")
  }
}

test "customers on phones too old for their version are flagged, and still counted" {
  tab = open_customers()
  expect not tab.is_visible(css(".alert.warning"))
  paste_at(tab, cell("2,900"), "2900\t70")
  expect tab.has_text(css(".alert.warning"), "Some customers on 4.9 have phones that are too old")
  expect figures(tab) == ["46,030", "44,430", "1,600"]
}

test "older counts start the forecast earlier, and its past months are dimmed" {
  tab = open_customers()
  tab.type(css("select"), "February 2027")
  go_to(tab, "Board")

  // The pace is now that of December and January, 20.8%.
  expect verdict(tab) == "January 2028"
  expect tab.count(css(".bar.past")) == 1
}

test "a cell that's open while another tab changes its row keeps that change" {
  set_time_limit(120s)
  tab = open_customers()
  tab.double_click(cell("600"))
  tab.type(css("td input"), "601")
  type_over(open_customers(), "1,150", "9,150")
  wait(1s)
  tab.press("enter")
  expect tab.texts(css(".count"))[30..36] == ["601", "1,900", "3,100", "2,800", "1,700", "9,150"]
}

fn open_february_counts() -> BrowserTab {
  tab = open_customers()
  tab.type(css("select"), "February 2027")
  tab.reload()
  go_to(tab, "Customers")
  tab
}

test "a count that's typed over last month's is dated this month, or isn't saved" {
  set_time_limit(120s)
  tab = open_february_counts()
  type_over(tab, "1,150", "1,200")
  expect tab.is_visible("Which month are these counts from?")
  tab.click("Cancel")
  expect tab.texts(css(".count"))[35] == "1,150" and tab.value(css("select")) == "2027-02"

  type_over(tab, "1,150", "1,200")
  expect tab.value(css("dialog select")) == "2027-03"
  tab.click("Save")
  expect figures(tab) == ["46,010", "44,430", "1,580"] and verdict(tab) == "March 2028"
  expect tab.has_text(css(".reason"), "a projected 4,635 customers")

  tab.click("Undo")
  go_to(tab, "Customers")
  expect tab.texts(css(".count"))[35] == "1,150" and tab.value(css("select")) == "2027-02"
}

test "a count can be corrected and keep its old month" {
  set_time_limit(120s)
  tab = open_february_counts()
  type_over(tab, "1,150", "1,200")
  tab.type(css("dialog select"), "February 2027")
  tab.click("Save")
  go_to(tab, "Board")
  expect verdict(tab) == "January 2028"
  expect tab.has_text(css(".reason"), "a projected 4,999 customers")
}

test "the grid has the focus again after the question" {
  set_time_limit(120s)
  tab = open_february_counts()
  for button in ["Cancel", "Save"] {
    type_over(tab, "1,150", "1,200")
    tab.click(button)
    expect tab.is_focused(css("[role=grid]"))
  }
}

type Entry = typed | pasted | cleared

fn enter_counts(tab: BrowserTab, entry: Entry) {
  if entry == :typed { return type_over(tab, "600", "77") }
  tab.click(cell("600"))
  if entry == :pasted {
    tab.paste(css("[role=grid]"), "77\t78\n79\t80")
  } else {
    tab.press("delete")
  }
}

test "however old counts are changed, they're only saved together with a month that was chosen" {
  set_time_limit(120s)
  entry = each(Entry.all)
  (answer, counted_in) = each(
    ("March 2027", "2027-03"),
    ("November 2026", "2026-11"),
    ("January 2025", "2025-01"),
    ("cancel", ""),
  )
  board = example.bank(month("2025-01"))
  tab = open_board(board)
  go_to(tab, "Customers")
  enter_counts(tab, entry)
  expect saved_board(tab) == board

  if answer == "cancel" {
    tab.press("escape")
  } else {
    tab.type(css("dialog select"), answer)
    tab.click("Save")
    var dated = copy board.assumptions
    dated.counted_in = month(counted_in)
    expect saved_board(tab).assumptions == dated
    expect tab.texts(css(".total"))[5..] == match entry {
      :typed => ["10,727", "1,310"]
      :pasted => ["8,905", "1,429"]
      :cleared => ["10,650", "1,310"]
    }

    tab.click("Undo")
  }

  expect saved_board(tab) == board and tab.is_disabled("Undo") and tab.count(css("dialog")) == 0
}

test "counts that are dated this month or later are changed with no question" {
  set_time_limit(120s)
  board = example.bank(month(each("2027-03", "2027-04")))
  tab = open_board(board)
  go_to(tab, "Customers")
  enter_counts(tab, each(Entry.all))
  expect saved_board(tab).plan != board.plan and saved_board(tab).assumptions == board.assumptions
}

// What may happen between an answer and the next count.
table Interlude        | asks_again: Bool {
  nothing              | false
  other_section        | false
  count_undone         | false
  other_tab_edits      | false
  picked_after_reload  | false
  reload               | true
  pick_undone          | true
  pick_redone          | true
  other_tab_picks      | true
  unheard_pick         | true
  file_opened          | true
  file_undone          | true
  other_tab_opens_file | true
  next_month           | true
}

test "an answer lasts until a reload, another board, or a change of either month" {
  set_time_limit(120s)
  interlude = each(Interlude.all)
  board = example.bank(month("2027-02"))
  tab = open_board(board)
  answer_february(tab, "1,150")
  match interlude {
    :nothing => {}
    :other_section => go_to(tab, "Pace")
    :count_undone => tab.click("Undo")
    :other_tab_edits => open_tab("/").click("Keep XML statements")
    :picked_after_reload => {
      tab.reload()
      pick_january(tab)
    }
    :reload => tab.reload()
    :pick_undone | :pick_redone => {
      pick_january(tab)
      tab.click("Undo")
      if interlude == :pick_redone { tab.click("Redo") }
    }
    :other_tab_picks => pick_january(open_tab("/"))
    :unheard_pick => {
      january = json.encode(example.bank(month("2027-01")))
      tab.store(:local, "retirement-board", january, is_heard: false)
    }
    :file_opened => replace_with(tab, board)
    :file_undone => {
      replace_with(tab, board)
      answer_february(tab, "1,700")
      tab.click("Undo")
      tab.click("Undo")
    }
    :other_tab_opens_file => replace_with(open_tab("/"), board)
    :next_month => wait(24h * 32)
  }

  wait(1s)
  go_to(tab, "Customers")
  type_over(tab, "600", "77")
  expect tab.is_visible("Which month are these counts from?") == interlude.asks_again
  expect saved_board(tab).plan.versions[1].customers[0]
    == if interlude.asks_again { 600 } else { 77 }
}

fn answer_february(tab: BrowserTab, old_count: Str) {
  go_to(tab, "Customers")
  type_over(tab, old_count, "1,200")
  tab.type(css("dialog select"), "February 2027")
  tab.click("Save")
}

fn pick_january(tab: BrowserTab) {
  go_to(tab, "Customers")
  tab.type(css("select"), "January 2027")
}

fn replace_with(tab: BrowserTab, board: Scenario) {
  open_file(tab, json.encode(board))
  tab.click("Replace")
}
