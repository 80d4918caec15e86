// A page test's clock starts on 1 March 2027, and its page opens on the example bank.
import json
import test_tabs { BrowserTab, css, open_tab, role, wait }
import ./rules/scenario { Scenario }

pub fn open_board(board: Scenario) -> BrowserTab {
  tab = open_tab("/")
  tab.store(:local, "retirement-board", json.encode(board))
  tab.reload()
  tab
}

pub fn saved_board(tab: BrowserTab) -> Scenario {
  json.decode<Scenario>(tab.stored(:local, "retirement-board") else panic("nothing was saved"))
}

pub fn card(name: Str) -> Text { css(".feature h3", text: name) }

pub fn cards_in(tab: BrowserTab, stage: Str) -> List<Text> { tab.texts(css(".lane-{stage} h3")) }

// The month on each announced card, from the top of the column down.
pub fn card_months(tab: BrowserTab) -> List<Text> { tab.texts(css(".timing strong")) }

pub fn safe_in(tab: BrowserTab) -> List<Text> { tab.texts(css(".feature .badge")) }

pub fn lane_totals(tab: BrowserTab) -> List<Text> { tab.texts(css(".lane-total")) }

pub fn verdict(tab: BrowserTab) -> Text { tab.texts(css(".verdict h2")).join("") }

pub fn reason_in(tab: BrowserTab) -> Text { tab.texts(css(".reason")).join("") }

pub fn set_limit(tab: BrowserTab, limit: Str) {
  tab.type("Most customers we'd strand", limit)
  tab.press("enter")
}

pub fn set_notice(tab: BrowserTab, months: Str) {
  tab.type("Months of notice", months)
  tab.press("enter")
}

// Unlike `click` and `tap`, this lets the button move or go before it's let go.
pub fn push(tab: BrowserTab, button: Str, by_finger: Bool) {
  if by_finger {
    tab.finger_down(button, 10.0, 10.0)
    tab.finger_up()
  } else {
    tab.point_at(button, 10.0, 10.0)
    tab.pointer_down()
    tab.pointer_up()
  }
}

pub fn pick_date(tab: BrowserTab, name: Str, month: Str) { tab.type("Date for {name}", month) }

pub fn schedule_cells(tab: BrowserTab) -> List<List<Text>> {
  tab.texts(css(".timetable td span")).chunks(4).map(cells => cells)
}

// Each shutdown's month, features and figure, as in "Sep 2027 | XML statements | 4,423".
pub fn timetable(tab: BrowserTab) -> List<Text> {
  schedule_cells(tab).filter(it => it[0] != "Total").map(it => "{it[0]} | {it[1]} | {it[3]}")
}

pub fn go_to(tab: BrowserTab, section: Str) { tab.click(role(:tab, section)) }

// The numbers who are affected, who can update, and who can't.
pub fn figures(tab: BrowserTab) -> List<Text> {
  go_to(tab, "Board")
  tab.texts(css(".figure"))
}

// Types over the cell of a grid that shows `old_text`.
pub fn type_over(tab: BrowserTab, old_text: Str, text: Str) {
  tab.double_click(css("td", text: old_text))
  tab.type(css("td input"), text)
  tab.press("enter")
}

pub fn choose_from_file_menu(tab: BrowserTab, item: Str) {
  tab.click("File")
  tab.click(role(:menuitem, item))
}

pub fn open_file(tab: BrowserTab, contents: [u8]) {
  choose_from_file_menu(tab, "Open a file…")
  tab.add_file("board.json", "application/json", contents)
  tab.drop_files(css(".drop-zone"), ["board.json"])
  wait(1s)
}
