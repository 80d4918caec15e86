// A page test's clock starts on 1 March 2027, and its page opens on the example bank.
import json
import test_tabs { BrowserTab, css, open_tab, role, wait }
import ./rules/scenario { Scenario }

// Opens the page with this text where its board is saved, whether or not it can be read.
pub fn open_saved(text: Str) -> BrowserTab {
  tab = open_tab("/")
  tab.store(:local, "retirement-board", text)
  tab.reload()
  tab
}

pub fn open_board(board: Scenario) -> BrowserTab { open_saved(json.encode(board)) }

pub fn saved_board(tab: BrowserTab) -> Scenario {
  json.decode<Scenario>(tab.stored(:local, "retirement-board") else panic("nothing was saved"))
}

fn card(name: Str) -> Text { css(".feature h3", text: name) }

pub fn cards_in(tab: BrowserTab, stage: Str) -> List<Text> { tab.texts(css(".lane-{stage} h3")) }

// The month on each announced card, from the top of the column down.
pub fn card_months(tab: BrowserTab) -> List<Text> { tab.texts(css(".timing strong")) }

// Whether each date holds, and whether it's overdue.
pub fn statuses(tab: BrowserTab) -> List<Text> { tab.texts(css(".timing .status")) }

// The badge on each supported card, whatever it says.
pub fn badges(tab: BrowserTab) -> List<Text> { tab.texts(css(".feature .badge")) }

pub fn lane_totals(tab: BrowserTab) -> List<Text> { tab.texts(css(".lane-total")) }

pub fn verdict(tab: BrowserTab) -> Text { tab.texts(css(".verdict h2")).join("") }

pub fn reason_in(tab: BrowserTab) -> Text { tab.texts(css(".reason")).join("") }

pub fn enter(tab: BrowserTab, field: Str, text: Str) {
  tab.type(field, text)
  tab.press("enter")
}

pub fn set_limit(tab: BrowserTab, limit: Str) { enter(tab, "Most customers we'd strand", limit) }

pub fn set_notice(tab: BrowserTab, months: Str) { enter(tab, "Months of notice", months) }

// Picks a card up with the mouse, and holds it over a column, this far down its cards.
pub fn hold_over(tab: BrowserTab, name: Str, stage: Str, down: F64 = 20.0) {
  tab.point_at(card(name), 20.0, 8.0)
  tab.pointer_down()
  tab.point_at(card(name), 40.0, 12.0)
  carry_to(tab, stage, down: down)
}

// Takes the card that the mouse is holding to a column.
pub fn carry_to(tab: BrowserTab, stage: Str, down: F64 = 20.0) {
  tab.point_at(css(".lane-{stage} .cards"), 60.0, down)
  wait(300ms)
}

// Unlike `click` and `tap`, this lets the button move or go before it's let go.
pub fn push(tab: BrowserTab, button: Str, by_finger: Bool) {
  if by_finger {
    tab.finger_down(button, 10.0, 10.0)
    tab.finger_up()
  } else {
    tab.point_at(button, 10.0, 10.0)
    tab.pointer_down()
    tab.pointer_up()
  }
}

pub fn pick_date(tab: BrowserTab, name: Str, month: Str) { tab.type("Date for {name}", month) }

pub fn schedule_cells(tab: BrowserTab) -> List<List<Text>> {
  tab.texts(css(".timetable td span")).chunks(4).map(cells => cells)
}

// Each shutdown's month, features and figure, as in "Sep 2027 | XML statements | 4,423".
pub fn timetable(tab: BrowserTab) -> List<Text> {
  schedule_cells(tab).filter(it => it[0] != "Total").map(it => "{it[0]} | {it[1]} | {it[3]}")
}

pub fn go_to(tab: BrowserTab, section: Str) { tab.click(role(:tab, section)) }

// The numbers who are affected, who can update, and who can't.
pub fn figures(tab: BrowserTab) -> List<Text> {
  go_to(tab, "Board")
  tab.texts(css(".figure"))
}

pub fn cell(text: Str) -> Text { css("td", text: text) }

// A grid's rows and columns are counted from 1.
pub fn cell_at(row: Int, column: Int) -> Text {
  css("tbody tr:nth-child({row} of :has(td + td)) td:nth-child({column})")
}

// Picks a grid's cell, as `cell` or `cell_at` finds it, and pastes there.
pub fn paste_at(tab: BrowserTab, target: Str, text: Str) {
  tab.click(target)
  tab.paste(css("[role=grid]"), text)
}

// Types over the cell of a grid that shows `old_text`.
pub fn type_over(tab: BrowserTab, old_text: Str, text: Str) {
  tab.double_click(css("td", text: old_text))
  tab.type(css("td input"), text)
  tab.press("enter")
}

pub fn choose_from_file_menu(tab: BrowserTab, item: Str) {
  tab.click("File")
  tab.click(role(:menuitem, item))
}

pub fn open_file(tab: BrowserTab, contents: [u8]) {
  choose_from_file_menu(tab, "Open a file…")
  tab.add_file("board.json", "application/json", contents)
  tab.drop_files(css(".drop-zone"), ["board.json"])
  wait(1s)
}
