import test_tabs { BrowserTab, css, open_tab }
import ./helpers { choose_from_file_menu, figures, open_board, open_file, open_saved, saved_board }
import ./rules/helpers as rule_helpers { chat_board, cheque_scanning, march, month, release }
import ./rules/plan { unrecorded }

with test_tabs

test "a board that's saved to a file opens in another browser" {
  tab = open_tab("/")
  tab.click("Announce SMS login codes")
  choose_from_file_menu(tab, "Save to a file")

  other = open_tab("/", browser: "colleague")
  open_file(other, tab.downloads()[0].body)
  expect figures(other) == ["141,560", "123,310", "18,250"]
}

test "a file that's damaged or breaks a rule changes nothing" {
  tab = open_tab("/")
  choose_from_file_menu(tab, "Save to a file")
  saved = tab.downloads()[0].text()
  for damaged in [
    "\{}",
    saved.first_bytes(200),
    saved.replace("1150", "-1150"),
    saved.replace("43500", "943500"),
    saved.replace(`"uses":[4,3,2,1,5,6,7],`, ""),
  ] {
    open_file(tab, damaged)
    expect tab.has_text(css("dialog"), "board.json isn't a board that was saved from this page.")
    tab.click("Cancel")
  }

  expect tab.is_disabled("Undo")
}

test "starting over can be undone" {
  tab = open_tab("/")
  tab.click("Announce SMS login codes")
  choose_from_file_menu(tab, "Start a blank board")
  tab.click("Replace")
  expect figures(tab) == ["0", "0", "0"]
  choose_from_file_menu(tab, "Load the example")
  expect figures(tab)[0] == "45,960"
  tab.click("Undo")
  tab.click("Undo")
  expect figures(tab)[0] == "141,560"
}

test "one click on the example doesn't lose a team's board" {
  tab = open_board(chat_board())
  choose_from_file_menu(tab, "Load the example")
  expect tab.is_visible("Replace this board?")
  tab.click("Cancel")
  tab.reload()
  expect saved_board(tab) == chat_board() and figures(tab)[0] == "150,160"
}

// Every control that replaces the board.
type Control = blank | own_board | example | file

// Returns the board that the control would bring.
fn begin_replacing(tab: BrowserTab, control: Control) -> Scenario {
  (blank, bank) = (Scenario.blank(march), example.bank(march))
  match control {
    :blank => choose_from_file_menu(tab, "Start a blank board")
    :own_board => tab.click("start your own board")
    :example => choose_from_file_menu(tab, "Load the example")
    :file => open_file(tab, json.encode(bank))
  }

  if control is :blank | :own_board { blank } else { bank }
}

test "no control replaces a team's board until they've agreed, and could save it" {
  set_time_limit(120s)
  control = each(Control.all)
  tab = open_board(chat_board())
  _ = begin_replacing(tab, control)
  tab.press("escape")
  expect saved_board(tab) == chat_board()
    and tab.count(css("dialog")) == 0
    and tab.is_disabled("Undo")

  wanted = begin_replacing(tab, control)
  tab.click("Save to a file first")
  expect reading.read_board(tab.downloads()[0].text()) == chat_board()
  expect saved_board(tab) == chat_board()

  tab.click("Replace")
  expect saved_board(tab) == wanted and tab.count(css("dialog")) == 0
  tab.click("Undo")
  expect saved_board(tab) == chat_board()
}

type Contents =
  | empty
  | bank
  | older_bank
  | bank_without_note
  | feature
  | version
  | limit
  | moved_card

test "it asks just when there's work to lose, even work that another tab has only just saved" {
  set_time_limit(120s)
  contents = each(Contents.all)
  today = march
  var board = if contents is :empty | :feature | :version {
    Scenario.blank(today)
  } else {
    example.bank(today)
  }

  match contents {
    :bank => {}
    :older_bank => board = example.bank(month("2026-03"))
    :bank_without_note => board.is_example = false
    :feature => _ = board.plan.add_feature("Login")
    :version => board.plan.add_version(release(1, :older, [], [0; 6]))
    :empty | :limit => board.assumptions.limit = 7
    :moved_card => board.plan.move_feature(cheque_scanning, :announced, unrecorded)
  }

  tab = open_tab("/")
  tab.store(:local, "retirement-board", json.encode(board), is_heard: false)
  blank = begin_replacing(tab, :own_board)
  has_work = contents is :feature | :version | :limit | :moved_card
  expect tab.is_visible("Replace this board?") == has_work
  expect saved_board(tab) == if has_work { board } else { blank }
}

test "a refused file brings no question" {
  tab = open_board(chat_board())
  open_file(tab, "nonsense")
  expect tab.texts(css("dialog h2")) == ["Open a file"] and saved_board(tab) == chat_board()
}

test "a saved board that can't be read isn't taken for the example that shows in its place" {
  tab = open_saved("nonsense")
  tab.click("start your own board")
  expect tab.stored(:local, "retirement-board") == "nonsense"
  tab.click("Save to a file first")
  expect tab.downloads().map(it => it.text()) == ["nonsense"]
}
