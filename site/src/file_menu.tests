import test_tabs { css, open_tab }
import ./helpers { choose_from_file_menu, figures, open_board, open_file, saved_board }
import ./rules/helpers as rule_helpers { chat_board }

with test_tabs

test "a board that's saved to a file opens in another browser" {
  tab = open_tab("/")
  tab.click("Announce SMS login codes")
  choose_from_file_menu(tab, "Save to a file")

  other = open_tab("/", browser: "colleague")
  open_file(other, tab.downloads()[0].body)
  expect figures(other) == ["141,560", "123,310", "18,250"]
}

test "a file that's damaged or breaks a rule changes nothing" {
  tab = open_tab("/")
  choose_from_file_menu(tab, "Save to a file")
  saved = tab.downloads()[0].text()
  for damaged in [
    "\{}",
    saved.first_bytes(200),
    saved.replace("1150", "-1150"),
    saved.replace("43500", "943500"),
    saved.replace(`"uses":[4,3,2,1,5,6,7],`, ""),
  ] {
    open_file(tab, damaged)
    expect tab.has_text(css("dialog"), "board.json isn't a board that was saved from this page.")
    tab.click("Cancel")
  }

  expect tab.is_disabled("Undo")
}

test "starting over can be undone" {
  tab = open_tab("/")
  tab.click("Announce SMS login codes")
  choose_from_file_menu(tab, "Start a blank board")
  expect figures(tab) == ["0", "0", "0"]
  choose_from_file_menu(tab, "Load the example")
  expect figures(tab)[0] == "45,960"
  tab.click("Undo")
  tab.click("Undo")
  expect figures(tab)[0] == "141,560"
}

test "one click on the example doesn't lose a team's board" {
  tab = open_board(chat_board())
  choose_from_file_menu(tab, "Load the example")
  expect tab.is_visible("Replace this board?")
  tab.click("Cancel")
  tab.reload()
  expect saved_board(tab) == chat_board() and figures(tab)[0] == "150,160"
}
