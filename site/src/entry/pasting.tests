import test_tabs { BrowserTab, css, open_tab }
import ../helpers { cell, go_to, open_board, saved_board }
import ../rules/example
import ../rules/helpers as rule_helpers { march, month }
import ../rules/scenario { Scenario }
import ../rules/version { VersionNumber }

with test_tabs

// Every field for a number. One that has an `opener` is there once that has been double-clicked.
table Field | section: Str | opener: Str | target: Str {
  limit     | "Board"      | ""          | "#field-limit"
  notice    | "Board"      | ""          | "#field-notice"
  count     | "Customers"  | "1,150"     | "td input"
  version   | "Customers"  | "4.2"       | "dialog input[placeholder]"
  updates   | "Pace"       | "43,500"    | "td input"
  rate      | "Pace"       | ""          | "input[inputmode]"
}

// The field is emptied first, and a count that was left so would be saved as 0.
fn paste_into(tab: BrowserTab, field: Field, text: Str) {
  if not field.opener.is_empty() { tab.double_click(cell(field.opener)) }
  tab.type(css(field.target), "")
  tab.paste(css(field.target), text)
}

test "a field for a number takes one pasted cell, and refuses several with nothing saved" {
  set_time_limit(120s)
  field = each(Field.all)
  board = example.bank(march)
  tab = open_board(board)
  go_to(tab, field.section)
  for several in ["1\n200", "1\r\n200\r\n", "1\r200", "1\t200\n", "\n12", "12\t", "12\n\n"] {
    paste_into(tab, field, several)
    expect (several, tab.screen().contains("several cells")) == (several, true)
    expect tab.is_focused(css(field.target))
    tab.press("enter")
    expect (several, saved_board(tab) == board) == (several, true)
    tab.click(if field == :version { "Cancel" } else { "OK" })
  }

  for one in ["12", "12\n", "12\r\n"] {
    paste_into(tab, field, one)
    tab.press("enter")
    expect saved_board(tab) == with_twelve(board, field)
    tab.click("Undo")
  }
}

test "cells that arrive with no paste, as from a phone's keyboard, are refused too" {
  field = each(Field.limit, Field.count)
  tab = open_tab("/")
  go_to(tab, field.section)
  paste_into(tab, field, "")
  tab.type(css(field.target), "950\t")
  tab.press("enter")
  expect tab.has_text(css(".toast"), "several cells") and tab.is_disabled("Undo")
}

fn with_twelve(take board: Scenario, field: Field) -> Scenario {
  number = VersionNumber { major: 4, minor: 2 }
  match field {
    :limit => board.assumptions.limit = 12
    :notice => board.assumptions.notice = 12
    :count => board.plan.set_count(number, :older, 12)
    :version => board.plan.revise_version(number, VersionNumber { major: 12 }, none)
    :updates => board.assumptions.set_updates(month("2027-02"), none, 12)
    :rate => board.assumptions.replacement = 12
  }

  board
}
