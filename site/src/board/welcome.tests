import test_tabs { css, open_tab }
import ../helpers { cell_at, figures, go_to, open_saved, paste_at, set_limit, set_notice, verdict }

with test_tabs

test "a team gets from a blank board to a suggested month" {
  set_time_limit(120s)
  tab = open_tab("/")
  tab.click("start your own board")
  expect tab.count(css(".checklist .done")) == 0

  tab.click("List your server features")
  tab.type("New feature", "Old login")
  tab.press("enter")
  for number in ["1", "2"] {
    tab.click("Add version")
    tab.type("Version number", number)
    tab.click("Save")
  }

  tab.click("1.0 uses Old login")
  go_to(tab, "Board")
  expect tab.count(css(".checklist .done")) == 2

  tab.click("Count their customers")
  paste_at(tab, cell_at(2, 2), "800\t0\t0\t30")
  go_to(tab, "Board")
  tab.click("Announce Old login")
  set_limit(tab, "130")
  expect figures(tab) == ["830", "800", "30"]
  expect verdict(tab) == "No safe month"
  expect tab.has_text(css(".reason"), "the recent pace is zero")

  tab.click("Enter the recent pace")
  paste_at(tab, cell_at(3, 2), "100\t50")
  go_to(tab, "Board")
  expect verdict(tab) == "June 2027"
  expect not tab.is_visible(css(".checklist")) and not tab.is_visible(css(".welcome"))
}

test "the setup list leads to the limit and the notice" {
  tab = open_tab("/")
  tab.click("start your own board")
  tab.click("Set your limit on stranded customers")
  expect tab.is_focused("Most customers we'd strand")
  tab.click("Set your period of notice")
  expect tab.is_focused("Months of notice")
  set_notice(tab, "3")
  expect tab.count(css(".checklist .done")) == 1
  set_limit(tab, "10")
  expect tab.count(css(".checklist .done")) == 2
}

test "the note about the example can be hidden for good" {
  tab = open_tab("/")
  expect tab.is_visible(css(".welcome"))
  tab.click("Hide this note")
  tab.reload()
  expect not tab.is_visible(css(".welcome"))
}

test "a saved board that can't be read isn't quietly replaced by the example" {
  tab = open_saved("nonsense")
  expect tab.has_text(css(".alert.warning"), "couldn't be read")
}

test "a saved board whose version has lost its ticks isn't shown with the wrong figures" {
  tab = open_tab("/")
  set_limit(tab, "6000")
  saved = tab.stored(:local, "retirement-board") else panic("nothing was saved")
  tab.store(:local, "retirement-board", saved.replace(`"uses":[4,3,2,1,5,6,7],`, ""))
  tab.reload()
  expect tab.has_text(css(".alert.warning"), "couldn't be read")
  expect figures(tab)[0] == "45,960"
}

test "a saved board that can't be read can be downloaded before a change replaces it" {
  tab = open_saved("nonsense")
  expect tab.has_text(css(".alert.warning"), "Your next change will replace it.")
  tab.click("Download what was saved")
  expect tab.downloads()[0].text() == "nonsense"
}
