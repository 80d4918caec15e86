import test_tabs { BrowserTab, css, open_tab, wait }
import ../helpers { choose_from_file_menu, figures, go_to }

with test_tabs

fn open_form(button: Str) -> BrowserTab {
  tab = open_tab("/")
  go_to(tab, "Customers")
  tab.click(button)
  tab
}

fn add_feature(tab: BrowserTab, name: Str) {
  tab.type("New feature", name)
  tab.press("enter")
}

test "a new version for the oldest phones frees the stuck" {
  tab = open_form("Add version")
  tab.type("Version number", "7.1")
  tab.type(css("dialog select"), "of any age")
  tab.click("Save")
  expect figures(tab) == ["45,960", "45,960", "0"]
}

test "a new version starts with the newest one's features" {
  tab = open_form("Edit version 7.0")
  tab.click("XML statements")
  tab.click("Save")
  tab.click("Add version")
  expect tab.is_checked("XML statements") and not tab.is_checked("TLS 1.1")
  expect tab.value("Version number") == ""
}

test "a version needs a number of its own" {
  tab = open_form("Edit version 4.2")
  tab.type("Version number", "4.x")
  tab.click("Save")
  expect tab.is_visible("Give the version a number, such as 5.2 or 5.2.1.")
  tab.type("Version number", "4.9.0")
  tab.click("Save")
  expect tab.is_visible("That version is listed already.")
  tab.type("Version number", "4.10")
  tab.click("Save")
  expect tab.texts(css(".total"))[4..6] == ["11,250", "33,400"]
}

test "a version that's renumbered takes its new place in the table, on the cards and in the CSV" {
  tab = open_form("Edit version 4.2")
  tab.type("Version number", "4.10")
  tab.click("Save")
  go_to(tab, "Board")
  expect tab.texts(css(".cohorts tbody strong"))[3..6] == ["5.1", "4.10", "4.9"]
  expect tab.texts(css(".lane-announced .users"))[1] == "In 3.8, 4.10 · 12,560 customers"
  tab.click("Download CSV")
  expect tab.downloads()[0].text().lines()[1]
    == `v4.10,0–1 years,600,update to 7.0,"Payments API v1, XML statements",2027-09`
}

test "a form that's canceled leaves nothing behind" {
  tab = open_form("Edit version 5.6")
  tab.click("TLS 1.1")
  tab.press("escape")
  expect tab.is_disabled("Undo")
  tab.click("Edit version 5.6")
  expect not tab.is_checked("TLS 1.1")
}

test "a version is removed with its customers, and Undo brings them back" {
  tab = open_form("Edit version 4.2")
  tab.click("Remove version")
  expect figures(tab) == ["34,710", "34,330", "380"]
  tab.click("Undo")
  expect figures(tab) == ["45,960", "44,430", "1,530"]
}

test "saving a version that another tab has removed says so" {
  set_time_limit(120s)
  tab = open_form("Edit version 4.2")
  open_form("Edit version 4.2").click("Remove version")
  wait(1s)
  tab.click("Save")
  expect tab.is_visible("That has been removed, perhaps in another tab.")
}

test "saving a version keeps what another tab has changed meanwhile" {
  set_time_limit(120s)
  tab = open_form("Edit version 5.6")
  tab.click("Cheque scanning v1")
  other = open_form("Edit version 5.6")
  other.click("XML statements")
  other.type(css("dialog select"), "up to 7 years old")
  other.click("Save")
  wait(1s)
  tab.click("Save")

  expect tab.count(css("td"), showing: "up to 7 years old") == 2
  go_to(tab, "Features")
  expect tab.is_checked("5.6 uses XML statements") and tab.is_checked("5.6 uses Cheque scanning v1")
}

test "a tick for a feature that another tab takes back isn't left for the next feature" {
  set_time_limit(120s)
  other = open_tab("/")
  go_to(other, "Features")
  add_feature(other, "Fax gateway")
  tab = open_form("Edit version 7.0")
  tab.click("Fax gateway")
  other.click("Undo")
  wait(1s)
  tab.click("Save")
  expect not tab.is_visible(css("dialog"))

  go_to(tab, "Features")
  add_feature(tab, "Telex gateway")
  expect not tab.is_checked("7.0 uses Telex gateway")
}

test "an unsaved tick doesn't pass to the feature that takes the place of its own" {
  set_time_limit(120s)
  other = open_tab("/")
  go_to(other, "Features")
  add_feature(other, "Fax gateway")
  tab = open_form("Edit version 7.0")
  tab.click("Fax gateway")
  other.click("Undo")
  add_feature(other, "Telex gateway")
  wait(1s)
  expect not tab.is_checked("Telex gateway")
  tab.click("Save")
  wait(1s)
  expect not other.is_checked("7.0 uses Telex gateway")
}

test "a form's ticks last just as long as their features, however those go" {
  set_time_limit(120s)
  other = open_tab("/")
  choose_from_file_menu(other, "Start a blank board")
  go_to(other, "Features")
  for name in ["Fax", "Telex"] { add_feature(other, name) }
  tab = open_form("Add version")
  for name in ["Fax", "Telex"] { tab.click(name) }

  way = each("undo", "remove", "start over")
  match way {
    "undo" => other.click("Undo")
    "remove" => other.click("Remove Telex")
    else => {
      choose_from_file_menu(other, "Start a blank board")
      other.click("Replace")
    }
  }

  go_to(other, "Features")
  for name in ["Pager", "Modem"] { add_feature(other, name) }
  wait(1s)
  expect not tab.is_checked("Pager") and not tab.is_checked("Modem")
  expect way == "start over" or tab.is_checked("Fax")
}
