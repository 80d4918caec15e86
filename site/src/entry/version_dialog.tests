import test_tabs { BrowserTab, css, open_tab, role, wait }
import ../helpers { figures, go_to }

with test_tabs

fn open_form(button: Str) -> BrowserTab {
  tab = open_tab("/")
  go_to(tab, "Customers")
  tab.click(button)
  tab
}

test "a new version for the oldest phones frees the stuck" {
  tab = open_form("Add version")
  tab.type("Version number", "7.1")
  tab.type(css("dialog select"), "of any age")
  tab.click("Save")
  expect figures(tab) == ["45,960", "45,960", "0"]
}

test "a new version starts with the newest one's features" {
  tab = open_form("Edit version 7.0")
  tab.click("XML statements")
  tab.click("Save")
  tab.click("Add version")
  expect tab.is_checked("XML statements") and not tab.is_checked("TLS 1.1")
  expect tab.value("Version number") == ""
}

test "a version needs a number of its own" {
  tab = open_form("Edit version 4.2")
  tab.type("Version number", "4.x")
  tab.click("Save")
  expect tab.is_visible("Give the version a number, such as 5.2 or 5.2.1.")
  tab.type("Version number", "4.9.0")
  tab.click("Save")
  expect tab.is_visible("That version is listed already.")
  tab.type("Version number", "4.10")
  tab.click("Save")
  expect tab.texts(css(".total"))[4..6] == ["11,250", "33,400"]
}

test "a form that's canceled leaves nothing behind" {
  tab = open_form("Edit version 5.6")
  tab.click("TLS 1.1")
  tab.press("escape")
  expect tab.is_disabled("Undo")
  tab.click("Edit version 5.6")
  expect not tab.is_checked("TLS 1.1")
}

test "a version is removed with its customers, and Undo brings them back" {
  tab = open_form("Edit version 4.2")
  tab.click("Remove version")
  expect figures(tab) == ["34,710", "34,330", "380"]
  tab.click("Undo")
  expect figures(tab) == ["45,960", "44,430", "1,530"]
}

test "saving a version that another tab has removed says so" {
  tab = open_form("Edit version 4.2")
  open_form("Edit version 4.2").click("Remove version")
  wait(1s)
  tab.click("Save")
  expect tab.is_visible("That has been removed, perhaps in another tab.")
}
