import test_tabs { BrowserTab, open_tab }
import ../helpers { cards_in, figures, go_to }

with test_tabs

fn open_features() -> BrowserTab {
  tab = open_tab("/")
  go_to(tab, "Features")
  tab
}

test "ticking a retired feature closes a version as a way out" {
  tab = open_features()
  expect tab.is_checked("5.6 uses SMS login codes")
    and not tab.is_checked("6.3 uses SMS login codes")
  tab.click("5.1 uses XML statements")
  tab.click("5.6 uses XML statements")
  expect figures(tab) == ["141,560", "123,310", "18,250"]

  go_to(tab, "Features")
  tab.click("5.6 uses XML statements")
  expect figures(tab) == ["88,960", "87,430", "1,530"]
}

test "a new feature needs a name of its own, and starts as supported" {
  tab = open_features()
  tab.click("Add feature")
  expect tab.is_visible("Give the feature a name.")
  tab.type("New feature", "tls 1.1")
  tab.click("Add feature")
  expect tab.is_visible("Another feature has that name.")
  tab.type("New feature", " Fax gateway ")
  tab.press("enter")
  expect tab.value("New feature") == ""
  go_to(tab, "Board")
  expect cards_in(tab, "supported").last() == "Fax gateway"
}

test "a name that's turned down goes back to what it was" {
  tab = open_features()
  tab.type("Name of TLS 1.1", "XML statements")
  tab.press("enter")
  expect tab.is_visible("Another feature has that name.")
  expect tab.value("Name of TLS 1.1") == "TLS 1.1"

  tab.type("Name of TLS 1.1", "Old ciphers")
  go_to(tab, "Board")
  expect cards_in(tab, "off") == ["Old ciphers"]
}

test "a feature that's removed affects nobody" {
  tab = open_features()
  tab.click("Remove Payments API v1")
  expect figures(tab) == ["12,560", "11,030", "1,530"]
}
