import test_tabs { css, open_tab }
import ../helpers { verdict }

with test_tabs

test "each way out says what it would give, and gives it" {
  tab = open_tab("/")
  expect not tab.is_visible("Ways out")
  tab.click("Announce SMS login codes")
  expect tab.is_visible("Ways out")

  // 123,310 who can update fall to 8,476 in a year, and 18,250 can't.
  expect tab.texts(css(".ways-out p")) == [
    "Keep SMS login codes, and switch off the rest in March 2028.",
    "Release a version for phones up to 9 years old that avoids the retired features. 16,720 more could then update.",
    "Accept 26,726 stranded, and switch off in March 2028.",
  ]

  tab.click("Keep it: SMS login codes")
  expect verdict(tab) == "March 2028"
  tab.click("Announce SMS login codes")
  tab.click("Raise limit")
  expect verdict(tab) == "March 2028"
  expect tab.value("Most customers we'd strand") == "26726"
}
