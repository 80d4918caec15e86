import test_tabs { css, open_tab }
import ../helpers { figures, go_to, open_board }
import ../rules/helpers as rule_helpers { chat_board }

with test_tabs

test "each group is shown the update that it's offered, if that would save it" {
  tab = open_tab("/")
  expect tab.texts(css(".cohorts tbody strong"))
    == ["7.0", "6.3", "5.6", "5.1", "4.9", "4.2", "3.8"]
  expect tab.texts(css(".retired"))[3..6]
    == ["None", "Payments API v1", "Payments API v1, XML statements"]
  expect tab.texts(css(".cohort"))[30..36] == [
    "600 update to 7.0",
    "1,900 update to 7.0",
    "3,100 update to 7.0",
    "2,800 update to 6.3",
    "1,700 update to 5.6",
    "1,150 can't update",
  ]

  tab.click("Announce SMS login codes")
  expect tab.texts(css(".cohort.stuck b"))
    == ["7,900", "3,800", "2,900", "1,700", "1,150", "420", "380"]
}

test "nobody is sent to a safe version that their app store doesn't offer" {
  tab = open_board(chat_board())
  expect tab.texts(css(".cohort"))[27] == "6,100 can't update"
  expect figures(tab) == ["150,160", "113,120", "37,040"]
}

test "the forecast, which follows the scrolling, stops short of the table" {
  tab = open_tab("/")
  tab.click("Keep Payments API v1")
  tab.click("Download CSV")
  expect not tab.bounding_box(css(".outlook")).overlaps(tab.bounding_box(css(".cohorts")))
}

test "a group that would update into a retired feature stands out, and is in the CSV" {
  tab = open_board(chat_board())
  expect tab.texts(css(".cohort.exposed"))
    == ["8,600 would update to 6.3", "7,300 would update to 6.3"]
  tab.click("Download CSV")
  expect tab.downloads()[0].text().lines()[4..8] == [
    "v6.3,6–7 years,26300,can't update,Chat v1,No month",
    "v5.6,6–7 years,8600,would update to 6.3,Chat v1,No month",
    "v5.1,6–7 years,7300,would update to 6.3,Chat v1,No month",
    "v4.9,0–1 years,5200,update to 7.0,Payments API v1,2027-04",
  ]
}

test "a long name is wrapped in the table, and not cut off" {
  set_time_limit(120s)
  tab = open_tab("/")
  go_to(tab, "Features")
  tab.type("Name of TLS 1.1", "com.examplebank.mobile.gateway.auth.LegacyCookieSessionService")
  go_to(tab, "Board")
  expect not tab.overflows_horizontally(css(".retired", showing: "Legacy"))
}
