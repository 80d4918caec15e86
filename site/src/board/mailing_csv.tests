import test_tabs { open_tab }
import ../helpers { open_board, pick_date }
import ../rules/helpers as rule_helpers { letter_board, small_board }

with test_tabs

test "the CSV has the affected groups and no others" {
  tab = open_tab("/")
  tab.click("Keep Payments API v1")
  tab.click("Keep XML statements")
  tab.click("Download CSV")
  expect tab.downloads()[0].text().lines()[1..] == [
    "v3.8,2–3 years,40,update to 7.0,TLS 1.1,Already off",
    "v3.8,4–5 years,160,update to 7.0,TLS 1.1,Already off",
    "v3.8,6–7 years,310,update to 6.3,TLS 1.1,Already off",
    "v3.8,8–9 years,420,update to 5.6,TLS 1.1,Already off",
    "v3.8,10+ years,380,update to 4.2,TLS 1.1,Already off",
  ]
}

test "the CSV ends each line with when its group is cut off" {
  tab = open_board(small_board())
  tab.click("Download CSV")
  expect tab.downloads()[0].body.starts_with("\u{feff}")
  expect tab.downloads()[0].text().lines() == [
    "Version,Phone age,Customers,Outcome,Retired features,Goes off",
    "v3.0,2–3 years,40,update to 4.0,Maps,Already off",
    "v2.0,2–3 years,6000,update to 4.0,Chat,2027-07",
    "v1.0,2–3 years,800,update to 4.0,Fax,2027-04",
    "v1.0,10+ years,200,can't update,Fax,2027-04",
  ]
}

test "a line names the update's feature if none of its own goes in its month" {
  tab = open_board(letter_board())
  tab.click("Download CSV")
  expect tab.downloads()[0].text().lines()[1..]
    == [`v1.0,2–3 years,6000,can't update,"Fax, Chat (in the update)",2027-05`]
  pick_date(tab, "Fax", "May 2027")
  tab.click("Download CSV")
  expect tab.downloads()[1].text().lines()[1..] == ["v1.0,2–3 years,6000,can't update,Fax,2027-05"]
}

test "the example's lines name just their own versions' features" {
  tab = open_tab("/")
  tab.click("Download CSV")
  expect tab.downloads()[0].text().lines()[1..] == [
    `v4.9,0–1 years,5200,update to 7.0,Payments API v1,2028-03`,
    `v4.9,2–3 years,9800,update to 7.0,Payments API v1,2028-03`,
    `v4.9,4–5 years,9400,update to 7.0,Payments API v1,2028-03`,
    `v4.9,6–7 years,6100,update to 6.3,Payments API v1,2028-03`,
    `v4.9,8–9 years,2900,update to 5.6,Payments API v1,2028-03`,
    `v4.2,0–1 years,600,update to 7.0,"Payments API v1, XML statements",2027-09`,
    `v4.2,2–3 years,1900,update to 7.0,"Payments API v1, XML statements",2027-09`,
    `v4.2,4–5 years,3100,update to 7.0,"Payments API v1, XML statements",2027-09`,
    `v4.2,6–7 years,2800,update to 6.3,"Payments API v1, XML statements",2027-09`,
    `v4.2,8–9 years,1700,update to 5.6,"Payments API v1, XML statements",2027-09`,
    `v4.2,10+ years,1150,can't update,"Payments API v1, XML statements",2027-09`,
    `v3.8,2–3 years,40,update to 7.0,"Payments API v1, XML statements, TLS 1.1",Already off`,
    `v3.8,4–5 years,160,update to 7.0,"Payments API v1, XML statements, TLS 1.1",Already off`,
    `v3.8,6–7 years,310,update to 6.3,"Payments API v1, XML statements, TLS 1.1",Already off`,
    `v3.8,8–9 years,420,update to 5.6,"Payments API v1, XML statements, TLS 1.1",Already off`,
    `v3.8,10+ years,380,can't update,"Payments API v1, XML statements, TLS 1.1",Already off`,
  ]
}
