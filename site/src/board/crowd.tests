import test_tabs { css, open_tab }
import ../helpers { open_board }
import ../rules/helpers as rule_helpers { march, release }
import ../rules/plan { unrecorded }
import ../rules/scenario { Scenario }

test "the figures and the crowd follow the board" with test_tabs {
  tab = open_tab("/")
  expect tab.texts(css(".figure")) == ["45,960", "44,430", "1,530"]
  expect tab.is_visible("of 480,000, each counted once")
  expect tab.is_visible("Each phone is about 2,000 customers.")
  expect tab.count(css(".crowd rect")) == 240
  expect (tab.count(css(".phone-can-update")), tab.count(css(".phone-stuck"))) == (23, 1)

  tab.click("Announce SMS login codes")
  expect tab.texts(css(".figure")) == ["141,560", "123,310", "18,250"]
  expect (tab.count(css(".phone-can-update")), tab.count(css(".phone-stuck"))) == (62, 10)
}

test "a small crowd has a phone for each customer" with test_tabs {
  var board = Scenario.blank(march)
  fax = board.plan.add_feature("Fax")
  board.plan.move_feature(fax, :announced, unrecorded)
  board.plan.add_version(release(1, :older, [fax], [5, 0, 0, 0, 0, 2]))
  board.plan.add_version(release(2, :under_6, [], [3, 0, 0, 0, 0, 0]))
  tab = open_board(board)
  expect tab.count(css(".crowd rect")) == 10
  expect (tab.count(css(".phone-can-update")), tab.count(css(".phone-stuck"))) == (5, 2)
  expect tab.is_visible("Each phone is one customer.")
}

test "the stuck are drawn just when there are any" (unaffected: u32, can_update: u32, stuck: u32) {
  customers = Split { unaffected, can_update, stuck }
  phones = in_phones(customers)
  expect phones.total() == min(customers.total(), crowd_size)
  expect phones.unaffected >= 0 and phones.can_update >= 0
  expect (phones.stuck > 0) == (stuck > 0)
}
