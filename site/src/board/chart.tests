import test_tabs { BrowserTab, css, open_tab }
import ../helpers { open_board, timetable }
import ../rules/helpers as rule_helpers { chat_board }

fn caption(tab: BrowserTab) -> List<Text> { tab.texts(css(".chart figcaption > *")) }

// Turns a length in the drawing back into customers, for a scale that ends at 50,000.
fn customers_in(length: F64) -> Int {
  (length / 174.0 * 50_000.0).round().to_int_clamped(0, 99_999)
}

fn measure(tab: BrowserTab, selector: Str, attribute: Str) -> F64 {
  tab.attribute(css(selector), attribute)?.to_float() else panic("{selector} has no {attribute}")
}

test "the bars, the limit and the flag are drawn to scale" with test_tabs {
  tab = open_tab("/")
  expect tab.texts(css(".chart .count")) == ["0", "25K", "50K"]
  expect tab.texts(css(".chart .year")) == ["2028", "2029", "2030"]
  expect tab.count(css(".chart .bar")) == 37

  second = ".bar:nth-of-type(2)"
  expect customers_in(measure(tab, "{second} .waiting-part", "height")) == 35_544
  expect customers_in(measure(tab, "{second} .stuck-part", "height")) == 1530
  expect customers_in(bottom - measure(tab, "{second} .waiting-part", "y")) == 37_074
  expect customers_in(bottom - measure(tab, ".limit-line", "y1")) == 5000
  expect measure(tab, ".flag", "x1") == measure(tab, ".bar:nth-of-type(13) .stuck-part", "x") + 3.5
  expect tab.texts(css(".flag-label")) == ["Mar 2028"]
}

test "the pointer and the arrow keys read out a month" with test_tabs {
  tab = open_tab("/")
  expect caption(tab) == ["Mar 2028: 4,585 stranded", "3,055 yet to update", "1,530 can't", "Limit"]
  tab.press_in(css(".chart svg"), "left")
  expect caption(tab)[0] == "Feb 2028: 5,348 stranded"
  tab.point_at(css(".chart svg"), 2.0, 50.0)
  expect caption(tab)[0] == "Mar 2027: 45,960 stranded"
  tab.press("left")
  expect caption(tab)[0] == "Mar 2027: 45,960 stranded"
}

test "the label says why a bar is higher than the schedule's figure" with test_tabs {
  tab = open_tab("/")
  for _ in 0..6 { tab.press_in(css(".chart svg"), "left") }
  expect caption(tab)[0] == "Sep 2027: 13,178 stranded"
  expect timetable(tab)[0] == "Sep 2027 | XML statements | 4,423"
  expect tab.is_visible("Stranded each month with everything that's announced switched off")
}

test "the first bar fits when it has more than the affected" with test_tabs {
  // 150,160 are affected, and 15,900 would update into a retired feature.
  tab = open_board(chat_board())
  expect caption(tab)[..3]
    == ["Mar 2027: 166,060 stranded", "113,120 yet to update", "52,940 can't"]
  expect tab.texts(css(".chart .count")) == ["0", "100K", "200K"]
}

test "the scale holds the tallest bar, with little to spare" (highest: u32) {
  expect Int(highest) <= round_ceiling(highest) <= max(10, Int(highest) * 4 / 3)
}
