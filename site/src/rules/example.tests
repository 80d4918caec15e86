import ./helpers { month }
import ./impact { Split }

test "the example opens on a plan that works" {
  forecast = bank(month("2027-01")).forecast(month("2027-01"))
  expect forecast.split == Split { unaffected: 434_040, can_update: 44_430, stuck: 1530 }

  // At 20% a month, 44,430 falls to about 3,817 after 11 months and 3,053 after 12.
  expect forecast.suggestion == :month(month("2028-01"))
}
