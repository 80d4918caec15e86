import ./helpers { month }
import ./impact { Split }

test "the example opens on a plan that works" {
  today = month("2027-01")
  expect bank(today).forecast(today).split
    == Split { unaffected: 434_040, can_update: 44_430, stuck: 1530 }

  // At 20% a month, 44,430 falls to about 3,817 after 11 months and 3,053 after 12.
  expect bank(today).schedule(today).headline == :month(month("2028-01"))
}
