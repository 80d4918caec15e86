import ./helpers { month }

test "the pace pools the three months before the count, and no others" {
  var assumptions = Assumptions { counted_in: month("2027-01") }
  assumptions.history[month("2026-09")] = Updates { behind: 5000, updated: 5000 }
  assumptions.history[month("2026-10")] = Updates { behind: 800, updated: 80 }
  assumptions.history[month("2026-12")] = Updates { behind: 200, updated: 100 }
  assumptions.history[month("2027-01")] = Updates { behind: 5000, updated: 5000 }
  expect assumptions.recent_months() == ["2026-10", "2026-11", "2026-12"].map(month)
  expect assumptions.pace() == 18
}

test "with no recent months, nobody is expected to update" {
  expect Assumptions { counted_in: month("2027-01") }.pace() == 0
}

expect share(2, 3) == 66.6
expect share(7, 7) == 100
