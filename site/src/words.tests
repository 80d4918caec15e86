import ./rules/helpers { login, payments, plan_of, release, statements }

test "a range of versions never spans one that doesn't use the feature" {
  plan = plan_of([u32(6), 1, 2, 3, 4, 5].map(major => {
    release(major, :older, if major == 4 { [payments] } else { [login] }, [0; 6])
  }))

  expect versions_using(plan, login) == "In 1.0–3.0, 5.0, 6.0"
  expect versions_using(plan, payments) == "In 4.0"
  expect versions_using(plan, statements) == "No version uses it"
}
