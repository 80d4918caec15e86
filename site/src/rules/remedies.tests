import ./example
import ./helpers { login, month, payments, plan_of, release, xml_statements }
import ./plan { unrecorded }

const today = month("2027-01")

fn example_with_announced(name: Str) -> Scenario {
  bank = example.bank(today)
  feature = bank.plan.features.first_where(it => it.name == name) else panic("no such feature")
  bank.with_move(feature.id, :announced, today)
}

test "a plan that works needs no remedy" { expect find(example.bank(today), today).is_empty() }

test "only a feature whose keeping would be enough is offered" {
  found = find(example_with_announced("SMS login codes"), today)
  expect found.size == 3
  expect found[0] is :keep(feature, when)
    and feature.name == "SMS login codes"
    and when == month("2028-01")
}

fn release_for(scenario: Scenario, limit: Count) -> Remedy? {
  var limited = copy scenario
  limited.assumptions.limit = limit
  find(limited, today).first_where(it => it is :release(_, _, _))
}

test "a release reaches back as far as it has to for a month, and no further" {
  // 18,250 are stuck, of whom 1,530 have the very oldest phones. After 36 months, 47 of the other
  // 140,030 have yet to update.
  scenario = example_with_announced("SMS login codes")
  expect release_for(scenario, 1577) == Remedy.release(:under_10, 16_720, month("2030-01"))
  expect release_for(scenario, 1576) == Remedy.release(:older, 18_250, month("2028-10"))
  expect release_for(scenario, 1530) == Remedy.release(:older, 18_250, month("2028-10"))
}

test "a release is offered when the stuck are within the limit, but leave no room for the rest" {
  expect release_for(example.bank(today), 1530) == Remedy.release(:older, 1530, month("2028-05"))
}

test "no release is offered if it would give no month" {
  var scenario = example_with_announced("SMS login codes")
  expect release_for(scenario, 0) is none
  scenario.assumptions.history.clear()
  expect release_for(scenario, 5000) is none
}

test "the raised limit is the lowest that allows a month within a year, or by the forecast's end" {
  scenario = example_with_announced("SMS login codes")

  // 18,250 can't update. The other 123,310 fall to 8,476 in 12 months, 4,340 in 15, and 42 in 36.
  expect find(scenario, today).last() == Remedy.raise_limit(26_726, month("2028-01"))
  expect find(scenario, month("2027-04")).last() == Remedy.raise_limit(22_590, month("2028-04"))
  expect find(scenario, month("2029-12")).last() == Remedy.raise_limit(18_292, month("2030-01"))
  expect find(scenario, month("2030-02")).is_empty()
}

test "when one feature's notice outlasts the forecast, only keeping that one helps" {
  var scenario = example.bank(today)
  scenario.assumptions.notice = 24
  later = month("2028-02")
  scenario.plan.set_announced_in(xml_statements, today, later)
  expect find(scenario, later) is [:keep(feature, when)]
    and feature.name == "Payments API v1"
    and when == month("2029-01")
}

test "a change that would put a date at risk is no way out" {
  // Nobody updates, and new phones take half of the stuck each month. Keeping Payments would give
  // version 1's customers an update, so they'd no longer be among the stuck.
  var scenario = Scenario.blank(today)
  scenario.assumptions = Assumptions { counted_in: today, replacement: 50, limit: 10 }
  scenario.plan = plan_of([
    release(1, :older, [login], [0, 0, 0, 0, 0, 100]),
    release(2, :older, [payments], [100, 0, 0, 0, 0, 0]),
    release(3, :under_2, [], [1, 0, 0, 0, 0, 0]),
  ])
  for id in [login, payments] { scenario.plan.move_feature(id, :announced, unrecorded) }
  scenario.set_date(login, month("2027-09"), today)

  expect scenario.schedule(today).headline == :no_safe_month
  expect scenario.with_move(payments, :supported, today).schedule(today).headline == :at_risk
  expect find(scenario, today) is [:raise_limit(_, _)]
}
