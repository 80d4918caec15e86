import ./example
import ./helpers { month }

const today = month("2027-01")

fn example_with_announced(name: Str) -> Scenario {
  bank = example.bank(today)
  feature = bank.plan.features.first_where(it => it.name == name) else panic("no such feature")
  bank.with_move(feature.id, :announced)
}

test "a plan that works needs no remedy" { expect find(example.bank(today), today).is_empty() }

test "only a feature whose keeping would be enough is offered" {
  found = find(example_with_announced("SMS login codes"), today)
  expect found.size == 3
  expect found[0] is :keep(feature, when)
    and feature.name == "SMS login codes"
    and when == month("2028-01")
}

test "a release reaches back no further than it has to" {
  // 18,250 are stuck, of whom 1,530 have the very oldest phones.
  plan = example_with_announced("SMS login codes").plan
  expect releasing(plan, 18_250) is none
  expect releasing(plan, 1530) == Remedy.release(:under_10, 16_720)
  expect releasing(plan, 1529) == Remedy.release(:older, 18_250)
}
