import ./helpers { login, month, payments, statements, three_releases }
import ./plan

const today = month("2027-01")

fn with_login(stage: plan.Stage) -> Scenario {
  Scenario { ..Scenario.blank(today), plan: three_releases() }.with_move(login, stage)
}

test "announcing counts only the people that it adds" {
  effect = of_announcing(with_login(:announced), payments, today)

  // Version 2 has 20 who are stuck, and 2 more on version 1 lose it as their way out.
  expect effect == Effect { affected: 40, stuck: 22 }
  expect schedule_if_announced(with_login(:announced), payments, today).timing(payments)
    == :no_month(:over_limit)
}

test "announcing a feature that only the newest version uses leaves older phones their way out" {
  // Version 1 has two customers who are offered version 3, and two who are offered version 2.
  expect of_announcing(with_login(:announced), statements, today).stuck == 202
}

test "switching off leaves out those who are cut off already" {
  scenario = with_login(:off).with_move(payments, :announced)
  expect of_switching_off(scenario, payments) == impact.Split { can_update: 20, stuck: 20 }
}
