import ./helpers {
  Drawn, Few, drawn_plan, login, month, payments, small_board, statements, three_releases,
}
import ./plan

const today = month("2027-01")

fn with_login(stage: plan.Stage) -> Scenario {
  Scenario { ..Scenario.blank(today), plan: three_releases() }.with_move(login, stage, today)
}

test "announcing counts only the people that it adds" {
  effect = of_announcing(with_login(:announced), payments, today)

  // Version 2 has 20 who are stuck, and 2 more on version 1 lose it as their way out.
  expect effect == Effect { affected: 40, stuck: 22 }
  expect schedule_if_announced(with_login(:announced), payments, today).timing(payments)
    == :no_month(:over_limit)
}

test "announcing a feature that only the newest version uses leaves older phones their way out" {
  // Version 1 has two customers who are offered version 3, and two who are offered version 2.
  expect of_announcing(with_login(:announced), statements, today).stuck == 202
}

test "switching off leaves out those who are cut off already" {
  scenario = with_login(:off).with_move(payments, :announced, today)
  expect of_switching_off(scenario, payments, today) == impact.Split { can_update: 20, stuck: 20 }
}

// A card can be put in its place by two taps, with no look at what it says there.
test "a card that's safe at the column's foot is safe in any place" (
  versions: [Drawn; 4],
  date: Few,
  limit: u8,
) {
  var board = small_board("2027-01")
  board.plan = drawn_plan(List.filled_by(4, at => Drawn { ..versions[at], major: u8(at) }), [
    :announced, :announced, :supported,
  ])
  board.assumptions.limit = limit % 40
  if date > 0 { board.set_date(login, board.assumptions.month(date), today) }
  current = board.schedule(today)
  if prospect(current, schedule_if_announced(board, statements, today), statements) is :safe(_) {
    for next in [login, payments] {
      dropped = board.with_move(statements, :announced, today, before: next).schedule(today)
      expect prospect(current, dropped, statements) is :safe(_)
    }
  }
}
