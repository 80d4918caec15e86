import ./assumptions { Updates }
import ./example
import ./helpers { Drawn, Few, drawn_plan, march, month }
import ./plan { Stage }
import ./scenario { Scenario }

fn figures_of(board: Scenario, today: YearMonth, slots: [Slot]) -> List<Int> {
  var timeline = Timeline(board.plan, board.assumptions, today)
  for slot in slots { timeline.add(slot) }
  timeline.figures()
}

test "a month counts just those whom the features that are off by then reach, each once" {
  board = example.bank(march)
  [.., payments, xml, tls] = board.plan.features else panic("the example has seven features")
  figures = figures_of(board, march, [
    Slot { feature: tls, ahead: 0 },
    Slot { feature: payments, ahead: 12 },
    Slot { feature: xml, ahead: 6 },
  ])

  // Until XML goes there's just 3.8, whose 930 fall to 306 in five months beside 380 who are stuck.
  expect [figures[0], figures[5], figures[6], figures[12]] == [1310, 686, 4423, 4585]
}

test "with every retired feature off, the figures are the chart's bars" (
  sketches: [Drawn; 4],
  stages: [Stage; 3],
  now: Few,
) {
  majors: [Few; 4] = [2, 0, 3, 1]
  var board = Scenario.blank(month("2027-01"))
  board.plan =
    drawn_plan(List.filled_by(4, at => Drawn { ..sketches[at], major: majors[at] }), stages)
  board.assumptions.history[month("2026-12")] = Updates { behind: 2, updated: 1 }
  board.assumptions.replacement = 30

  today = board.assumptions.month(now)
  retired = board.plan.features.filter(it => it.stage != :supported)
  expect figures_of(board, today, retired.map(it => Slot { feature: it, ahead: 0 }))
    == board.forecast(today).points.map(it => it.stranded())
}
