// All that the team has entered. This is what's saved, undone and exported.
import json { Json }
import time { YearMonth }
import ./assumptions { Assumptions, CountMonth }
import ./forecast { Forecast }
import ./plan { Plan, Stage }
import ./promises

pub data Scenario { plan: Plan, assumptions: Assumptions, is_example: Bool = false }
Scenario is Json { is_saved = true }

pub fn Scenario.blank(today: CountMonth) -> Scenario {
  Scenario { plan: Plan(), assumptions: Assumptions { counted_in: today } }
}

pub fn Scenario.forecast(self, today: YearMonth) -> Forecast {
  Forecast(@plan, @assumptions, today)
}

// How things would stand if a feature were moved. One that has gone changes nothing.
pub fn Scenario.with_move(self, feature_id: Int, stage: Stage) -> Scenario {
  claim promises.is_moved(@plan, result.plan, feature_id, stage)
  claim identical(result.assumptions, @assumptions)

  var moved = copy self
  moved.plan.move_feature(feature_id, stage) catch _ { return self }
  moved
}
