// What a move would do, worked out before it's made.
import time { YearMonth }
import ./forecast { Suggestion }
import ./impact
import ./scenario { Scenario }

// Both counts leave out anyone whom another retirement has already reached.
pub data Effect { affected: Int, stuck: Int, suggestion: Suggestion }

// `stuck` can be more than `affected`, since a feature may have been in other people's way out.
pub fn of_announcing(scenario: Scenario, feature_id: Int, today: YearMonth) -> Effect {
  before = impact.split_all(scenario.plan)
  after = scenario.with_move(feature_id, :announced).forecast(today)
  Effect {
    affected: after.split.affected() - before.affected(),
    stuck: after.split.stuck - before.stuck,
    suggestion: after.suggestion,
  }
}

// Who would be cut off that isn't yet.
pub fn of_switching_off(scenario: Scenario, feature_id: Int) -> impact.Split {
  before = impact.split_at(scenario.plan, :off)
  after = impact.split_at(scenario.with_move(feature_id, :off).plan, :off)
  impact.Split {
    can_update: after.can_update - before.can_update,
    stuck: after.stuck - before.stuck,
  }
}
