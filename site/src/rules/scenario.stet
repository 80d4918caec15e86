// All that the team has entered. This is what's saved, undone and exported.
import json { Json }
import time { YearMonth }
import ./assumptions { Assumptions, CountMonth }
import ./forecast { Forecast }
import ./phones { PhoneAge }
import ./plan { Plan, Stage }
import ./promises
import ./schedule { Schedule }
import ./timeline { horizon }
import ./version { Version, VersionNumber }

pub data Scenario { plan: Plan, assumptions: Assumptions, is_example: Bool = false }
Scenario is Json { is_saved = true }

pub fn Scenario.blank(today: CountMonth) -> Scenario {
  Scenario { plan: Plan(), assumptions: Assumptions { counted_in: today } }
}

pub fn Scenario.forecast(self, today: YearMonth) -> Forecast {
  Forecast(@plan, @assumptions, today)
}

pub fn Scenario.schedule(self, today: CountMonth) -> Schedule {
  Schedule(@plan, @assumptions, today)
}

// A date is from this month to the forecast's end.
pub fn Scenario.set_date(edit self, feature_id: Int, date: YearMonth?, today: CountMonth) {
  claim succeeds
    == (old @plan.is_announced(feature_id)
      and (if date is some(month) {
        today <= month and @assumptions.counted_in.months_until(month) <= promises.last_month
      }))

  @plan.set_date(feature_id, date, today, @assumptions.month(horizon))
}

// How things would stand if a feature were moved. One that has gone changes nothing.
pub fn Scenario.with_move(
  self,
  feature_id: Int,
  stage: Stage,
  today: CountMonth,
  before: Int? = none,
) -> Scenario {
  claim promises.is_moved(@plan, result.plan, feature_id, stage, today)
  claim if @plan.has_feature(feature_id) {
    promises.is_put_before(@plan, result.plan, feature_id, before)
  }

  claim identical(result.assumptions, @assumptions)

  var moved = copy self
  moved.plan.move_feature(feature_id, stage, today, before: before) catch _ { return self }
  moved
}

// How things would stand after a new version that uses no features. It's none if there's no
// version to follow, or no higher number.
pub fn Scenario.with_release(self, oldest_phone: PhoneAge) -> Scenario? {
  claim if result is some(released) {
    promises.is_released(@plan, released.plan, oldest_phone)
      and identical(released.assumptions, @assumptions)
  } else {
    @plan.versions.is_empty()
      or (any version in @plan.versions {
        every number: VersionNumber { number <= version.number }
      })
  }

  newest = try @plan.versions.max_by(it => it.number)
  var trial = copy self
  trial.plan.add_version(Version { number: try newest.number.next(), oldest_phone }) catch _ {
    panic("no version has a number that's past the newest")
  }

  trial
}
