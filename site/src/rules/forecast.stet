// The chart's bars, which show each month with all that's announced switched off, and the totals
// beside them. timeline.stet works the bars out, and schedule.stet suggests the months.
import time { YearMonth }
import ./assumptions { Assumptions }
import ./impact { Split }
import ./lemmas/forecast_lemmas
import ./plan { Plan }
import ./promises
import ./timeline { Point, Timeline, horizon }

// Why even the forecast's last month is over the limit.
pub type Obstacle = old_phones | no_pace | slow_pace

pub data Forecast {
  split: Split,
  // This many of the unaffected would update into a retired feature.
  exposed: Int,
  // There's a point for the month of the count, and one for each month after it.
  points: List<Point>,
  // This month's place among the points, which is past their end if the count is very old.
  now: Int,
  obstacle: Obstacle?,
}

// The counts are so old that the forecast ends before this month.
pub fn Forecast.is_outrun(self) -> Bool {
  claim result == (@now > promises.last_month)

  @now > horizon
}

pub fn Forecast.new(plan: Plan, assumptions: Assumptions, today: YearMonth) -> Forecast {
  spec limit = assumptions.limit
  spec elapsed = promises.elapsed(assumptions, today)

  // There's an obstacle just when no month would do, and it's the true one.
  claim (result.obstacle is none)
    == (promises.stranded(plan, assumptions, today, promises.last_month) <= limit)
  claim if promises.has_announced(plan) and elapsed <= promises.last_month {
    (result.obstacle is none) == promises.has_safe_month(plan, assumptions, today)
  }

  claim if result.obstacle is some(obstacle) {
    left_at_end = promises.still_without_way_out(plan, assumptions, today, promises.last_month)
    match obstacle {
      :old_phones =>
        left_at_end > limit and promises.all_stuck(plan) + promises.all_exposed(plan) > limit
      :no_pace => left_at_end <= limit and promises.pace(assumptions) == 0
      :slow_pace => left_at_end <= limit and promises.pace(assumptions) > 0
    }
  }

  claim result.split.total() == plan.versions.sum(version => promises.customers(version))
  claim result.split.can_update == promises.all_able_to_update(plan)
  claim result.split.stuck == promises.all_stuck(plan)
  claim result.exposed == promises.all_exposed(plan)
  claim result.now == elapsed
  claim result.points.size == promises.last_month + 1
  claim every ahead, point in result.points {
    point.waiting == promises.still_waiting(plan, assumptions, today, ahead)
      and point.no_way_out == promises.still_without_way_out(plan, assumptions, today, ahead)
      and point.stranded() == promises.stranded(plan, assumptions, today, ahead)
  }

  points = Timeline(plan, assumptions, today).points_with_all_off()

  Forecast {
    split: impact.split_all(plan),
    exposed: impact.exposed(plan),
    points,
    now: assumptions.months_since_count(today),
    obstacle: obstacle_at(points[horizon], assumptions),
  }
}

fn obstacle_at(last: Point, assumptions: Assumptions) -> Obstacle? {
  if last.stranded() <= assumptions.limit { return none }
  if last.no_way_out > assumptions.limit { return :old_phones }
  if assumptions.pace() == 0 { :no_pace } else { :slow_pace }
}
