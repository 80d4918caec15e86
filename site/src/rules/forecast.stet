// Projects who would be stranded by a shutdown in each coming month, and suggests one.
import time { YearMonth }
import ./assumptions { Assumptions, Percent }
import ./impact { Split }
import ./plan { Plan }
import ./promises

// The forecast reaches this many months past the count.
pub const horizon = 36

// Those who would lose a feature at the start of a month. The `waiting` could update and haven't.
pub data Point { waiting: Int, stuck: Int }

pub fn Point.stranded(self) -> Int { @waiting + @stuck }

// Why no month is within the limit.
pub type Obstacle = old_phones | no_pace | slow_pace

pub type Suggestion = nothing_announced | counts_too_old | over_limit(Obstacle) | month(YearMonth)

pub data Forecast {
  split: Split,
  // There's a point for the month of the count, and one for each month after it.
  points: List<Point>,
  // This month's place among the points, which is past their end if the count is very old.
  now: Int,
  suggestion: Suggestion,
}

pub fn Forecast.new(plan: Plan, assumptions: Assumptions, today: YearMonth) -> Forecast {
  spec limit = assumptions.limit
  spec elapsed = promises.elapsed(assumptions, today)

  // The brief's rule. No earlier month would do, and none is withheld.
  claim if result.suggestion is :month(month) {
    promises.is_first_safe(plan, assumptions, today, month)
  }

  claim (result.suggestion is :month(_)) == promises.has_safe_month(plan, assumptions, today)

  // The harm: however fast others update, waiting does nothing for a phone that's too old.
  claim if result.suggestion is :month(_) and assumptions.replacement == 0 {
    promises.all_stuck(plan) <= limit
  }

  // The harm: nobody is taken to have already installed a version that may not be out.
  claim if result.suggestion is :month(month) {
    months_left = assumptions.counted_in.months_until(month) - elapsed
    promises.left_after(promises.needing_release(plan), promises.pace(assumptions), months_left)
      <= limit
  }

  // When there's no month, the reason is the true one.
  claim (result.suggestion is :nothing_announced) == not promises.has_announced(plan)
  claim (result.suggestion is :counts_too_old)
    == (promises.has_announced(plan) and elapsed > promises.last_month)
  claim if result.suggestion is :over_limit(obstacle) {
    stuck_at_end = promises.still_stuck(plan, assumptions, today, promises.last_month)
    match obstacle {
      :old_phones => stuck_at_end > limit and promises.all_stuck(plan) > limit
      :no_pace => stuck_at_end <= limit and promises.pace(assumptions) == 0
      :slow_pace => stuck_at_end <= limit and promises.pace(assumptions) > 0
    }
  }

  claim result.split.total() == plan.versions.sum(version => promises.customers(version))
  claim result.split.can_update == promises.all_able_to_update(plan)
  claim result.split.stuck == promises.all_stuck(plan)
  claim result.now == elapsed
  claim result.points.size == promises.last_month + 1
  claim every ahead, point in result.points {
    point.waiting == promises.still_waiting(plan, assumptions, today, ahead)
      and point.stuck == promises.still_stuck(plan, assumptions, today, ahead)
      and point.stranded() == promises.stranded(plan, assumptions, today, ahead)
  }

  split = impact.split_all(plan)
  points = project(split, assumptions.pace(), useful_replacement(plan, assumptions))
  now = max(0, assumptions.counted_in.months_until(today))
  suggestion: Suggestion = if not plan.features.any(it => it.stage == :announced) {
    :nothing_announced
  } else if now > horizon {
    :counts_too_old
  } else if first_within(points, now, assumptions.limit) is some(ahead) {
    :month(assumptions.month(ahead))
  } else if points[horizon].stuck > assumptions.limit {
    :over_limit(:old_phones)
  } else {
    :over_limit(if assumptions.pace() == 0 { :no_pace } else { :slow_pace })
  }

  Forecast { split, points, now, suggestion }
}

// A new phone gets the newest version, which only helps if that avoids every retired feature.
pub fn useful_replacement(plan: Plan, assumptions: Assumptions) -> Percent {
  claim result == if promises.newest_uses_retired(plan) { 0 } else { assumptions.replacement }

  newest = plan.versions.max_by(it => it.number) else return assumptions.replacement
  if impact.stage_of(plan, newest) == :supported { assumptions.replacement } else { 0 }
}

fn project(split: Split, pace: Percent, replacement: Percent) -> List<Point> {
  require split.can_update >= 0 and split.stuck >= 0
  claim result.size == horizon + 1
  claim every ahead, point in result {
    point.waiting == promises.left_after(split.can_update, pace.units, ahead)
      and point.stuck == promises.left_after(split.stuck, replacement.units, ahead)
  }

  var points = List<Point>(), waiting = split.can_update, stuck = split.stuck
  for _ in 0..=horizon {
    points.push(Point { waiting, stuck })

    // Only whole customers move, so rounding never brings the month forward.
    waiting -= waiting * pace.units / 1000
    stuck -= stuck * replacement.units / 1000
  }

  points
}

fn first_within(points: [Point], from: Int, limit: Int) -> Int? {
  for ahead in from..points.size {
    if points[ahead].stranded() <= limit { return ahead }
  }

  none
}
