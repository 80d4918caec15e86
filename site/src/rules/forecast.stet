// Projects who would be stranded in each coming month if all that's announced were off. It suggests
// no month: schedule.stet does that.
import time { YearMonth }
import ./assumptions { Assumptions, Percent }
import ./impact { Split }
import ./lemmas/forecast_lemmas
import ./plan { Plan }
import ./promises

// The forecast reaches this many months past the count.
pub const horizon = 36

// Those who would lose a feature at the start of a month. The `waiting` could update and haven't.
// The `stuck` can't update, or would update into a retired feature.
pub data Point { waiting: Int, stuck: Int }

pub fn Point.stranded(self) -> Int { @waiting + @stuck }

// Why even the forecast's last month is over the limit.
pub type Obstacle = old_phones | no_pace | slow_pace

pub data Forecast {
  split: Split,
  // This many of the unaffected would update into a retired feature.
  exposed: Int,
  // There's a point for the month of the count, and one for each month after it.
  points: List<Point>,
  // This month's place among the points, which is past their end if the count is very old.
  now: Int,
  obstacle: Obstacle?,
}

// The counts are so old that the forecast ends before this month.
pub fn Forecast.is_outrun(self) -> Bool {
  claim result == (@now > promises.last_month)

  @now > horizon
}

pub fn Forecast.new(plan: Plan, assumptions: Assumptions, today: YearMonth) -> Forecast {
  spec limit = assumptions.limit
  spec elapsed = promises.elapsed(assumptions, today)

  // There's an obstacle just when no month would do, and it's the true one.
  claim (result.obstacle is none)
    == (promises.stranded(plan, assumptions, today, promises.last_month) <= limit)
  claim if promises.has_announced(plan) and elapsed <= promises.last_month {
    (result.obstacle is none) == promises.has_safe_month(plan, assumptions, today)
  }

  claim if result.obstacle is some(obstacle) {
    stuck_at_end = promises.still_stuck(plan, assumptions, today, promises.last_month)
    match obstacle {
      :old_phones =>
        stuck_at_end > limit and promises.all_stuck(plan) + promises.all_exposed(plan) > limit
      :no_pace => stuck_at_end <= limit and promises.pace(assumptions) == 0
      :slow_pace => stuck_at_end <= limit and promises.pace(assumptions) > 0
    }
  }

  claim result.split.total() == plan.versions.sum(version => promises.customers(version))
  claim result.split.can_update == promises.all_able_to_update(plan)
  claim result.split.stuck == promises.all_stuck(plan)
  claim result.exposed == promises.all_exposed(plan)
  claim result.now == elapsed
  claim result.points.size == promises.last_month + 1
  claim every ahead, point in result.points {
    point.waiting == promises.still_waiting(plan, assumptions, today, ahead)
      and point.stuck == promises.still_stuck(plan, assumptions, today, ahead)
      and point.stranded() == promises.stranded(plan, assumptions, today, ahead)
  }

  split = impact.split_all(plan)
  exposed = impact.exposed(plan)
  now = max(0, assumptions.counted_in.months_until(today))
  points = project(plan, assumptions, today, split, exposed)
  prove every ahead in 0..=horizon {
    points[ahead].stranded() == promises.stranded(plan, assumptions, today, ahead)
  }

  obstacle = obstacle_at(points[horizon], assumptions)
  Forecast { split, exposed, points, now, obstacle }
}

fn obstacle_at(last: Point, assumptions: Assumptions) -> Obstacle? {
  if last.stranded() <= assumptions.limit { return none }
  if last.stuck > assumptions.limit { return :old_phones }
  if assumptions.pace() == 0 { :no_pace } else { :slow_pace }
}

// A new phone gets the newest version, which only helps if that avoids every retired feature.
pub fn useful_replacement(plan: Plan, assumptions: Assumptions) -> Percent {
  claim result == if promises.newest_uses_retired(plan) { 0 } else { assumptions.replacement }

  newest = plan.versions.max_by(it => it.number) else return assumptions.replacement
  if impact.stage_of(plan, newest) == :supported { assumptions.replacement } else { 0 }
}

fn project(
  plan: Plan,
  assumptions: Assumptions,
  today: YearMonth,
  split: Split,
  exposed: Int,
) -> List<Point> {
  proved require split.can_update == promises.all_able_to_update(plan)
  proved require split.stuck == promises.all_stuck(plan) and split.stuck >= 0
  proved require exposed == promises.all_exposed(plan) and exposed >= 0
  claim result.size == horizon + 1
  claim every ahead, point in result {
    point.waiting == promises.still_waiting(plan, assumptions, today, ahead)
      and point.stuck == promises.still_stuck(plan, assumptions, today, ahead)
      and point.waiting + point.stuck == promises.stranded(plan, assumptions, today, ahead)
  }

  claim every later, point in result {
    every earlier in 0..later {
      point.waiting <= result[earlier].waiting and point.stuck <= result[earlier].stuck
    }
  }

  now = max(0, assumptions.counted_in.months_until(today))
  once_exposed = impact.once_exposed(plan)
  held_waiting = impact.needing_release(plan) + once_exposed
  waiting = dwindle(split.can_update + once_exposed, assumptions.pace(), held_waiting, now)

  no_way_out = split.stuck + exposed
  held_stuck = if did_new_phones_help(plan) { 0 } else { no_way_out }
  stuck = dwindle(no_way_out, useful_replacement(plan, assumptions), held_stuck, now)
  List.filled_by(horizon + 1, ahead => Point { waiting: waiting[ahead], stuck: stuck[ahead] })
}

// A phone that was bought before this month got the newest version that there was at the count.
pub fn did_new_phones_help(plan: Plan) -> Bool {
  claim result == not promises.newest_at_count_uses_retired(plan)

  newest = plan.versions.filter(it => it.total() > 0).max_by(it => it.number) else return true
  impact.stage_of(plan, newest) == :supported
}

// How many of a group are left in each month, if the `held` among them can't leave before `now`.
pub fn dwindle(group: Int, rate: Percent, held: Int, now: Int) -> List<Int> {
  require 0 <= held <= group and now >= 0
  claim result.size == horizon + 1
  claim every ahead, left in result {
    others = promises.left_after(group - held, rate.units, min(ahead, now))
    left == promises.left_after(others + held, rate.units, ahead - now)
  }

  claim every later, left in result {
    every earlier in 0..later { left <= result[earlier] }
  }

  var months = List<Int>(), left = group
  for ahead in 0..=horizon {
    months.push(left)
    free = if ahead < now { left - held } else { left }

    // Only whole customers move, so rounding never brings the month forward.
    left -= free * rate.units / 1000
  }

  months
}
