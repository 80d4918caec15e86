// Steps for the proofs about the forecast: how its groups dwindle, and that they add up to the
// board's totals.
import time { YearMonth }
import ../assumptions { Assumptions }
import ../phones { PhoneAge }
import ../plan { Plan }
import ../promises {
  able_at_count, able_to_update, affected, all_able_at_count, all_able_to_update, all_exposed,
  all_once_exposed, all_stuck, elapsed, exposed, is_in, left_after, needing_release,
  newest_at_count_uses_retired, newest_uses_retired, once_exposed, pace, projected, stranded,
}
import ../timeline { Group }
import ../version { Version }

pub proof fn larger_group_leaves_more(fewer: Int, more: Int, per_thousand: Int, months: Int) {
  require 0 <= fewer <= more and 0 <= per_thousand <= 1000
  decreases max(months, 0)
  claim left_after(fewer, per_thousand, months) <= left_after(more, per_thousand, months)

  if months > 0 {
    larger_group_leaves_more(fewer, more, per_thousand, months - 1)
  }
}

proof fn time_leaves_fewer(start: Int, per_thousand: Int, months: Int, later: Int) {
  require start >= 0 and 0 <= per_thousand <= 1000 and months <= later
  decreases later - months
  claim left_after(start, per_thousand, later) <= left_after(start, per_thousand, months)

  if months < later { time_leaves_fewer(start, per_thousand, months, later - 1) }
}

pub proof fn months_add_up(start: Int, per_thousand: Int, now: Int, months: Int) {
  require now >= 0
  decreases max(months, 0)
  claim left_after(left_after(start, per_thousand, min(months, now)), per_thousand, months - now)
    == left_after(start, per_thousand, months)

  if months > now { months_add_up(start, per_thousand, now, months - 1) }
}

pub proof fn larger_groups_strand_more(
  plan: Plan,
  assumptions: Assumptions,
  today: YearMonth,
  ahead: Int,
  able: Int,
  held: Int,
  stuck: Int,
  more_able: Int,
  more_held: Int,
  more_stuck: Int,
) {
  require 0 <= able <= more_able and 0 <= held <= more_held and 0 <= stuck <= more_stuck
  claim projected(plan, assumptions, today, ahead, able, held, stuck)
    <= projected(plan, assumptions, today, ahead, more_able, more_held, more_stuck)

  (now, rate) = (elapsed(assumptions, today), pace(assumptions))
  larger_group_leaves_more(able, more_able, rate, min(ahead, now))
  larger_group_leaves_more(
    left_after(able, rate, min(ahead, now)) + held,
    left_after(more_able, rate, min(ahead, now)) + more_held,
    rate,
    ahead - now,
  )
  replacement = if newest_uses_retired(plan) { 0 } else { assumptions.replacement.units }
  start = if newest_at_count_uses_retired(plan) { now } else { 0 }
  larger_group_leaves_more(stuck, more_stuck, replacement, ahead - start)
}

pub spec fn members(plan: Plan, group: Group, version: Version) -> Int {
  PhoneAge.all.sum(age => if is_in(plan, group, version, age) {
    Int(version.customers[Int(age)])
  } else {
    0
  })
}

pub spec fn all_members(plan: Plan, group: Group) -> Int {
  plan.versions.sum(version => members(plan, group, version))
}

proof fn groups_of_a_version(plan: Plan, version: Version) {
  claim every group: Group { members(plan, group, version) >= 0 }
  claim members(plan, :able, version) == able_at_count(plan, version)
  claim members(plan, :held, version)
    == able_to_update(plan, version) - able_at_count(plan, version) + once_exposed(plan, version)
  claim members(plan, :stuck, version)
    == affected(plan, version) - able_to_update(plan, version) + exposed(plan, version)
}

pub proof fn groups_are_the_forecasts(plan: Plan) {
  claim every group: Group { all_members(plan, group) >= 0 }
  claim all_members(plan, :able) == all_able_at_count(plan)
  claim all_members(plan, :held) == needing_release(plan) + all_once_exposed(plan)
  claim all_members(plan, :stuck) == all_stuck(plan) + all_exposed(plan)

  prove every version in plan.versions {
    members(plan, :able, version) == able_at_count(plan, version)
      and members(plan, :held, version)
        == able_to_update(plan, version)
          - able_at_count(plan, version)
          + once_exposed(plan, version)
      and members(plan, :stuck, version)
        == affected(plan, version) - able_to_update(plan, version) + exposed(plan, version)
  } by {
    groups_of_a_version(plan, version)
  }
}

pub proof fn forecast_never_rises(
  plan: Plan,
  assumptions: Assumptions,
  today: YearMonth,
  ahead: Int,
  later: Int,
) {
  require elapsed(assumptions, today) <= ahead <= later
  claim stranded(plan, assumptions, today, later) <= stranded(plan, assumptions, today, ahead)

  groups_are_the_forecasts(plan)
  (now, rate) = (elapsed(assumptions, today), pace(assumptions))
  time_leaves_fewer(
    left_after(all_members(plan, :able), rate, now) + all_members(plan, :held),
    rate,
    ahead - now,
    later - now,
  )
  replacement = if newest_uses_retired(plan) { 0 } else { assumptions.replacement.units }
  start = if newest_at_count_uses_retired(plan) { now } else { 0 }
  time_leaves_fewer(all_members(plan, :stuck), replacement, ahead - start, later - start)
}

// Those who need a release would leave this many stranded, even if they were the only ones.
pub proof fn releases_take_time(
  plan: Plan,
  assumptions: Assumptions,
  today: YearMonth,
  ahead: Int,
) {
  spec now = elapsed(assumptions, today)
  claim left_after(needing_release(plan), pace(assumptions), ahead - now)
    <= stranded(plan, assumptions, today, ahead)

  groups_are_the_forecasts(plan)
  prove every version in plan.versions {
    able_at_count(plan, version) <= able_to_update(plan, version)
      and once_exposed(plan, version) >= 0
  }

  others = left_after(all_able_at_count(plan), pace(assumptions), min(ahead, now))
  larger_group_leaves_more(
    needing_release(plan),
    others + needing_release(plan) + all_once_exposed(plan),
    pace(assumptions),
    ahead - now,
  )
}
