// Steps for the proofs about the forecast: how its groups dwindle, and that they add up to the
// board's totals.
import time { YearMonth }
import ../assumptions { Assumptions }
import ../plan { Plan }
import ../promises {
  members, all_members, still_waiting, still_without_way_out, able_at_count, able_to_update,
  affected, all_able_at_count, all_exposed, all_once_exposed, all_stuck, elapsed, exposed,
  left_after, needing_release, newest_at_count_uses_retired, newest_uses_retired, once_exposed,
  pace, projected, stranded,
}
import ../timeline { Group }
import ../version { Version }

pub proof fn larger_group_leaves_more(fewer: Int, more: Int, per_thousand: Int, months: Int) {
  require 0 <= fewer <= more and 0 <= per_thousand <= 1000
  decreases max(months, 0)
  claim left_after(fewer, per_thousand, months) <= left_after(more, per_thousand, months)

  if months > 0 {
    larger_group_leaves_more(fewer, more, per_thousand, months - 1)
  }
}

proof fn time_leaves_fewer(start: Int, per_thousand: Int, months: Int, later: Int) {
  require start >= 0 and 0 <= per_thousand <= 1000 and months <= later
  decreases later - months
  claim left_after(start, per_thousand, later) <= left_after(start, per_thousand, months)

  if months < later { time_leaves_fewer(start, per_thousand, months, later - 1) }
}

pub proof fn months_add_up(start: Int, per_thousand: Int, now: Int, months: Int) {
  require now >= 0
  decreases max(months, 0)
  claim left_after(left_after(start, per_thousand, min(months, now)), per_thousand, months - now)
    == left_after(start, per_thousand, months)

  if months > now { months_add_up(start, per_thousand, now, months - 1) }
}

pub proof fn larger_groups_strand_more(
  plan: Plan,
  assumptions: Assumptions,
  today: YearMonth,
  ahead: Int,
  updating: Int,
  starting: Int,
  no_way_out: Int,
  more_updating: Int,
  more_starting: Int,
  more_no_way_out: Int,
) {
  require 0 <= updating <= more_updating
    and 0 <= starting <= more_starting
    and 0 <= no_way_out <= more_no_way_out
  claim projected(plan, assumptions, today, ahead, updating, starting, no_way_out)
    <= projected(plan, assumptions, today, ahead, more_updating, more_starting, more_no_way_out)

  (now, rate) = (elapsed(assumptions, today), pace(assumptions))
  larger_group_leaves_more(updating, more_updating, rate, min(ahead, now))
  larger_group_leaves_more(
    left_after(updating, rate, min(ahead, now)) + starting,
    left_after(more_updating, rate, min(ahead, now)) + more_starting,
    rate,
    ahead - now,
  )
  replacement = if newest_uses_retired(plan) { 0 } else { assumptions.replacement.units }
  start = if newest_at_count_uses_retired(plan) { now } else { 0 }
  larger_group_leaves_more(no_way_out, more_no_way_out, replacement, ahead - start)
}

proof fn groups_of_a_version(plan: Plan, version: Version) {
  claim every group: Group { members(plan, group, version) >= 0 }
  claim members(plan, :updating, version) == able_at_count(plan, version)
  claim members(plan, :starting, version)
    == able_to_update(plan, version) - able_at_count(plan, version) + once_exposed(plan, version)
  claim members(plan, :no_way_out, version)
    == affected(plan, version) - able_to_update(plan, version) + exposed(plan, version)
}

pub proof fn groups_add_up_to_the_totals(plan: Plan) {
  claim every group: Group { all_members(plan, group) >= 0 }
  claim all_members(plan, :updating) == all_able_at_count(plan)
  claim all_members(plan, :starting) == needing_release(plan) + all_once_exposed(plan)
  claim all_members(plan, :no_way_out) == all_stuck(plan) + all_exposed(plan)

  prove every version in plan.versions {
    members(plan, :updating, version) == able_at_count(plan, version)
      and members(plan, :starting, version)
        == able_to_update(plan, version)
          - able_at_count(plan, version)
          + once_exposed(plan, version)
      and members(plan, :no_way_out, version)
        == affected(plan, version) - able_to_update(plan, version) + exposed(plan, version)
  } by {
    groups_of_a_version(plan, version)
  }
}

pub proof fn forecast_never_rises(
  plan: Plan,
  assumptions: Assumptions,
  today: YearMonth,
  ahead: Int,
  later: Int,
) {
  require ahead <= later
  claim still_waiting(plan, assumptions, today, later)
    <= still_waiting(plan, assumptions, today, ahead)
  claim still_without_way_out(plan, assumptions, today, later)
    <= still_without_way_out(plan, assumptions, today, ahead)
  claim stranded(plan, assumptions, today, later) <= stranded(plan, assumptions, today, ahead)

  groups_add_up_to_the_totals(plan)
  (now, rate) = (elapsed(assumptions, today), pace(assumptions))
  time_leaves_fewer(all_members(plan, :updating), rate, min(ahead, now), min(later, now))
  time_leaves_fewer(
    left_after(all_members(plan, :updating), rate, min(later, now)) + all_members(plan, :starting),
    rate,
    ahead - now,
    later - now,
  )
  replacement = if newest_uses_retired(plan) { 0 } else { assumptions.replacement.units }
  start = if newest_at_count_uses_retired(plan) { now } else { 0 }
  time_leaves_fewer(all_members(plan, :no_way_out), replacement, ahead - start, later - start)
}

// Those who need a release would leave this many stranded, even if they were the only ones.
pub proof fn releases_take_time(
  plan: Plan,
  assumptions: Assumptions,
  today: YearMonth,
  ahead: Int,
) {
  spec now = elapsed(assumptions, today)
  claim left_after(needing_release(plan), pace(assumptions), ahead - now)
    <= stranded(plan, assumptions, today, ahead)

  groups_add_up_to_the_totals(plan)
  prove every version in plan.versions {
    able_at_count(plan, version) <= able_to_update(plan, version)
      and once_exposed(plan, version) >= 0
  }

  others = left_after(all_able_at_count(plan), pace(assumptions), min(ahead, now))
  larger_group_leaves_more(
    needing_release(plan),
    others + needing_release(plan) + all_once_exposed(plan),
    pace(assumptions),
    ahead - now,
  )
}
