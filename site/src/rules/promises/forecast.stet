// Who would be stranded in each month, if all that's announced were off.
part of promises

pub spec fn has_announced(plan: Plan) -> Bool {
  any feature in plan.features { feature.stage == :announced }
}

pub spec fn newest_uses_retired(plan: Plan) -> Bool {
  any version in plan.versions {
    uses_retired(plan, version)
      and (every other in plan.versions { other.number <= version.number })
  }
}

pub spec fn newest_at_count_uses_retired(plan: Plan) -> Bool {
  any version in plan.versions {
    customers(version) > 0
      and uses_retired(plan, version)
      and (every other in plan.versions { customers(other) == 0 or other.number <= version.number })
  }
}

// What was entered for a month before the count. One that wasn't entered had nobody waiting.
pub spec fn updates_before(assumptions: Assumptions, months: Int) -> Updates {
  require 1 <= months <= 3

  month = assumptions.counted_in.plus_months(-months) else return Updates {}
  assumptions.history.get(month) else Updates {}
}

pub spec fn recently_behind(assumptions: Assumptions) -> Int {
  updates_before(assumptions, 1).behind
    + updates_before(assumptions, 2).behind
    + updates_before(assumptions, 3).behind
}

pub spec fn recently_updated(assumptions: Assumptions) -> Int {
  updates_before(assumptions, 1).updated
    + updates_before(assumptions, 2).updated
    + updates_before(assumptions, 3).updated
}

// Of each thousand who had an update waiting in those three months, how many installed it.
pub spec fn pace(assumptions: Assumptions) -> Int {
  claim 0 <= result <= 1000

  behind = recently_behind(assumptions)
  if behind == 0 { 0 } else { recently_updated(assumptions) * 1000 / behind }
}

// Who can update is decided by every retired feature, however late it goes.
pub spec fn is_in(plan: Plan, group: Group, version: Version, age: PhoneAge) -> Bool {
  match group {
    :updating => had_way_out(plan, version, age)
    :starting => (can_update(plan, version, age) and not had_way_out(plan, version, age))
      or was_exposed(plan, version, age)
    :no_way_out => (uses_retired(plan, version) and not can_update(plan, version, age))
      or is_exposed(plan, version, age)
  }
}

pub spec fn members(plan: Plan, group: Group, version: Version) -> Int {
  PhoneAge.all.sum(age => if is_in(plan, group, version, age) {
    Int(version.customers[Int(age)])
  } else {
    0
  })
}

pub spec fn all_members(plan: Plan, group: Group) -> Int {
  plan.versions.sum(version => members(plan, group, version))
}

// How many of a group are left, if so many of each thousand who remain leave each month.
pub spec fn left_after(start: Int, per_thousand: Int, months: Int) -> Int {
  decreases max(months, 0)
  claim if start >= 0 and 0 <= per_thousand <= 1000 { 0 <= result <= start }
  claim if per_thousand == 0 { result == start }

  if months <= 0 { return start }
  before = left_after(start, per_thousand, months - 1)
  before - before * per_thousand / 1000
}

// Those who could update and are expected not to have, this many months after the count. The
// `starting` only join the others from this month on.
pub spec fn waiting_after(
  assumptions: Assumptions,
  today: YearMonth,
  months: Int,
  updating: Int,
  starting: Int,
) -> Int {
  now = elapsed(assumptions, today)
  others = left_after(updating, pace(assumptions), min(months, now))
  left_after(others + starting, pace(assumptions), months - now)
}

// Those with no way out who are expected not to have a new phone that helps. One that was bought
// before this month got the newest version at the count.
pub spec fn without_way_out_after(
  plan: Plan,
  assumptions: Assumptions,
  today: YearMonth,
  months: Int,
  no_way_out: Int,
) -> Int {
  replacement = if newest_uses_retired(plan) { 0 } else { assumptions.replacement.units }
  start = if newest_at_count_uses_retired(plan) { elapsed(assumptions, today) } else { 0 }
  left_after(no_way_out, replacement, months - start)
}

// How many are stranded this many months after the count, out of three groups of these sizes.
pub spec fn projected(
  plan: Plan,
  assumptions: Assumptions,
  today: YearMonth,
  months: Int,
  updating: Int,
  starting: Int,
  no_way_out: Int,
) -> Int {
  waiting_after(assumptions, today, months, updating, starting)
    + without_way_out_after(plan, assumptions, today, months, no_way_out)
}

// The two parts of a bar. They start from the board's totals and not from its groups, so that a
// group that left someone out couldn't be proved right.
pub spec fn still_waiting(
  plan: Plan,
  assumptions: Assumptions,
  today: YearMonth,
  months: Int,
) -> Int {
  starting = needing_release(plan) + all_once_exposed(plan)
  waiting_after(assumptions, today, months, all_able_at_count(plan), starting)
}

pub spec fn still_without_way_out(
  plan: Plan,
  assumptions: Assumptions,
  today: YearMonth,
  months: Int,
) -> Int {
  without_way_out_after(plan, assumptions, today, months, all_stuck(plan) + all_exposed(plan))
}

pub spec fn stranded(plan: Plan, assumptions: Assumptions, today: YearMonth, months: Int) -> Int {
  still_waiting(plan, assumptions, today, months)
    + still_without_way_out(plan, assumptions, today, months)
}

// The forecast ends this many months after the count.
pub const last_month = 36

// How many months ago the customers were counted. A count that's dated later is taken as new.
pub spec fn elapsed(assumptions: Assumptions, today: YearMonth) -> Int {
  max(0, assumptions.counted_in.months_until(today))
}

// The month is within the limit, as is every later one in view. It hasn't passed.
pub spec fn is_safe(
  plan: Plan,
  assumptions: Assumptions,
  today: YearMonth,
  month: YearMonth,
) -> Bool {
  ahead = assumptions.counted_in.months_until(month)
  elapsed(assumptions, today) <= ahead <= last_month
    and (every later in ahead..=last_month {
      stranded(plan, assumptions, today, later) <= assumptions.limit
    })
}

pub spec fn is_first_safe(
  plan: Plan,
  assumptions: Assumptions,
  today: YearMonth,
  month: YearMonth,
) -> Bool {
  is_safe(plan, assumptions, today, month)
    and (every earlier in elapsed(assumptions, today)..assumptions.counted_in.months_until(month) {
      stranded(plan, assumptions, today, earlier) > assumptions.limit
    })
}

// There's something to schedule, and some month from now on is within the limit.
pub spec fn has_safe_month(plan: Plan, assumptions: Assumptions, today: YearMonth) -> Bool {
  has_announced(plan)
    and (any ahead in elapsed(assumptions, today)..=last_month {
      stranded(plan, assumptions, today, ahead) <= assumptions.limit
    })
}
