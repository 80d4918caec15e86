// Facts about the definitions in promises.stet, which the proofs of the trial boards share.
import time { YearMonth }
import ./assumptions { Assumptions, CountMonth }
import ./phones { PhoneAge }
import ./plan { Plan, Stage }
import ./promises {
  able_at_count, able_to_update, affected, all_able_at_count, all_able_to_update, all_affected,
  all_exposed, all_once_exposed, all_stuck, customers, elapsed, exposed, has_announced,
  has_safe_month, has_safe_offer, has_unsafe_offer, is_at, is_first_safe, is_moved, is_released,
  left_after, needing_release, newest_at_count_uses_retired, newest_uses_retired, once_exposed,
  out_at_count, pace, stranded, uses_off, uses_retired,
}
import ./version { Version }

// The two boards agree on all that a forecast rests on.
pub spec fn are_alike(a: Plan, b: Plan) -> Bool {
  all_affected(a) == all_affected(b)
    and all_able_to_update(a) == all_able_to_update(b)
    and all_able_at_count(a) == all_able_at_count(b)
    and all_exposed(a) == all_exposed(b)
    and all_once_exposed(a) == all_once_exposed(b)
    and newest_uses_retired(a) == newest_uses_retired(b)
    and newest_at_count_uses_retired(a) == newest_at_count_uses_retired(b)
    and has_announced(a) == has_announced(b)
}

pub proof fn alike_boards_get_one_month(
  a: Plan,
  b: Plan,
  assumptions: Assumptions,
  today: YearMonth,
) {
  require are_alike(a, b)
  claim has_safe_month(a, assumptions, today) == has_safe_month(b, assumptions, today)
  claim every month: YearMonth {
    is_first_safe(a, assumptions, today, month) == is_first_safe(b, assumptions, today, month)
  }

  prove every ahead in 0..=promises.last_month {
    stranded(a, assumptions, today, ahead) == stranded(b, assumptions, today, ahead)
  }
}

// On each phone, this version is offered the same kind of update on both boards.
pub spec fn offers_agree(
  a: Plan,
  a_out: [Version],
  b: Plan,
  b_out: [Version],
  version: Version,
) -> Bool {
  every age: PhoneAge {
    has_safe_offer(a, a_out, version, age) == has_safe_offer(b, b_out, version, age)
      and has_unsafe_offer(a, a_out, version, age) == has_unsafe_offer(b, b_out, version, age)
  }
}

spec fn figures_agree(a: Plan, b: Plan, version: Version) -> Bool {
  affected(a, version) == affected(b, version)
    and able_to_update(a, version) == able_to_update(b, version)
    and able_at_count(a, version) == able_at_count(b, version)
    and exposed(a, version) == exposed(b, version)
    and once_exposed(a, version) == once_exposed(b, version)
}

proof fn same_offers_same_figures(a: Plan, b: Plan, version: Version) {
  require uses_retired(a, version) == uses_retired(b, version)
  require offers_agree(a, a.versions, b, b.versions, version)
  require offers_agree(a, out_at_count(a), b, out_at_count(b), version)
  claim figures_agree(a, b, version)
}

pub proof fn same_retirements_same_offers(a: Plan, b: Plan, out: [Version], version: Version) {
  require every target in out { uses_retired(a, target) == uses_retired(b, target) }
  claim offers_agree(a, out, b, out, version)
}

pub proof fn same_retirements_same_figures(a: Plan, b: Plan) {
  require a.versions == b.versions
  require every version in a.versions { uses_retired(a, version) == uses_retired(b, version) }
  claim every version in a.versions { able_to_update(a, version) == able_to_update(b, version) }
  claim all_affected(a) == all_affected(b) and all_able_to_update(a) == all_able_to_update(b)
  claim newest_uses_retired(a) == newest_uses_retired(b)
  claim all_able_at_count(a) == all_able_at_count(b)
  claim newest_at_count_uses_retired(a) == newest_at_count_uses_retired(b)
  claim all_exposed(a) == all_exposed(b) and all_once_exposed(a) == all_once_exposed(b)

  prove every version in a.versions { figures_agree(a, b, version) } by {
    same_retirements_same_offers(a, b, a.versions, version)
    same_retirements_same_offers(a, b, out_at_count(a), version)
    same_offers_same_figures(a, b, version)
  }
}

// It doesn't matter where in its column a card is dropped.
pub proof fn card_order_is_ignored(
  before: Plan,
  a: Plan,
  b: Plan,
  id: Int,
  stage: Stage,
  today: CountMonth?,
) {
  require is_moved(before, a, id, stage, today) and is_moved(before, b, id, stage, today)
  claim are_alike(a, b)

  same_retirements_same_figures(a, b)
}

pub proof fn announcing_adds_its_users(before: Plan, after: Plan, id: Int, today: CountMonth?) {
  require is_moved(before, after, id, :announced, today)

  spec added = before.versions.filter(it => it.uses.has(id) and not uses_retired(before, it))
  claim every version in before.versions {
    uses_retired(after, version)
      == (uses_retired(before, version) or (before.has_feature(id) and version.uses.has(id)))
  }

  claim if before.has_feature(id) {
    all_affected(after) == all_affected(before) + added.sum(it => customers(it))
  }
}

pub proof fn switching_off_adds_its_users(before: Plan, after: Plan, id: Int) {
  require is_moved(before, after, id, :off, none)
  require any feature in before.features { feature.id == id and feature.stage == :announced }
  claim every version in before.versions {
    uses_retired(after, version) == uses_retired(before, version)
      and uses_off(after, version) == (uses_off(before, version) or version.uses.has(id))
      and (if version.uses.has(id) { uses_retired(before, version) })
  }
}

// Any count over the Off column grows by just the versions that join it.
pub proof fn off_column_grows(
  before: Plan,
  after: Plan,
  id: Int,
  now: fn(Version) -> Int,
  was: fn(Version) -> Int,
  added: fn(Version) -> Int,
) {
  require after.versions == before.versions
  require every it in before.versions {
    uses_off(after, it) == (uses_off(before, it) or it.uses.has(id))
      and now(it) == was(it)
      and (if it.uses.has(id) { added(it) == was(it) })
  }

  claim after.versions.filter(it => is_at(after, it, :off)).sum(now)
    == before.versions.filter(it => is_at(before, it, :off)).sum(was)
      + before.versions.filter(it => it.uses.has(id) and not uses_off(before, it)).sum(added)
}

pub proof fn retiring_more_strands_no_fewer(before: Plan, after: Plan) {
  require before.versions == after.versions
  require every version in before.versions {
    if uses_retired(before, version) { uses_retired(after, version) }
  }

  claim all_affected(after) >= all_affected(before)
  claim all_stuck(after) >= all_stuck(before)

  prove every version in before.versions {
    affected(after, version) - able_to_update(after, version)
      >= affected(before, version) - able_to_update(before, version)
  }
}

// A release is what's offered on every phone that it runs on, and changes nothing for the others.
pub proof fn offers_after_release(
  before: Plan,
  after: Plan,
  oldest_phone: PhoneAge,
  version: Version,
) {
  require is_released(before, after, oldest_phone) and before.versions.has(version)
  claim every age: PhoneAge {
    has_safe_offer(after, after.versions, version, age)
      == (Int(age) <= Int(oldest_phone) or has_safe_offer(before, before.versions, version, age))
  }

  claim every age: PhoneAge {
    has_unsafe_offer(after, after.versions, version, age)
      == (Int(age) > Int(oldest_phone) and has_unsafe_offer(before, before.versions, version, age))
  }
}

// A release has no customers, so each total is that of the older versions.
pub proof fn figures_after_release(before: Plan, after: Plan, oldest_phone: PhoneAge) {
  require is_released(before, after, oldest_phone)
  claim all_affected(after) == before.versions.sum(it => affected(after, it))
  claim all_able_to_update(after) == before.versions.sum(it => able_to_update(after, it))
  claim all_able_at_count(after) == before.versions.sum(it => able_at_count(after, it))
  claim all_exposed(after) == before.versions.sum(it => exposed(after, it))
  claim all_once_exposed(after) == before.versions.sum(it => once_exposed(after, it))
  claim out_at_count(after) == out_at_count(before)
  claim not newest_uses_retired(after) and has_announced(after) == has_announced(before)
  claim newest_at_count_uses_retired(after) == newest_at_count_uses_retired(before)
}

// It doesn't matter what number a release is given, or which supported features it uses.
pub proof fn releases_are_alike(before: Plan, a: Plan, b: Plan, oldest_phone: PhoneAge) {
  require is_released(before, a, oldest_phone) and is_released(before, b, oldest_phone)
  claim are_alike(a, b)

  figures_after_release(before, a, oldest_phone)
  figures_after_release(before, b, oldest_phone)
  prove every version in before.versions { figures_agree(a, b, version) } by {
    offers_after_release(before, a, oldest_phone, version)
    offers_after_release(before, b, oldest_phone, version)
    same_retirements_same_offers(a, b, out_at_count(before), version)
    same_offers_same_figures(a, b, version)
  }
}

pub proof fn larger_group_leaves_more(fewer: Int, more: Int, per_thousand: Int, months: Int) {
  require 0 <= fewer <= more and 0 <= per_thousand <= 1000
  decreases max(months, 0)
  claim left_after(fewer, per_thousand, months) <= left_after(more, per_thousand, months)

  if months > 0 {
    larger_group_leaves_more(fewer, more, per_thousand, months - 1)
  }
}

pub proof fn months_add_up(start: Int, per_thousand: Int, now: Int, months: Int) {
  require now >= 0
  decreases max(months, 0)
  claim left_after(left_after(start, per_thousand, min(months, now)), per_thousand, months - now)
    == left_after(start, per_thousand, months)

  if months > now { months_add_up(start, per_thousand, now, months - 1) }
}

// Those who need a release would leave this many stranded, even if they were the only ones.
pub proof fn releases_take_time(
  plan: Plan,
  assumptions: Assumptions,
  today: YearMonth,
  ahead: Int,
) {
  require 0 <= needing_release(plan) <= all_able_to_update(plan) and all_stuck(plan) >= 0
  require all_exposed(plan) >= 0 and all_once_exposed(plan) >= 0

  spec now = elapsed(assumptions, today)
  claim left_after(needing_release(plan), pace(assumptions), ahead - now)
    <= stranded(plan, assumptions, today, ahead)

  others = left_after(all_able_at_count(plan), pace(assumptions), min(ahead, now))
  larger_group_leaves_more(
    needing_release(plan),
    others + needing_release(plan) + all_once_exposed(plan),
    pace(assumptions),
    ahead - now,
  )
}
