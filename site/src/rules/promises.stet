// The brief's words, as definitions. None of this runs. The claims in the other files compare their
// code with it, so it mustn't call that code.
import time { YearMonth }
import ./assumptions { Assumptions, CountMonth, Updates }
import ./phones { PhoneAge }
import ./plan { Feature, Plan, Stage }
import ./timeline { Group, Slot }
import ./version { Version }

// A feature is retired as soon as it's announced, since updating to it would only delay the harm.
pub spec fn uses_retired(plan: Plan, version: Version) -> Bool {
  any feature in plan.features { feature.stage != :supported and version.uses.has(feature.id) }
}

pub spec fn uses_off(plan: Plan, version: Version) -> Bool {
  any feature in plan.features { feature.stage == :off and version.uses.has(feature.id) }
}

// Each version is at just one stage, which is that of the furthest feature that it uses.
pub spec fn is_at(plan: Plan, version: Version, stage: Stage) -> Bool {
  match stage {
    :supported => not uses_retired(plan, version)
    :announced => uses_retired(plan, version) and not uses_off(plan, version)
    :off => uses_off(plan, version)
  }
}

pub spec fn runs_on(version: Version, age: PhoneAge) -> Bool {
  Int(version.oldest_phone) >= Int(age)
}

// Of the versions that are out, a customer is offered the newest that runs on their phone, if it's
// newer than theirs.
pub spec fn is_offered(out: [Version], from: Version, age: PhoneAge, target: Version) -> Bool {
  from.number < target.number
    and runs_on(target, age)
    and (every other in out { not runs_on(other, age) or other.number <= target.number })
}

pub spec fn has_safe_offer(plan: Plan, out: [Version], from: Version, age: PhoneAge) -> Bool {
  any target in out {
    is_offered(out, from, age, target) and not uses_retired(plan, target)
  }
}

pub spec fn has_unsafe_offer(plan: Plan, out: [Version], from: Version, age: PhoneAge) -> Bool {
  any target in out {
    is_offered(out, from, age, target) and uses_retired(plan, target)
  }
}

pub spec fn can_update(plan: Plan, version: Version, age: PhoneAge) -> Bool {
  uses_retired(plan, version) and has_safe_offer(plan, plan.versions, version, age)
}

pub spec fn customers(version: Version) -> Int { version.customers.sum(count => Int(count)) }

// A version's customers count once if it uses any retired features, whether that's one or ten.
pub spec fn affected(plan: Plan, version: Version) -> Int {
  if uses_retired(plan, version) { customers(version) } else { 0 }
}

pub spec fn able_to_update(plan: Plan, version: Version) -> Int {
  PhoneAge.all.sum(age => if can_update(plan, version, age) {
    Int(version.customers[Int(age)])
  } else {
    0
  })
}

pub spec fn all_affected(plan: Plan) -> Int {
  plan.versions.sum(version => affected(plan, version))
}

pub spec fn all_able_to_update(plan: Plan) -> Int {
  plan.versions.sum(version => able_to_update(plan, version))
}

pub spec fn all_stuck(plan: Plan) -> Int { all_affected(plan) - all_able_to_update(plan) }

// Their own version is safe, but they would update into a retired feature.
pub spec fn is_exposed(plan: Plan, version: Version, age: PhoneAge) -> Bool {
  not uses_retired(plan, version) and has_unsafe_offer(plan, plan.versions, version, age)
}

pub spec fn exposed(plan: Plan, version: Version) -> Int {
  PhoneAge.all.sum(age => if is_exposed(plan, version, age) {
    Int(version.customers[Int(age)])
  } else {
    0
  })
}

pub spec fn all_exposed(plan: Plan) -> Int { plan.versions.sum(version => exposed(plan, version)) }

// Their update uses the feature, and none that's further along.
pub spec fn has_offer_with(
  plan: Plan,
  out: [Version],
  from: Version,
  age: PhoneAge,
  feature: Feature,
) -> Bool {
  any target in out {
    is_offered(out, from, age, target)
      and target.uses.has(feature.id)
      and is_at(plan, target, feature.stage)
  }
}

// The feature's next move misses their own version, and is the first to take their update so far.
pub spec fn is_reached_by_update(
  plan: Plan,
  version: Version,
  age: PhoneAge,
  feature: Feature,
) -> Bool {
  not uses_retired(plan, version)
    and not version.uses.has(feature.id)
    and has_offer_with(plan, plan.versions, version, age, feature)
}

pub spec fn reached_by_update(plan: Plan, version: Version, feature: Feature) -> Int {
  PhoneAge.all.sum(age => if is_reached_by_update(plan, version, age, feature) {
    Int(version.customers[Int(age)])
  } else {
    0
  })
}

// A version that nobody was on at the count may not have been released then, or even by now.
pub spec fn out_at_count(plan: Plan) -> [Version] {
  plan.versions.filter(version => customers(version) > 0)
}

// What they're offered is safe, and so was what they were offered before this month.
pub spec fn had_way_out(plan: Plan, version: Version, age: PhoneAge) -> Bool {
  can_update(plan, version, age) and has_safe_offer(plan, out_at_count(plan), version, age)
}

pub spec fn able_at_count(plan: Plan, version: Version) -> Int {
  PhoneAge.all.sum(age => if had_way_out(plan, version, age) {
    Int(version.customers[Int(age)])
  } else {
    0
  })
}

pub spec fn all_able_at_count(plan: Plan) -> Int {
  plan.versions.sum(version => able_at_count(plan, version))
}

// Those who can update, but only to a version that nobody was on at the count.
pub spec fn needing_release(plan: Plan) -> Int {
  all_able_to_update(plan) - all_able_at_count(plan)
}

// Their own version is safe, and so is their update, but they may have taken one that wasn't.
pub spec fn was_exposed(plan: Plan, version: Version, age: PhoneAge) -> Bool {
  not uses_retired(plan, version)
    and has_safe_offer(plan, plan.versions, version, age)
    and has_unsafe_offer(plan, out_at_count(plan), version, age)
}

pub spec fn once_exposed(plan: Plan, version: Version) -> Int {
  PhoneAge.all.sum(age => if was_exposed(plan, version, age) {
    Int(version.customers[Int(age)])
  } else {
    0
  })
}

pub spec fn all_once_exposed(plan: Plan) -> Int {
  plan.versions.sum(version => once_exposed(plan, version))
}

pub spec fn has_announced(plan: Plan) -> Bool {
  any feature in plan.features { feature.stage == :announced }
}

pub spec fn newest_uses_retired(plan: Plan) -> Bool {
  any version in plan.versions {
    uses_retired(plan, version)
      and (every other in plan.versions { other.number <= version.number })
  }
}

pub spec fn newest_at_count_uses_retired(plan: Plan) -> Bool {
  any version in plan.versions {
    customers(version) > 0
      and uses_retired(plan, version)
      and (every other in plan.versions { customers(other) == 0 or other.number <= version.number })
  }
}

// What was entered for a month before the count. One that wasn't entered had nobody waiting.
pub spec fn updates_before(assumptions: Assumptions, months: Int) -> Updates {
  require 1 <= months <= 3

  month = assumptions.counted_in.plus_months(-months) else return Updates {}
  assumptions.history.get(month) else Updates {}
}

pub spec fn recently_behind(assumptions: Assumptions) -> Int {
  updates_before(assumptions, 1).behind
    + updates_before(assumptions, 2).behind
    + updates_before(assumptions, 3).behind
}

pub spec fn recently_updated(assumptions: Assumptions) -> Int {
  updates_before(assumptions, 1).updated
    + updates_before(assumptions, 2).updated
    + updates_before(assumptions, 3).updated
}

// Of each thousand who had an update waiting in those three months, how many installed it.
pub spec fn pace(assumptions: Assumptions) -> Int {
  claim 0 <= result <= 1000

  behind = recently_behind(assumptions)
  if behind == 0 { 0 } else { recently_updated(assumptions) * 1000 / behind }
}

// How many of a group are left, if so many of each thousand who remain leave each month.
pub spec fn left_after(start: Int, per_thousand: Int, months: Int) -> Int {
  decreases max(months, 0)
  claim if start >= 0 and 0 <= per_thousand <= 1000 { 0 <= result <= start }
  claim if per_thousand == 0 { result == start }

  if months <= 0 { return start }
  before = left_after(start, per_thousand, months - 1)
  before - before * per_thousand / 1000
}

// Those who could update and are expected not to have, this many months after the count. Any who
// need a release, or may have taken an unsafe update, only join the others from this month on.
pub spec fn still_waiting(
  plan: Plan,
  assumptions: Assumptions,
  today: YearMonth,
  months: Int,
) -> Int {
  now = elapsed(assumptions, today)
  others = left_after(all_able_at_count(plan), pace(assumptions), min(months, now))
  held = needing_release(plan) + all_once_exposed(plan)
  left_after(others + held, pace(assumptions), months - now)
}

// Those who can't update or would update into a retired feature, and are expected not to have a new
// phone that helps. One that was bought before this month got the newest version at the count.
pub spec fn still_stuck(
  plan: Plan,
  assumptions: Assumptions,
  today: YearMonth,
  months: Int,
) -> Int {
  replacement = if newest_uses_retired(plan) { 0 } else { assumptions.replacement.units }
  start = if newest_at_count_uses_retired(plan) { elapsed(assumptions, today) } else { 0 }
  left_after(all_stuck(plan) + all_exposed(plan), replacement, months - start)
}

pub spec fn stranded(plan: Plan, assumptions: Assumptions, today: YearMonth, months: Int) -> Int {
  still_waiting(plan, assumptions, today, months) + still_stuck(plan, assumptions, today, months)
}

// The forecast ends this many months after the count.
pub const last_month = 36

// How many months ago the customers were counted. A count that's dated later is taken as new.
pub spec fn elapsed(assumptions: Assumptions, today: YearMonth) -> Int {
  max(0, assumptions.counted_in.months_until(today))
}

// The brief's rule: the month is within the limit, as is every later one in view. It hasn't passed.
pub spec fn is_safe(
  plan: Plan,
  assumptions: Assumptions,
  today: YearMonth,
  month: YearMonth,
) -> Bool {
  ahead = assumptions.counted_in.months_until(month)
  elapsed(assumptions, today) <= ahead <= last_month
    and (every later in ahead..=last_month {
      stranded(plan, assumptions, today, later) <= assumptions.limit
    })
}

pub spec fn is_first_safe(
  plan: Plan,
  assumptions: Assumptions,
  today: YearMonth,
  month: YearMonth,
) -> Bool {
  is_safe(plan, assumptions, today, month)
    and (every earlier in elapsed(assumptions, today)..assumptions.counted_in.months_until(month) {
      stranded(plan, assumptions, today, earlier) > assumptions.limit
    })
}

// There's something to schedule, and some month from now on is within the limit.
pub spec fn has_safe_month(plan: Plan, assumptions: Assumptions, today: YearMonth) -> Bool {
  has_announced(plan)
    and (any ahead in elapsed(assumptions, today)..=last_month {
      stranded(plan, assumptions, today, ahead) <= assumptions.limit
    })
}

// The same board with one feature at another stage. Its cards may be in any order.
pub spec fn is_moved(before: Plan, after: Plan, id: Int, stage: Stage, today: CountMonth?) -> Bool {
  after.versions == before.versions
    and (every feature in before.features { after.features.has(moved(feature, id, stage, today)) })
    and (every feature in after.features {
      any was in before.features { feature == moved(was, id, stage, today) }
    })
}

// Announcing records the month, going to Off and back keeps it and the date, and keeping a feature
// forgets both.
pub spec fn moved(feature: Feature, id: Int, stage: Stage, today: CountMonth?) -> Feature {
  if feature.id != id { return feature }
  match (feature.stage, stage) {
    (:supported, :announced) => Feature { ..feature, stage, announced_in: today, date: none }
    (:supported, _) | (_, :supported) => Feature {
      ..feature,
      stage,
      announced_in: none,
      date: none,
    }
    else => Feature { ..feature, stage }
  }
}

// The other cards keep their order, and this one is just before `next`, or last if that isn't
// there.
pub spec fn is_put_before(before: Plan, after: Plan, id: Int, next: Int?) -> Bool {
  others = before.features.filter(it => it.id != id)
  at = others.find_where(it => next == it.id) else others.size
  after.features.size == others.size + 1
    and after.features[at].id == id
    and after.features.without(at) == others
}

// The same board with one more version, which is the newest, avoids every retired feature, and has
// no customers yet.
pub spec fn is_released(before: Plan, after: Plan, oldest_phone: PhoneAge) -> Bool {
  release = after.versions.last() else return false
  after.features == before.features
    and after.versions == before.versions + [release]
    and release.oldest_phone == oldest_phone
    and not uses_retired(before, release)
    and customers(release) == 0
    and (every version in before.versions { version.number < release.number })
}

pub spec fn has_update_using(out: [Version], from: Version, age: PhoneAge, id: Int) -> Bool {
  any target in out { is_offered(out, from, age, target) and target.uses.has(id) }
}

// Their version uses the feature, or their update does: today's, or the one before this month.
pub spec fn reaches(plan: Plan, id: Int, version: Version, age: PhoneAge) -> Bool {
  version.uses.has(id)
    or has_update_using(plan.versions, version, age, id)
    or has_update_using(out_at_count(plan), version, age, id)
}

pub spec fn is_off_by(slot: Slot, ahead: Int) -> Bool { slot.ahead is some(goes) and goes <= ahead }

pub spec fn is_reached(
  plan: Plan,
  slots: [Slot],
  ahead: Int,
  version: Version,
  age: PhoneAge,
) -> Bool {
  any slot in slots {
    is_off_by(slot, ahead) and reaches(plan, slot.feature.id, version, age)
  }
}

// Who can update is decided by every retired feature, however late it goes.
pub spec fn is_in(plan: Plan, group: Group, version: Version, age: PhoneAge) -> Bool {
  match group {
    :able => had_way_out(plan, version, age)
    :held => (can_update(plan, version, age) and not had_way_out(plan, version, age))
      or was_exposed(plan, version, age)
    :stuck => (uses_retired(plan, version) and not can_update(plan, version, age))
      or is_exposed(plan, version, age)
  }
}

// A customer counts once, whether one feature that's off reaches them or ten.
pub spec fn reached(plan: Plan, slots: [Slot], ahead: Int, group: Group, version: Version) -> Int {
  PhoneAge.all.sum(age => {
    if is_in(plan, group, version, age) and is_reached(plan, slots, ahead, version, age) {
      Int(version.customers[Int(age)])
    } else {
      0
    }
  })
}

pub spec fn all_reached(plan: Plan, slots: [Slot], ahead: Int, group: Group) -> Int {
  plan.versions.sum(version => reached(plan, slots, ahead, group, version))
}

// A month's figure is `stranded`, taken over just those who are reached by then.
pub spec fn figure(
  plan: Plan,
  assumptions: Assumptions,
  today: YearMonth,
  slots: [Slot],
  ahead: Int,
) -> Int {
  now = elapsed(assumptions, today)
  others = left_after(all_reached(plan, slots, ahead, :able), pace(assumptions), min(ahead, now))
  replacement = if newest_uses_retired(plan) { 0 } else { assumptions.replacement.units }
  start = if newest_at_count_uses_retired(plan) { now } else { 0 }
  left_after(others + all_reached(plan, slots, ahead, :held), pace(assumptions), ahead - now)
    + left_after(all_reached(plan, slots, ahead, :stuck), replacement, ahead - start)
}

// Notice runs from the month of announcement, or from this one if none is recorded.
pub spec fn has_notice_ended(
  assumptions: Assumptions,
  today: YearMonth,
  feature: Feature,
  ahead: Int,
) -> Bool {
  announced = assumptions.counted_in.months_until(feature.announced_in else today)
  assumptions.notice == 0 or announced + assumptions.notice <= ahead
}

// A date that has passed counts as this month.
pub spec fn due(assumptions: Assumptions, today: YearMonth, date: YearMonth) -> Int {
  assumptions.counted_in.months_until(if date < today { today } else { date })
}

pub spec fn is_dated(feature: Feature) -> Bool {
  feature.stage == :announced and feature.date is not none
}

pub spec fn is_undated(feature: Feature) -> Bool {
  feature.stage == :announced and feature.date is none
}

// What's off already, and what has a date.
pub spec fn fixed(plan: Plan, assumptions: Assumptions, today: YearMonth) -> [Slot] {
  plan.features.filter(it => it.stage == :off or is_dated(it)).map(feature => Slot {
    feature,
    ahead: if feature.stage == :announced and feature.date is some(date) {
      due(assumptions, today, date)
    } else {
      0
    },
  })
}

// Going in this month would keep it and all later ones within the limit, counting what's `placed`.
pub spec fn fits(
  plan: Plan,
  assumptions: Assumptions,
  today: YearMonth,
  placed: [Slot],
  feature: Feature,
  ahead: Int,
) -> Bool {
  elapsed(assumptions, today) <= ahead <= last_month
    and has_notice_ended(assumptions, today, feature, ahead)
    and (every later in ahead..=last_month {
      figure(plan, assumptions, today, placed + [Slot { feature, ahead }], later)
        <= assumptions.limit
    })
}

// The slot has the first month that fits, and has none only if none does.
pub spec fn is_earliest(
  plan: Plan,
  assumptions: Assumptions,
  today: YearMonth,
  placed: [Slot],
  slot: Slot,
) -> Bool {
  (if slot.ahead is some(ahead) { fits(plan, assumptions, today, placed, slot.feature, ahead) })
    and (every earlier in 0..=last_month {
      is_off_by(slot, earlier) or not fits(plan, assumptions, today, placed, slot.feature, earlier)
    })
}

// What's fixed is placed first, and then the other announced cards from the top of the column down.
pub spec fn is_schedule(
  plan: Plan,
  assumptions: Assumptions,
  today: YearMonth,
  slots: [Slot],
) -> Bool {
  (first, rest) = (fixed(plan, assumptions, today), plan.features.filter(it => is_undated(it)))
  slots.size == first.size + rest.size
    and slots[..first.size] == first
    and (every at in first.size..slots.size {
      slots[at].feature == rest[at - first.size]
        and is_earliest(plan, assumptions, today, slots[..at], slots[at])
    })
}

// A date that counts as this month holds, when the features go as in `slots`.
pub spec fn holds(
  plan: Plan,
  assumptions: Assumptions,
  today: YearMonth,
  slots: [Slot],
  feature: Feature,
  ahead: Int,
) -> Bool {
  0 <= ahead <= last_month
    and has_notice_ended(assumptions, today, feature, ahead)
    and figure(plan, assumptions, today, slots, ahead) <= assumptions.limit
}

// Only what's fixed can put a date at risk, since the other cards are placed around it.
pub spec fn dates_hold(plan: Plan, assumptions: Assumptions, today: YearMonth) -> Bool {
  every feature in plan.features {
    if feature.stage == :announced and feature.date is some(date) {
      holds(
        plan,
        assumptions,
        today,
        fixed(plan, assumptions, today),
        feature,
        due(assumptions, today, date),
      )
    }
  }
}

// By this month every date has come and every notice has ended, and all that's announced could be
// off within the limit.
pub spec fn could_finish(
  plan: Plan,
  assumptions: Assumptions,
  today: YearMonth,
  ahead: Int,
) -> Bool {
  elapsed(assumptions, today) <= ahead <= last_month
    and (every later in ahead..=last_month {
      stranded(plan, assumptions, today, later) <= assumptions.limit
    })
    and (every feature in plan.features {
      if feature.stage == :announced {
        has_notice_ended(assumptions, today, feature, ahead)
          and (if feature.date is some(date) { due(assumptions, today, date) <= ahead })
      }
    })
}

// When the headline is a month, and which. The order of the cards turns out to make no difference.
pub spec fn has_finish(plan: Plan, assumptions: Assumptions, today: YearMonth) -> Bool {
  has_announced(plan)
    and dates_hold(plan, assumptions, today)
    and could_finish(plan, assumptions, today, last_month)
}

pub spec fn is_finish(
  plan: Plan,
  assumptions: Assumptions,
  today: YearMonth,
  month: YearMonth,
) -> Bool {
  ahead = assumptions.counted_in.months_until(month)
  has_finish(plan, assumptions, today)
    and could_finish(plan, assumptions, today, ahead)
    and (every earlier in 0..ahead { not could_finish(plan, assumptions, today, earlier) })
}

// The group is affected, or would be by its update.
pub spec fn has_line(plan: Plan, version: Version, age: PhoneAge) -> Bool {
  version.customers[Int(age)] > 0
    and (uses_retired(plan, version) or is_exposed(plan, version, age))
}

// Their own version is off, or nothing is wrong with it and their update is off.
pub spec fn is_cut_off_already(plan: Plan, version: Version, age: PhoneAge) -> Bool {
  uses_off(plan, version)
    or (not uses_retired(plan, version)
      and (any target in plan.versions {
        is_offered(plan.versions, version, age, target) and uses_off(plan, target)
      }))
}

// Their version uses the feature, or their update does and isn't off yet.
pub spec fn would_cut_off(plan: Plan, feature: Feature, version: Version, age: PhoneAge) -> Bool {
  version.uses.has(feature.id)
    or (any target in plan.versions {
      is_offered(plan.versions, version, age, target)
        and target.uses.has(feature.id)
        and not uses_off(plan, target)
    })
}
