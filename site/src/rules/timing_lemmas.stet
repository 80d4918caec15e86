// Facts about a schedule's definitions in promises.stet.
import time { YearMonth }
import ./assumptions { Assumptions }
import ./lemmas
import ./phones { PhoneAge }
import ./plan { Feature, Plan }
import ./promises {
  able_at_count, able_to_update, affected, all_able_at_count, all_exposed, all_once_exposed,
  all_reached, all_stuck, could_finish, dates_hold, due, elapsed, exposed, figure, fits, fixed,
  has_announced, has_finish, has_notice_ended, holds, is_dated, is_earliest, is_finish, is_in,
  is_off_by, is_reached, is_schedule, is_undated, last_month, left_after, needing_release,
  newest_at_count_uses_retired, newest_uses_retired, once_exposed, pace, reached, stranded,
}
import ./timeline { Group, Slot }
import ./version { Version }

pub spec fn has_off(slots: [Slot], id: Int, ahead: Int) -> Bool {
  any slot in slots { slot.feature.id == id and is_off_by(slot, ahead) }
}

// All that's off by this month in `fewer` is off by then in `more` too.
pub spec fn is_covered(fewer: [Slot], more: [Slot], ahead: Int) -> Bool {
  every slot in fewer {
    if is_off_by(slot, ahead) { has_off(more, slot.feature.id, ahead) }
  }
}

spec fn is_all_off(plan: Plan, slots: [Slot], ahead: Int) -> Bool {
  every feature in plan.features {
    if feature.stage != :supported { has_off(slots, feature.id, ahead) }
  }
}

pub spec fn projected(
  plan: Plan,
  assumptions: Assumptions,
  today: YearMonth,
  ahead: Int,
  able: Int,
  held: Int,
  stuck: Int,
) -> Int {
  now = elapsed(assumptions, today)
  replacement = if newest_uses_retired(plan) { 0 } else { assumptions.replacement.units }
  start = if newest_at_count_uses_retired(plan) { now } else { 0 }
  left_after(
    left_after(able, pace(assumptions), min(ahead, now)) + held,
    pace(assumptions),
    ahead - now,
  ) + left_after(stuck, replacement, ahead - start)
}

proof fn reaching_more(plan: Plan, fewer: [Slot], more: [Slot], ahead: Int, group: Group) {
  require is_covered(fewer, more, ahead)
  claim 0 <= all_reached(plan, fewer, ahead, group) <= all_reached(plan, more, ahead, group)

  prove every version in plan.versions {
    0 <= reached(plan, fewer, ahead, group, version) <= reached(plan, more, ahead, group, version)
  } by {
    prove every age: PhoneAge {
      if is_reached(plan, fewer, ahead, version, age) {
        is_reached(plan, more, ahead, version, age)
      }
    }
  }
}

proof fn larger_groups_strand_more(
  plan: Plan,
  assumptions: Assumptions,
  today: YearMonth,
  ahead: Int,
  able: Int,
  held: Int,
  stuck: Int,
  more_able: Int,
  more_held: Int,
  more_stuck: Int,
) {
  require 0 <= able <= more_able and 0 <= held <= more_held and 0 <= stuck <= more_stuck
  claim projected(plan, assumptions, today, ahead, able, held, stuck)
    <= projected(plan, assumptions, today, ahead, more_able, more_held, more_stuck)

  (now, rate) = (elapsed(assumptions, today), pace(assumptions))
  lemmas.larger_group_leaves_more(able, more_able, rate, min(ahead, now))
  lemmas.larger_group_leaves_more(
    left_after(able, rate, min(ahead, now)) + held,
    left_after(more_able, rate, min(ahead, now)) + more_held,
    rate,
    ahead - now,
  )
  replacement = if newest_uses_retired(plan) { 0 } else { assumptions.replacement.units }
  start = if newest_at_count_uses_retired(plan) { now } else { 0 }
  lemmas.larger_group_leaves_more(stuck, more_stuck, replacement, ahead - start)
}

pub proof fn more_off_strands_more(
  plan: Plan,
  assumptions: Assumptions,
  today: YearMonth,
  fewer: [Slot],
  more: [Slot],
  ahead: Int,
) {
  require is_covered(fewer, more, ahead)
  claim figure(plan, assumptions, today, fewer, ahead)
    <= figure(plan, assumptions, today, more, ahead)

  // Each of the three groups is at least as large.
  reaching_more(plan, fewer, more, ahead, :able)
  reaching_more(plan, fewer, more, ahead, :held)
  reaching_more(plan, fewer, more, ahead, :stuck)
  larger_groups_strand_more(
    plan,
    assumptions,
    today,
    ahead,
    all_reached(plan, fewer, ahead, :able),
    all_reached(plan, fewer, ahead, :held),
    all_reached(plan, fewer, ahead, :stuck),
    all_reached(plan, more, ahead, :able),
    all_reached(plan, more, ahead, :held),
    all_reached(plan, more, ahead, :stuck),
  )
}

// From the month that a feature goes, it doesn't matter which month that was.
proof fn once_off_is_off(
  plan: Plan,
  assumptions: Assumptions,
  today: YearMonth,
  placed: [Slot],
  a: Slot,
  b: Slot,
  ahead: Int,
) {
  require a.feature == b.feature and is_off_by(a, ahead) and is_off_by(b, ahead)
  claim figure(plan, assumptions, today, placed + [a], ahead)
    == figure(plan, assumptions, today, placed + [b], ahead)

  more_off_strands_more(plan, assumptions, today, placed + [a], placed + [b], ahead)
  more_off_strands_more(plan, assumptions, today, placed + [b], placed + [a], ahead)
}

pub proof fn fitting_is_staying_within(
  plan: Plan,
  assumptions: Assumptions,
  today: YearMonth,
  placed: [Slot],
  feature: Feature,
  figures: [Int],
  ahead: Int,
) {
  require figures.size == last_month + 1 and 0 <= ahead <= last_month
  require every month, total in figures {
    total == figure(plan, assumptions, today, placed + [Slot { feature, ahead: 0 }], month)
  }

  claim fits(plan, assumptions, today, placed, feature, ahead)
    == (elapsed(assumptions, today) <= ahead
      and has_notice_ended(assumptions, today, feature, ahead)
      and (every later in ahead..figures.size { figures[later] <= assumptions.limit }))

  prove every later in ahead..=last_month {
    figure(plan, assumptions, today, placed + [Slot { feature, ahead }], later) == figures[later]
  } by {
    once_off_is_off(
      plan,
      assumptions,
      today,
      placed,
      Slot { feature, ahead },
      Slot { feature, ahead: 0 },
      later,
    )
  }
}

spec fn members(plan: Plan, group: Group, version: Version) -> Int {
  PhoneAge.all.sum(age => if is_in(plan, group, version, age) {
    Int(version.customers[Int(age)])
  } else {
    0
  })
}

spec fn all_members(plan: Plan, group: Group) -> Int {
  plan.versions.sum(version => members(plan, group, version))
}

proof fn groups_of_a_version(plan: Plan, version: Version) {
  claim members(plan, :able, version) == able_at_count(plan, version)
  claim members(plan, :held, version)
    == able_to_update(plan, version) - able_at_count(plan, version) + once_exposed(plan, version)
  claim members(plan, :stuck, version)
    == affected(plan, version) - able_to_update(plan, version) + exposed(plan, version)
}

proof fn groups_are_the_forecasts(plan: Plan) {
  claim all_members(plan, :able) == all_able_at_count(plan)
  claim all_members(plan, :held) == needing_release(plan) + all_once_exposed(plan)
  claim all_members(plan, :stuck) == all_stuck(plan) + all_exposed(plan)

  prove every version in plan.versions {
    members(plan, :able, version) == able_at_count(plan, version)
      and members(plan, :held, version)
        == able_to_update(plan, version)
          - able_at_count(plan, version)
          + once_exposed(plan, version)
      and members(plan, :stuck, version)
        == affected(plan, version) - able_to_update(plan, version) + exposed(plan, version)
  } by {
    groups_of_a_version(plan, version)
  }
}

proof fn a_member_is_reached(
  plan: Plan,
  slots: [Slot],
  ahead: Int,
  group: Group,
  version: Version,
  age: PhoneAge,
) {
  require is_all_off(plan, slots, ahead) and is_in(plan, group, version, age)
  claim is_reached(plan, slots, ahead, version, age)
}

pub proof fn reached_are_members(plan: Plan, slots: [Slot], ahead: Int, group: Group) {
  claim 0 <= all_reached(plan, slots, ahead, group) <= all_members(plan, group)
  claim if is_all_off(plan, slots, ahead) {
    all_reached(plan, slots, ahead, group) == all_members(plan, group)
  }

  prove every version in plan.versions {
    0 <= reached(plan, slots, ahead, group, version) <= members(plan, group, version)
  }

  if is_all_off(plan, slots, ahead) {
    prove every version in plan.versions {
      reached(plan, slots, ahead, group, version) == members(plan, group, version)
    } by {
      prove every age: PhoneAge {
        if is_in(plan, group, version, age) { is_reached(plan, slots, ahead, version, age) }
      } by {
        a_member_is_reached(plan, slots, ahead, group, version, age)
      }
    }
  }
}

// A figure is never above the chart's bar, and is that bar once every retired feature is off.
pub proof fn figure_is_part_of_the_forecast(
  plan: Plan,
  assumptions: Assumptions,
  today: YearMonth,
  slots: [Slot],
  ahead: Int,
) {
  claim figure(plan, assumptions, today, slots, ahead) <= stranded(plan, assumptions, today, ahead)
  claim if is_all_off(plan, slots, ahead) {
    figure(plan, assumptions, today, slots, ahead) == stranded(plan, assumptions, today, ahead)
  }

  groups_are_the_forecasts(plan)
  reached_are_members(plan, slots, ahead, :able)
  reached_are_members(plan, slots, ahead, :held)
  reached_are_members(plan, slots, ahead, :stuck)
  larger_groups_strand_more(
    plan,
    assumptions,
    today,
    ahead,
    all_reached(plan, slots, ahead, :able),
    all_reached(plan, slots, ahead, :held),
    all_reached(plan, slots, ahead, :stuck),
    all_members(plan, :able),
    all_members(plan, :held),
    all_members(plan, :stuck),
  )
}

proof fn time_leaves_fewer(start: Int, per_thousand: Int, months: Int, later: Int) {
  require start >= 0 and 0 <= per_thousand <= 1000 and months <= later
  decreases later - months
  claim left_after(start, per_thousand, later) <= left_after(start, per_thousand, months)

  if months < later { time_leaves_fewer(start, per_thousand, months, later - 1) }
}

proof fn forecast_never_rises(
  plan: Plan,
  assumptions: Assumptions,
  today: YearMonth,
  ahead: Int,
  later: Int,
) {
  require elapsed(assumptions, today) <= ahead <= later
  claim stranded(plan, assumptions, today, later) <= stranded(plan, assumptions, today, ahead)

  groups_are_the_forecasts(plan)
  reached_are_members(plan, [], 0, :able)
  reached_are_members(plan, [], 0, :held)
  reached_are_members(plan, [], 0, :stuck)
  (now, rate) = (elapsed(assumptions, today), pace(assumptions))
  time_leaves_fewer(
    left_after(all_members(plan, :able), rate, now) + all_members(plan, :held),
    rate,
    ahead - now,
    later - now,
  )
  replacement = if newest_uses_retired(plan) { 0 } else { assumptions.replacement.units }
  start = if newest_at_count_uses_retired(plan) { now } else { 0 }
  time_leaves_fewer(all_members(plan, :stuck), replacement, ahead - start, later - start)
}

// Among the first `count` slots, if a suggested one is off by a month, that month is within the
// limit. If none is, the figure is that of what's fixed.
proof fn suggestions_keep_the_limit_so_far(
  plan: Plan,
  assumptions: Assumptions,
  today: YearMonth,
  slots: [Slot],
  first: Int,
  count: Int,
  ahead: Int,
) {
  require 0 <= first <= count <= slots.size and ahead <= last_month
  require every at in first..slots.size {
    is_earliest(plan, assumptions, today, slots[..at], slots[at])
  }

  decreases count
  claim if any at in first..count { is_off_by(slots[at], ahead) } {
    figure(plan, assumptions, today, slots[..count], ahead) <= assumptions.limit
  } else {
    figure(plan, assumptions, today, slots[..count], ahead)
      <= figure(plan, assumptions, today, slots[..first], ahead)
  }

  if count > first {
    suggestions_keep_the_limit_so_far(plan, assumptions, today, slots, first, count - 1, ahead)
    (placed, slot) = (slots[..count - 1], slots[count - 1])
    prove slots[..count] == placed + [slot]
    if not is_off_by(slot, ahead) {
      more_off_strands_more(plan, assumptions, today, slots[..count], placed, ahead)
    }
  }
}

// The feature could go in this month, even if all the others went too.
pub spec fn has_room(
  plan: Plan,
  assumptions: Assumptions,
  today: YearMonth,
  feature: Feature,
  ahead: Int,
) -> Bool {
  elapsed(assumptions, today) <= ahead <= last_month
    and has_notice_ended(assumptions, today, feature, ahead)
    and (every later in ahead..=last_month {
      stranded(plan, assumptions, today, later) <= assumptions.limit
    })
}

// What a schedule says of each slot, without saying where in the order it is.
pub spec fn is_sound(
  plan: Plan,
  assumptions: Assumptions,
  today: YearMonth,
  slots: [Slot],
  slot: Slot,
) -> Bool {
  plan.features.has(slot.feature) and match (slot.feature.stage, slot.feature.date) {
    (:supported, _) => false
    (:off, _) => slot.ahead == 0
    (:announced, some(date)) => slot.ahead == due(assumptions, today, date)
    (:announced, none) => (if slot.ahead is some(ahead) {
      elapsed(assumptions, today) <= ahead <= last_month
        and has_notice_ended(assumptions, today, slot.feature, ahead)
        and (every later in ahead..=last_month {
          figure(plan, assumptions, today, slots, later) <= assumptions.limit
        })
    })
      and (every ahead in 0..=last_month {
        if has_room(plan, assumptions, today, slot.feature, ahead) { is_off_by(slot, ahead) }
      })
  }
}

proof fn fits_if_all_could_be_off(
  plan: Plan,
  assumptions: Assumptions,
  today: YearMonth,
  placed: [Slot],
  feature: Feature,
  ahead: Int,
) {
  require has_room(plan, assumptions, today, feature, ahead)
  claim fits(plan, assumptions, today, placed, feature, ahead)

  prove every later in ahead..=last_month {
    figure(plan, assumptions, today, placed + [Slot { feature, ahead }], later) <= assumptions.limit
  } by {
    figure_is_part_of_the_forecast(
      plan,
      assumptions,
      today,
      placed + [Slot { feature, ahead }],
      later,
    )
  }
}

proof fn slot_is_sound(
  plan: Plan,
  assumptions: Assumptions,
  today: YearMonth,
  slots: [Slot],
  at: Int,
) {
  require is_schedule(plan, assumptions, today, slots) and 0 <= at < slots.size
  claim is_sound(plan, assumptions, today, slots, slots[at])

  first = fixed(plan, assumptions, today).size
  slot = slots[at]
  if at >= first {
    prove every later in 0..=last_month {
      if is_off_by(slot, later) {
        figure(plan, assumptions, today, slots, later) <= assumptions.limit
      }
    } by {
      suggestions_keep_the_limit_so_far(plan, assumptions, today, slots, first, slots.size, later)
    }

    prove every ahead in 0..=last_month {
      if has_room(plan, assumptions, today, slot.feature, ahead) { is_off_by(slot, ahead) }
    } by {
      fits_if_all_could_be_off(plan, assumptions, today, slots[..at], slot.feature, ahead)
    }
  }
}

// The suggested months never put a date at risk, and never rescue one.
proof fn only_the_fixed_matter(
  plan: Plan,
  assumptions: Assumptions,
  today: YearMonth,
  slots: [Slot],
  ahead: Int,
) {
  require is_schedule(plan, assumptions, today, slots) and ahead <= last_month
  claim (figure(plan, assumptions, today, slots, ahead) <= assumptions.limit)
    == (figure(plan, assumptions, today, fixed(plan, assumptions, today), ahead)
      <= assumptions.limit)

  first = fixed(plan, assumptions, today).size
  suggestions_keep_the_limit_so_far(plan, assumptions, today, slots, first, slots.size, ahead)
  more_off_strands_more(plan, assumptions, today, slots[..first], slots, ahead)
}

pub spec fn are_sound(
  plan: Plan,
  assumptions: Assumptions,
  today: YearMonth,
  slots: [Slot],
) -> Bool {
  (every slot in slots { is_sound(plan, assumptions, today, slots, slot) })
    and (every feature in plan.features {
      if feature.stage != :supported {
        any slot in slots { slot.feature == feature }
      }
    })
    and (every ahead in 0..=last_month {
      (figure(plan, assumptions, today, slots, ahead) <= assumptions.limit)
        == (figure(plan, assumptions, today, fixed(plan, assumptions, today), ahead)
          <= assumptions.limit)
    })
}

pub proof fn schedule_is_sound(
  plan: Plan,
  assumptions: Assumptions,
  today: YearMonth,
  slots: [Slot],
) {
  require is_schedule(plan, assumptions, today, slots)
  claim are_sound(plan, assumptions, today, slots)

  prove every at in 0..slots.size { is_sound(plan, assumptions, today, slots, slots[at]) } by {
    slot_is_sound(plan, assumptions, today, slots, at)
  }

  prove every ahead in 0..=last_month {
    (figure(plan, assumptions, today, slots, ahead) <= assumptions.limit)
      == (figure(plan, assumptions, today, fixed(plan, assumptions, today), ahead)
        <= assumptions.limit)
  } by {
    only_the_fixed_matter(plan, assumptions, today, slots, ahead)
  }
}

// If the dates hold and every card has a month, the last of those is the first that could be.
pub proof fn last_month_is_the_finish(
  plan: Plan,
  assumptions: Assumptions,
  today: YearMonth,
  slots: [Slot],
  last: Slot,
  ahead: Int,
) {
  require are_sound(plan, assumptions, today, slots) and dates_hold(plan, assumptions, today)
  require slots.has(last) and last.feature.stage == :announced and last.ahead == ahead
  require every slot in slots {
    if slot.feature.stage == :announced { is_off_by(slot, ahead) }
  }

  claim could_finish(plan, assumptions, today, ahead)
    and could_finish(plan, assumptions, today, last_month)
  claim every earlier in 0..ahead { not could_finish(plan, assumptions, today, earlier) }

  prove is_sound(plan, assumptions, today, slots, last)
  prove elapsed(assumptions, today) <= ahead <= last_month
  prove figure(plan, assumptions, today, slots, ahead) <= assumptions.limit

  // Everything is off by the last month, so its figure is the whole forecast's.
  prove is_all_off(plan, slots, ahead)

  figure_is_part_of_the_forecast(plan, assumptions, today, slots, ahead)
  prove every later in ahead..=last_month {
    stranded(plan, assumptions, today, later) <= assumptions.limit
  } by {
    forecast_never_rises(plan, assumptions, today, ahead, later)
  }

  prove every slot in slots {
    if slot.feature.stage == :announced {
      has_notice_ended(assumptions, today, slot.feature, ahead)
        and (if slot.feature.date is some(date) { due(assumptions, today, date) <= ahead })
    }
  }
}

// The limit alone decides the finish, if there's no notice and there are no dates.
pub proof fn finish_is_the_first_safe(plan: Plan, assumptions: Assumptions, today: YearMonth) {
  require assumptions.notice == 0
  require every feature in plan.features { not is_dated(feature) }
  claim dates_hold(plan, assumptions, today)
  claim has_finish(plan, assumptions, today) == promises.has_safe_month(plan, assumptions, today)
  claim every month: YearMonth {
    if is_finish(plan, assumptions, today, month) {
      promises.is_first_safe(plan, assumptions, today, month)
    }
  }

  prove every ahead in elapsed(assumptions, today)..=last_month {
    every later in ahead..=last_month {
      stranded(plan, assumptions, today, later) <= stranded(plan, assumptions, today, ahead)
    }
  } by {
    forecast_never_rises(plan, assumptions, today, ahead, later)
  }

  prove every ahead in elapsed(assumptions, today)..=last_month {
    could_finish(plan, assumptions, today, ahead)
      == (stranded(plan, assumptions, today, ahead) <= assumptions.limit)
  }
}

// If the limit would let everything go, only its notice can leave a card with no month.
pub proof fn only_notice_is_in_the_way(
  plan: Plan,
  assumptions: Assumptions,
  today: YearMonth,
  slots: [Slot],
  slot: Slot,
) {
  require is_sound(plan, assumptions, today, slots, slot) and slot.ahead is none
  require promises.has_safe_month(plan, assumptions, today)
  claim not has_notice_ended(assumptions, today, slot.feature, last_month)

  prove every ahead in elapsed(assumptions, today)..=last_month {
    stranded(plan, assumptions, today, last_month) <= stranded(plan, assumptions, today, ahead)
  } by {
    forecast_never_rises(plan, assumptions, today, ahead, last_month)
  }
}

// The two boards get the same month for their headline, or neither gets one.
pub spec fn finish_alike(a: Plan, b: Plan, assumptions: Assumptions, today: YearMonth) -> Bool {
  has_finish(a, assumptions, today) == has_finish(b, assumptions, today)
    and (every month: YearMonth {
      is_finish(a, assumptions, today, month) == is_finish(b, assumptions, today, month)
    })
}

spec fn have_same_cards(a: Plan, b: Plan) -> Bool {
  (every feature in a.features { b.features.has(feature) })
    and (every feature in b.features { a.features.has(feature) })
}

// On both boards, this version's customers are in the same groups, and the same retired features
// reach them.
spec fn cohorts_agree(a: Plan, b: Plan, version: Version) -> Bool {
  every age: PhoneAge {
    (every group: Group {
      is_in(a, group, version, age) == is_in(b, group, version, age)
    })
      and (every feature in a.features {
        if feature.stage != :supported {
          promises.reaches(a, feature.id, version, age)
            == promises.reaches(b, feature.id, version, age)
        }
      })
  }
}

proof fn same_cards_same_fixed(a: Plan, b: Plan, assumptions: Assumptions, today: YearMonth) {
  require every feature in a.features { b.features.has(feature) }
  claim every slot in fixed(a, assumptions, today) {
    fixed(b, assumptions, today).has(slot)
      and a.features.has(slot.feature)
      and slot.feature.stage != :supported
  }
}

proof fn same_cohorts_same_reached(
  a: Plan,
  b: Plan,
  a_slots: [Slot],
  b_slots: [Slot],
  ahead: Int,
  group: Group,
  version: Version,
) {
  require cohorts_agree(a, b, version)
  require every slot in a_slots {
    b_slots.has(slot) and a.features.has(slot.feature) and slot.feature.stage != :supported
  }

  require every slot in b_slots { a_slots.has(slot) }
  claim reached(a, a_slots, ahead, group, version) == reached(b, b_slots, ahead, group, version)

  prove every age: PhoneAge {
    is_reached(a, a_slots, ahead, version, age) == is_reached(b, b_slots, ahead, version, age)
  }
}

// The boards have the same customers, who are those of `counted`.
proof fn same_cohorts_same_figure(
  a: Plan,
  b: Plan,
  counted: [Version],
  assumptions: Assumptions,
  today: YearMonth,
  ahead: Int,
) {
  require lemmas.are_alike(a, b) and have_same_cards(a, b)
  require has_only(a, counted) and has_only(b, counted)
  require every version in counted { cohorts_agree(a, b, version) }
  claim figure(a, assumptions, today, fixed(a, assumptions, today), ahead)
    == figure(b, assumptions, today, fixed(b, assumptions, today), ahead)

  (a_slots, b_slots) = (fixed(a, assumptions, today), fixed(b, assumptions, today))
  same_cards_same_fixed(a, b, assumptions, today)
  same_cards_same_fixed(b, a, assumptions, today)
  prove every group: Group {
    all_reached(a, a_slots, ahead, group) == all_reached(b, b_slots, ahead, group)
  } by {
    only_the_counted_are_reached(a, counted, a_slots, ahead, group)
    only_the_counted_are_reached(b, counted, b_slots, ahead, group)
    prove every version in counted {
      reached(a, a_slots, ahead, group, version) == reached(b, b_slots, ahead, group, version)
    } by {
      same_cohorts_same_reached(a, b, a_slots, b_slots, ahead, group, version)
    }
  }
}

// The board has these versions, and perhaps a release that nobody is on.
spec fn has_only(plan: Plan, counted: [Version]) -> Bool {
  plan.versions == counted
    or (plan.versions.last() is some(release)
      and plan.versions == counted + [release]
      and promises.customers(release) == 0)
}

proof fn only_the_counted_are_reached(
  plan: Plan,
  counted: [Version],
  slots: [Slot],
  ahead: Int,
  group: Group,
) {
  require has_only(plan, counted)
  claim all_reached(plan, slots, ahead, group)
    == counted.sum(version => reached(plan, slots, ahead, group, version))
}

proof fn same_cohorts_same_finish(
  a: Plan,
  b: Plan,
  counted: [Version],
  assumptions: Assumptions,
  today: YearMonth,
) {
  require lemmas.are_alike(a, b) and have_same_cards(a, b)
  require has_only(a, counted) and has_only(b, counted)
  require every version in counted { cohorts_agree(a, b, version) }
  claim finish_alike(a, b, assumptions, today)

  prove every ahead in 0..=last_month {
    figure(a, assumptions, today, fixed(a, assumptions, today), ahead)
      == figure(b, assumptions, today, fixed(b, assumptions, today), ahead)
  } by {
    same_cohorts_same_figure(a, b, counted, assumptions, today, ahead)
  }

  prove dates_hold(a, assumptions, today) == dates_hold(b, assumptions, today)
  prove every ahead in 0..=last_month {
    stranded(a, assumptions, today, ahead) == stranded(b, assumptions, today, ahead)
  }

  prove every ahead in 0..=last_month {
    could_finish(a, assumptions, today, ahead) == could_finish(b, assumptions, today, ahead)
  }
}

proof fn same_offers_same_groups(a: Plan, b: Plan, version: Version) {
  require promises.uses_retired(a, version) == promises.uses_retired(b, version)
  require lemmas.offers_agree(a, a.versions, b, b.versions, version)
  require lemmas.offers_agree(a, promises.out_at_count(a), b, promises.out_at_count(b), version)
  claim every age: PhoneAge {
    every group: Group {
      is_in(a, group, version, age) == is_in(b, group, version, age)
    }
  }
}

// Where a kept card lands makes no difference to the headline's month.
pub proof fn kept_boards_finish_alike(
  before: Plan,
  a: Plan,
  b: Plan,
  id: Int,
  assumptions: Assumptions,
  today: YearMonth,
) {
  require promises.is_moved(before, a, id, :supported, none)
    and promises.is_moved(before, b, id, :supported, none)
  claim finish_alike(a, b, assumptions, today)

  lemmas.card_order_is_ignored(before, a, b, id, :supported, none)
  prove have_same_cards(a, b)
  prove every version in a.versions {
    promises.uses_retired(a, version) == promises.uses_retired(b, version)
  }

  prove every version in a.versions { cohorts_agree(a, b, version) } by {
    lemmas.same_retirements_same_offers(a, b, promises.out_at_count(a), version)
  }

  same_cohorts_same_finish(a, b, a.versions, assumptions, today)
}

proof fn updates_after_release(
  before: Plan,
  after: Plan,
  oldest_phone: PhoneAge,
  version: Version,
  age: PhoneAge,
  feature: Feature,
) {
  require promises.is_released(before, after, oldest_phone) and before.versions.has(version)
  require before.features.has(feature) and feature.stage != :supported
  claim promises.has_update_using(after.versions, version, age, feature.id)
    == (Int(age) > Int(oldest_phone)
      and promises.has_update_using(before.versions, version, age, feature.id))
}

proof fn released_cohorts_agree(
  before: Plan,
  a: Plan,
  b: Plan,
  oldest_phone: PhoneAge,
  version: Version,
) {
  require promises.is_released(before, a, oldest_phone)
    and promises.is_released(before, b, oldest_phone)
  require before.versions.has(version)
  claim cohorts_agree(a, b, version)

  lemmas.figures_after_release(before, a, oldest_phone)
  lemmas.figures_after_release(before, b, oldest_phone)
  lemmas.offers_after_release(before, a, oldest_phone, version)
  lemmas.offers_after_release(before, b, oldest_phone, version)
  lemmas.same_retirements_same_offers(a, b, promises.out_at_count(before), version)
  same_offers_same_groups(a, b, version)
  prove every age: PhoneAge {
    every feature in a.features {
      if feature.stage != :supported {
        promises.has_update_using(a.versions, version, age, feature.id)
          == promises.has_update_using(b.versions, version, age, feature.id)
      }
    }
  } by {
    updates_after_release(before, a, oldest_phone, version, age, feature)
    updates_after_release(before, b, oldest_phone, version, age, feature)
  }
}

// Nor does a release's number, or which supported features it uses.
pub proof fn released_boards_finish_alike(
  before: Plan,
  a: Plan,
  b: Plan,
  oldest_phone: PhoneAge,
  assumptions: Assumptions,
  today: YearMonth,
) {
  require promises.is_released(before, a, oldest_phone)
    and promises.is_released(before, b, oldest_phone)
  claim finish_alike(a, b, assumptions, today) and all_stuck(a) == all_stuck(b)

  lemmas.releases_are_alike(before, a, b, oldest_phone)
  prove every version in before.versions { cohorts_agree(a, b, version) } by {
    released_cohorts_agree(before, a, b, oldest_phone, version)
  }

  same_cohorts_same_finish(a, b, before.versions, assumptions, today)
}
