// Steps for the proofs in schedule.stet: placing the cards one by one keeps the limit, and ends in
// the first month that could be the last.
import time { YearMonth }
import ../assumptions { Assumptions }
import ../plan { Feature, Plan }
import ../promises {
  could_finish, dates_hold, due, elapsed, figure, fits, fixed, has_finish, has_notice_ended,
  has_safe_month, is_dated, is_earliest, is_finish, is_first_safe, is_off_by, is_schedule,
  last_month, stranded,
}
import ../timeline { Slot }
import ./figure_lemmas
import ./forecast_lemmas

pub proof fn fitting_is_staying_within(
  plan: Plan,
  assumptions: Assumptions,
  today: YearMonth,
  placed: [Slot],
  feature: Feature,
  figures: [Int],
  ahead: Int,
) {
  require figures.size == last_month + 1 and 0 <= ahead <= last_month
  require every month, total in figures {
    total == figure(plan, assumptions, today, placed + [Slot { feature, ahead: 0 }], month)
  }

  claim fits(plan, assumptions, today, placed, feature, ahead)
    == (elapsed(assumptions, today) <= ahead
      and has_notice_ended(assumptions, today, feature, ahead)
      and (every later in ahead..figures.size { figures[later] <= assumptions.limit }))

  prove every later in ahead..=last_month {
    figure(plan, assumptions, today, placed + [Slot { feature, ahead }], later) == figures[later]
  } by {
    figure_lemmas.once_off_is_off(
      plan,
      assumptions,
      today,
      placed,
      Slot { feature, ahead },
      Slot { feature, ahead: 0 },
      later,
    )
  }
}

// Among the first `count` slots, if a suggested one is off by a month, that month is within the
// limit. If none is, the figure is that of what's fixed.
proof fn suggestions_keep_the_limit_so_far(
  plan: Plan,
  assumptions: Assumptions,
  today: YearMonth,
  slots: [Slot],
  first: Int,
  count: Int,
  ahead: Int,
) {
  require 0 <= first <= count <= slots.size and ahead <= last_month
  require every at in first..slots.size {
    is_earliest(plan, assumptions, today, slots[..at], slots[at])
  }

  decreases count
  claim if any at in first..count { is_off_by(slots[at], ahead) } {
    figure(plan, assumptions, today, slots[..count], ahead) <= assumptions.limit
  } else {
    figure(plan, assumptions, today, slots[..count], ahead)
      <= figure(plan, assumptions, today, slots[..first], ahead)
  }

  if count > first {
    suggestions_keep_the_limit_so_far(plan, assumptions, today, slots, first, count - 1, ahead)
    (placed, slot) = (slots[..count - 1], slots[count - 1])
    if not is_off_by(slot, ahead) {
      figure_lemmas.more_off_strands_more(plan, assumptions, today, slots[..count], placed, ahead)
    }
  }
}

// The feature could go in this month, even if all the others went too.
pub spec fn has_room(
  plan: Plan,
  assumptions: Assumptions,
  today: YearMonth,
  feature: Feature,
  ahead: Int,
) -> Bool {
  elapsed(assumptions, today) <= ahead <= last_month
    and has_notice_ended(assumptions, today, feature, ahead)
    and (every later in ahead..=last_month {
      stranded(plan, assumptions, today, later) <= assumptions.limit
    })
}

// What a schedule says of each slot, without saying where in the order it is.
pub spec fn is_sound(
  plan: Plan,
  assumptions: Assumptions,
  today: YearMonth,
  slots: [Slot],
  slot: Slot,
) -> Bool {
  plan.features.has(slot.feature) and match (slot.feature.stage, slot.feature.date) {
    (:supported, _) => false
    (:off, _) => slot.ahead == 0
    (:announced, some(date)) => slot.ahead == due(assumptions, today, date)
    (:announced, none) => (if slot.ahead is some(ahead) {
      elapsed(assumptions, today) <= ahead <= last_month
        and has_notice_ended(assumptions, today, slot.feature, ahead)
        and (every later in ahead..=last_month {
          figure(plan, assumptions, today, slots, later) <= assumptions.limit
        })
    })
      and (every ahead in 0..=last_month {
        if has_room(plan, assumptions, today, slot.feature, ahead) { is_off_by(slot, ahead) }
      })
  }
}

proof fn fits_if_all_could_be_off(
  plan: Plan,
  assumptions: Assumptions,
  today: YearMonth,
  placed: [Slot],
  feature: Feature,
  ahead: Int,
) {
  require has_room(plan, assumptions, today, feature, ahead)
  claim fits(plan, assumptions, today, placed, feature, ahead)

  prove every later in ahead..=last_month {
    figure(plan, assumptions, today, placed + [Slot { feature, ahead }], later) <= assumptions.limit
  } by {
    figure_lemmas.figure_is_part_of_the_forecast(
      plan,
      assumptions,
      today,
      placed + [Slot { feature, ahead }],
      later,
    )
  }
}

proof fn slot_is_sound(
  plan: Plan,
  assumptions: Assumptions,
  today: YearMonth,
  slots: [Slot],
  at: Int,
) {
  require is_schedule(plan, assumptions, today, slots) and 0 <= at < slots.size
  claim is_sound(plan, assumptions, today, slots, slots[at])

  first = fixed(plan, assumptions, today).size
  slot = slots[at]
  if at >= first {
    prove every later in 0..=last_month {
      if is_off_by(slot, later) {
        figure(plan, assumptions, today, slots, later) <= assumptions.limit
      }
    } by {
      suggestions_keep_the_limit_so_far(plan, assumptions, today, slots, first, slots.size, later)
    }

    prove every ahead in 0..=last_month {
      if has_room(plan, assumptions, today, slot.feature, ahead) { is_off_by(slot, ahead) }
    } by {
      fits_if_all_could_be_off(plan, assumptions, today, slots[..at], slot.feature, ahead)
    }
  }
}

// The suggested months never put a date at risk, and never rescue one.
proof fn only_the_fixed_matter(
  plan: Plan,
  assumptions: Assumptions,
  today: YearMonth,
  slots: [Slot],
  ahead: Int,
) {
  require is_schedule(plan, assumptions, today, slots) and ahead <= last_month
  claim (figure(plan, assumptions, today, slots, ahead) <= assumptions.limit)
    == (figure(plan, assumptions, today, fixed(plan, assumptions, today), ahead)
      <= assumptions.limit)

  first = fixed(plan, assumptions, today).size
  suggestions_keep_the_limit_so_far(plan, assumptions, today, slots, first, slots.size, ahead)
  figure_lemmas.more_off_strands_more(plan, assumptions, today, slots[..first], slots, ahead)
}

pub spec fn are_sound(
  plan: Plan,
  assumptions: Assumptions,
  today: YearMonth,
  slots: [Slot],
) -> Bool {
  (every slot in slots { is_sound(plan, assumptions, today, slots, slot) })
    and (every feature in plan.features {
      if feature.stage != :supported {
        any slot in slots { slot.feature == feature }
      }
    })
    and (every ahead in 0..=last_month {
      (figure(plan, assumptions, today, slots, ahead) <= assumptions.limit)
        == (figure(plan, assumptions, today, fixed(plan, assumptions, today), ahead)
          <= assumptions.limit)
    })
}

pub proof fn schedule_is_sound(
  plan: Plan,
  assumptions: Assumptions,
  today: YearMonth,
  slots: [Slot],
) {
  require is_schedule(plan, assumptions, today, slots)
  claim are_sound(plan, assumptions, today, slots)

  prove every at in 0..slots.size { is_sound(plan, assumptions, today, slots, slots[at]) } by {
    slot_is_sound(plan, assumptions, today, slots, at)
  }

  prove every ahead in 0..=last_month {
    (figure(plan, assumptions, today, slots, ahead) <= assumptions.limit)
      == (figure(plan, assumptions, today, fixed(plan, assumptions, today), ahead)
        <= assumptions.limit)
  } by {
    only_the_fixed_matter(plan, assumptions, today, slots, ahead)
  }
}

// If the dates hold and every card has a month, the last of those is the first that could be.
pub proof fn last_month_is_the_finish(
  plan: Plan,
  assumptions: Assumptions,
  today: YearMonth,
  slots: [Slot],
  last: Slot,
  ahead: Int,
) {
  require are_sound(plan, assumptions, today, slots) and dates_hold(plan, assumptions, today)
  require slots.has(last) and last.feature.stage == :announced and last.ahead == ahead
  require every slot in slots {
    if slot.feature.stage == :announced { is_off_by(slot, ahead) }
  }

  claim could_finish(plan, assumptions, today, ahead)
    and could_finish(plan, assumptions, today, last_month)
  claim every earlier in 0..ahead { not could_finish(plan, assumptions, today, earlier) }

  prove is_sound(plan, assumptions, today, slots, last)
  prove elapsed(assumptions, today) <= ahead <= last_month
  prove figure(plan, assumptions, today, slots, ahead) <= assumptions.limit

  // Everything is off by the last month, so its figure is the whole forecast's.
  prove figure_lemmas.is_all_off(plan, slots, ahead)

  figure_lemmas.figure_is_part_of_the_forecast(plan, assumptions, today, slots, ahead)
  prove every later in ahead..=last_month {
    stranded(plan, assumptions, today, later) <= assumptions.limit
  } by {
    forecast_lemmas.forecast_never_rises(plan, assumptions, today, ahead, later)
  }
}

// The limit alone decides the finish, if there's no notice and there are no dates.
pub proof fn finish_is_the_first_safe(plan: Plan, assumptions: Assumptions, today: YearMonth) {
  require assumptions.notice == 0
  require every feature in plan.features { not is_dated(feature) }
  claim dates_hold(plan, assumptions, today)
  claim has_finish(plan, assumptions, today) == has_safe_month(plan, assumptions, today)
  claim every month: YearMonth {
    if is_finish(plan, assumptions, today, month) { is_first_safe(plan, assumptions, today, month) }
  }

  prove every ahead in elapsed(assumptions, today)..=last_month {
    every later in ahead..=last_month {
      stranded(plan, assumptions, today, later) <= stranded(plan, assumptions, today, ahead)
    }
  } by {
    forecast_lemmas.forecast_never_rises(plan, assumptions, today, ahead, later)
  }

  prove every ahead in elapsed(assumptions, today)..=last_month {
    could_finish(plan, assumptions, today, ahead)
      == (stranded(plan, assumptions, today, ahead) <= assumptions.limit)
  }
}

// If the limit would let everything go, only its notice can leave a card with no month.
pub proof fn only_notice_is_in_the_way(
  plan: Plan,
  assumptions: Assumptions,
  today: YearMonth,
  slots: [Slot],
  slot: Slot,
) {
  require is_sound(plan, assumptions, today, slots, slot) and slot.ahead is none
  require has_safe_month(plan, assumptions, today)
  claim not has_notice_ended(assumptions, today, slot.feature, last_month)

  prove every ahead in elapsed(assumptions, today)..=last_month {
    stranded(plan, assumptions, today, last_month) <= stranded(plan, assumptions, today, ahead)
  } by {
    forecast_lemmas.forecast_never_rises(plan, assumptions, today, ahead, last_month)
  }
}
