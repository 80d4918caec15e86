// Each month's figure, where the cards are placed, and when the headline is a month.
part of promises

// Their version uses the feature, or their update does: today's, or the one before this month.
pub spec fn reaches(plan: Plan, id: Int, version: Version, age: PhoneAge) -> Bool {
  version.uses.has(id)
    or has_update_using(plan.versions, version, age, id)
    or has_update_using(out_at_count(plan), version, age, id)
}

pub spec fn is_off_by(slot: Slot, ahead: Int) -> Bool { slot.ahead is some(goes) and goes <= ahead }

pub spec fn is_reached(
  plan: Plan,
  slots: [Slot],
  ahead: Int,
  version: Version,
  age: PhoneAge,
) -> Bool {
  any slot in slots {
    is_off_by(slot, ahead) and reaches(plan, slot.feature.id, version, age)
  }
}

// A customer counts once, whether one feature that's off reaches them or ten.
pub spec fn reached(plan: Plan, slots: [Slot], ahead: Int, group: Group, version: Version) -> Int {
  PhoneAge.all.sum(age => {
    if is_in(plan, group, version, age) and is_reached(plan, slots, ahead, version, age) {
      Int(version.customers[Int(age)])
    } else {
      0
    }
  })
}

pub spec fn all_reached(plan: Plan, slots: [Slot], ahead: Int, group: Group) -> Int {
  plan.versions.sum(version => reached(plan, slots, ahead, group, version))
}

// A month's figure is `stranded`, taken over just those who are reached by then.
pub spec fn figure(
  plan: Plan,
  assumptions: Assumptions,
  today: YearMonth,
  slots: [Slot],
  ahead: Int,
) -> Int {
  projected(
    plan,
    assumptions,
    today,
    ahead,
    all_reached(plan, slots, ahead, :updating),
    all_reached(plan, slots, ahead, :starting),
    all_reached(plan, slots, ahead, :no_way_out),
  )
}

// Notice runs from the month of announcement, or from this one if none is recorded.
pub spec fn has_notice_ended(
  assumptions: Assumptions,
  today: YearMonth,
  feature: Feature,
  ahead: Int,
) -> Bool {
  announced = assumptions.counted_in.months_until(feature.announced_in else today)
  assumptions.notice == 0 or announced + assumptions.notice <= ahead
}

// A date that has passed counts as this month.
pub spec fn due(assumptions: Assumptions, today: YearMonth, date: YearMonth) -> Int {
  assumptions.counted_in.months_until(if date < today { today } else { date })
}

pub spec fn is_dated(feature: Feature) -> Bool {
  feature.stage == :announced and feature.date is not none
}

pub spec fn is_undated(feature: Feature) -> Bool {
  feature.stage == :announced and feature.date is none
}

// What's off already, and what has a date.
pub spec fn fixed(plan: Plan, assumptions: Assumptions, today: YearMonth) -> [Slot] {
  plan.features.filter(it => it.stage == :off or is_dated(it)).map(feature => Slot {
    feature,
    ahead: if feature.stage == :announced and feature.date is some(date) {
      due(assumptions, today, date)
    } else {
      0
    },
  })
}

// Going in this month would keep it and all later ones within the limit, counting what's `placed`.
pub spec fn fits(
  plan: Plan,
  assumptions: Assumptions,
  today: YearMonth,
  placed: [Slot],
  feature: Feature,
  ahead: Int,
) -> Bool {
  elapsed(assumptions, today) <= ahead <= last_month
    and has_notice_ended(assumptions, today, feature, ahead)
    and (every later in ahead..=last_month {
      figure(plan, assumptions, today, placed + [Slot { feature, ahead }], later)
        <= assumptions.limit
    })
}

// The slot has the first month that fits, and has none only if none does.
pub spec fn is_earliest(
  plan: Plan,
  assumptions: Assumptions,
  today: YearMonth,
  placed: [Slot],
  slot: Slot,
) -> Bool {
  (if slot.ahead is some(ahead) { fits(plan, assumptions, today, placed, slot.feature, ahead) })
    and (every earlier in 0..=last_month {
      is_off_by(slot, earlier) or not fits(plan, assumptions, today, placed, slot.feature, earlier)
    })
}

// What's fixed is placed first, and then the other announced cards from the top of the column down.
pub spec fn is_schedule(
  plan: Plan,
  assumptions: Assumptions,
  today: YearMonth,
  slots: [Slot],
) -> Bool {
  (first, rest) = (fixed(plan, assumptions, today), plan.features.filter(it => is_undated(it)))
  slots.size == first.size + rest.size
    and slots[..first.size] == first
    and (every at in first.size..slots.size {
      slots[at].feature == rest[at - first.size]
        and is_earliest(plan, assumptions, today, slots[..at], slots[at])
    })
}

// A date that counts as this month holds, when the features go as in `slots`.
pub spec fn holds(
  plan: Plan,
  assumptions: Assumptions,
  today: YearMonth,
  slots: [Slot],
  feature: Feature,
  ahead: Int,
) -> Bool {
  0 <= ahead <= last_month
    and has_notice_ended(assumptions, today, feature, ahead)
    and figure(plan, assumptions, today, slots, ahead) <= assumptions.limit
}

// Only what's fixed can put a date at risk, since the other cards are placed around it.
pub spec fn dates_hold(plan: Plan, assumptions: Assumptions, today: YearMonth) -> Bool {
  every feature in plan.features {
    if feature.stage == :announced and feature.date is some(date) {
      holds(
        plan,
        assumptions,
        today,
        fixed(plan, assumptions, today),
        feature,
        due(assumptions, today, date),
      )
    }
  }
}

// By this month every date has come and every notice has ended, and all that's announced could be
// off within the limit.
pub spec fn could_finish(
  plan: Plan,
  assumptions: Assumptions,
  today: YearMonth,
  ahead: Int,
) -> Bool {
  elapsed(assumptions, today) <= ahead <= last_month
    and (every later in ahead..=last_month {
      stranded(plan, assumptions, today, later) <= assumptions.limit
    })
    and (every feature in plan.features {
      if feature.stage == :announced {
        has_notice_ended(assumptions, today, feature, ahead)
          and (if feature.date is some(date) { due(assumptions, today, date) <= ahead })
      }
    })
}

// When the headline is a month, and which. The order of the cards turns out to make no difference.
pub spec fn has_finish(plan: Plan, assumptions: Assumptions, today: YearMonth) -> Bool {
  has_announced(plan)
    and dates_hold(plan, assumptions, today)
    and could_finish(plan, assumptions, today, last_month)
}

pub spec fn is_finish(
  plan: Plan,
  assumptions: Assumptions,
  today: YearMonth,
  month: YearMonth,
) -> Bool {
  ahead = assumptions.counted_in.months_until(month)
  has_finish(plan, assumptions, today)
    and could_finish(plan, assumptions, today, ahead)
    and (every earlier in 0..ahead { not could_finish(plan, assumptions, today, earlier) })
}
