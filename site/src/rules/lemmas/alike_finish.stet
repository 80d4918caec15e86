// Steps for the proofs in remedies.stet: two boards that take the same way out get the same
// headline. They build on alike_totals.stet.
import time { YearMonth }
import ../assumptions { Assumptions }
import ../phones { PhoneAge }
import ../plan { Feature, Plan }
import ../promises {
  all_reached, all_stuck, could_finish, customers, dates_hold, figure, fixed, has_finish,
  has_update_using, is_finish, is_in, is_moved, is_reached, is_released, last_month, out_at_count,
  reached, reaches, stranded, uses_retired,
}
import ../timeline { Group, Slot }
import ../version { Version }
import ./alike_totals

// The two boards get the same month for their headline, or neither gets one.
pub spec fn finish_alike(a: Plan, b: Plan, assumptions: Assumptions, today: YearMonth) -> Bool {
  has_finish(a, assumptions, today) == has_finish(b, assumptions, today)
    and (every month: YearMonth {
      is_finish(a, assumptions, today, month) == is_finish(b, assumptions, today, month)
    })
}

spec fn have_same_cards(a: Plan, b: Plan) -> Bool {
  (every feature in a.features { b.features.has(feature) })
    and (every feature in b.features { a.features.has(feature) })
}

// On both boards, this version's customers are in the same groups, and the same retired features
// reach them.
spec fn cohorts_agree(a: Plan, b: Plan, version: Version) -> Bool {
  every age: PhoneAge {
    (every group: Group {
      is_in(a, group, version, age) == is_in(b, group, version, age)
    })
      and (every feature in a.features {
        if feature.stage != :supported {
          reaches(a, feature.id, version, age) == reaches(b, feature.id, version, age)
        }
      })
  }
}

proof fn same_cards_same_fixed(a: Plan, b: Plan, assumptions: Assumptions, today: YearMonth) {
  require every feature in a.features { b.features.has(feature) }
  claim every slot in fixed(a, assumptions, today) {
    fixed(b, assumptions, today).has(slot)
      and a.features.has(slot.feature)
      and slot.feature.stage != :supported
  }
}

proof fn same_cohorts_same_reached(
  a: Plan,
  b: Plan,
  a_slots: [Slot],
  b_slots: [Slot],
  ahead: Int,
  group: Group,
  version: Version,
) {
  require cohorts_agree(a, b, version)
  require every slot in a_slots {
    b_slots.has(slot) and a.features.has(slot.feature) and slot.feature.stage != :supported
  }

  require every slot in b_slots { a_slots.has(slot) }
  claim reached(a, a_slots, ahead, group, version) == reached(b, b_slots, ahead, group, version)

  prove every age: PhoneAge {
    is_reached(a, a_slots, ahead, version, age) == is_reached(b, b_slots, ahead, version, age)
  }
}

// The boards have the same customers, who are those of `counted`.
proof fn same_cohorts_same_figure(
  a: Plan,
  b: Plan,
  counted: [Version],
  assumptions: Assumptions,
  today: YearMonth,
  ahead: Int,
) {
  require alike_totals.are_alike(a, b) and have_same_cards(a, b)
  require has_only(a, counted) and has_only(b, counted)
  require every version in counted { cohorts_agree(a, b, version) }
  claim figure(a, assumptions, today, fixed(a, assumptions, today), ahead)
    == figure(b, assumptions, today, fixed(b, assumptions, today), ahead)

  (a_slots, b_slots) = (fixed(a, assumptions, today), fixed(b, assumptions, today))
  same_cards_same_fixed(a, b, assumptions, today)
  same_cards_same_fixed(b, a, assumptions, today)
  prove every group: Group {
    all_reached(a, a_slots, ahead, group) == all_reached(b, b_slots, ahead, group)
  } by {
    only_the_counted_are_reached(a, counted, a_slots, ahead, group)
    only_the_counted_are_reached(b, counted, b_slots, ahead, group)
    prove every version in counted {
      reached(a, a_slots, ahead, group, version) == reached(b, b_slots, ahead, group, version)
    } by {
      same_cohorts_same_reached(a, b, a_slots, b_slots, ahead, group, version)
    }
  }
}

// The board has these versions, and perhaps a release that nobody is on.
spec fn has_only(plan: Plan, counted: [Version]) -> Bool {
  plan.versions == counted
    or (plan.versions.last() is some(release)
      and plan.versions == counted + [release]
      and customers(release) == 0)
}

proof fn only_the_counted_are_reached(
  plan: Plan,
  counted: [Version],
  slots: [Slot],
  ahead: Int,
  group: Group,
) {
  require has_only(plan, counted)
  claim all_reached(plan, slots, ahead, group)
    == counted.sum(version => reached(plan, slots, ahead, group, version))
}

proof fn same_cohorts_same_finish(
  a: Plan,
  b: Plan,
  counted: [Version],
  assumptions: Assumptions,
  today: YearMonth,
) {
  require alike_totals.are_alike(a, b) and have_same_cards(a, b)
  require has_only(a, counted) and has_only(b, counted)
  require every version in counted { cohorts_agree(a, b, version) }
  claim finish_alike(a, b, assumptions, today)

  prove every ahead in 0..=last_month {
    figure(a, assumptions, today, fixed(a, assumptions, today), ahead)
      == figure(b, assumptions, today, fixed(b, assumptions, today), ahead)
  } by {
    same_cohorts_same_figure(a, b, counted, assumptions, today, ahead)
  }

  prove dates_hold(a, assumptions, today) == dates_hold(b, assumptions, today)
  prove every ahead in 0..=last_month {
    stranded(a, assumptions, today, ahead) == stranded(b, assumptions, today, ahead)
  }

  prove every ahead in 0..=last_month {
    could_finish(a, assumptions, today, ahead) == could_finish(b, assumptions, today, ahead)
  }
}

proof fn same_offers_same_groups(a: Plan, b: Plan, version: Version) {
  require uses_retired(a, version) == uses_retired(b, version)
  require alike_totals.offers_agree(a, a.versions, b, b.versions, version)
  require alike_totals.offers_agree(a, out_at_count(a), b, out_at_count(b), version)
  claim every age: PhoneAge {
    every group: Group {
      is_in(a, group, version, age) == is_in(b, group, version, age)
    }
  }
}

// Where a kept card lands makes no difference to the headline's month.
pub proof fn kept_boards_finish_alike(
  before: Plan,
  a: Plan,
  b: Plan,
  id: Int,
  assumptions: Assumptions,
  today: YearMonth,
) {
  require is_moved(before, a, id, :supported, none) and is_moved(before, b, id, :supported, none)
  claim finish_alike(a, b, assumptions, today)

  alike_totals.card_order_is_ignored(before, a, b, id, :supported, none)
  prove have_same_cards(a, b)
  prove every version in a.versions { uses_retired(a, version) == uses_retired(b, version) }

  prove every version in a.versions { cohorts_agree(a, b, version) } by {
    alike_totals.same_retirements_same_offers(a, b, out_at_count(a), version)
  }

  same_cohorts_same_finish(a, b, a.versions, assumptions, today)
}

proof fn updates_after_release(
  before: Plan,
  after: Plan,
  oldest_phone: PhoneAge,
  version: Version,
  age: PhoneAge,
  feature: Feature,
) {
  require is_released(before, after, oldest_phone) and before.versions.has(version)
  require before.features.has(feature) and feature.stage != :supported
  claim has_update_using(after.versions, version, age, feature.id)
    == (Int(age) > Int(oldest_phone)
      and has_update_using(before.versions, version, age, feature.id))
}

proof fn released_cohorts_agree(
  before: Plan,
  a: Plan,
  b: Plan,
  oldest_phone: PhoneAge,
  version: Version,
) {
  require is_released(before, a, oldest_phone) and is_released(before, b, oldest_phone)
  require before.versions.has(version)
  claim cohorts_agree(a, b, version)

  alike_totals.figures_after_release(before, a, oldest_phone)
  alike_totals.figures_after_release(before, b, oldest_phone)
  alike_totals.offers_after_release(before, a, oldest_phone, version)
  alike_totals.offers_after_release(before, b, oldest_phone, version)
  alike_totals.same_retirements_same_offers(a, b, out_at_count(before), version)
  same_offers_same_groups(a, b, version)
  prove every age: PhoneAge {
    every feature in a.features {
      if feature.stage != :supported {
        has_update_using(a.versions, version, age, feature.id)
          == has_update_using(b.versions, version, age, feature.id)
      }
    }
  } by {
    updates_after_release(before, a, oldest_phone, version, age, feature)
    updates_after_release(before, b, oldest_phone, version, age, feature)
  }
}

// Nor does a release's number, or which supported features it uses.
pub proof fn released_boards_finish_alike(
  before: Plan,
  a: Plan,
  b: Plan,
  oldest_phone: PhoneAge,
  assumptions: Assumptions,
  today: YearMonth,
) {
  require is_released(before, a, oldest_phone) and is_released(before, b, oldest_phone)
  claim finish_alike(a, b, assumptions, today) and all_stuck(a) == all_stuck(b)

  alike_totals.releases_are_alike(before, a, b, oldest_phone)
  prove every version in before.versions { cohorts_agree(a, b, version) } by {
    released_cohorts_agree(before, a, b, oldest_phone, version)
  }

  same_cohorts_same_finish(a, b, before.versions, assumptions, today)
}
