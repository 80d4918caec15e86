// Steps for the proofs about a month's figure: it grows with what's off, up to the chart's bar.
import time { YearMonth }
import ../assumptions { Assumptions }
import ../phones { PhoneAge }
import ../plan { Plan }
import ../promises {
  members, all_members, all_reached, figure, is_in, is_off_by, is_reached, reached, stranded,
}
import ../timeline { Group, Slot }
import ../version { Version }
import ./forecast_lemmas

pub spec fn has_off(slots: [Slot], id: Int, ahead: Int) -> Bool {
  any slot in slots { slot.feature.id == id and is_off_by(slot, ahead) }
}

// All that's off by this month in `fewer` is off by then in `more` too.
pub spec fn is_covered(fewer: [Slot], more: [Slot], ahead: Int) -> Bool {
  every slot in fewer {
    if is_off_by(slot, ahead) { has_off(more, slot.feature.id, ahead) }
  }
}

pub spec fn is_all_off(plan: Plan, slots: [Slot], ahead: Int) -> Bool {
  every feature in plan.features {
    if feature.stage != :supported { has_off(slots, feature.id, ahead) }
  }
}

proof fn reaching_more(plan: Plan, fewer: [Slot], more: [Slot], ahead: Int, group: Group) {
  require is_covered(fewer, more, ahead)
  claim 0 <= all_reached(plan, fewer, ahead, group) <= all_reached(plan, more, ahead, group)

  prove every version in plan.versions {
    0 <= reached(plan, fewer, ahead, group, version) <= reached(plan, more, ahead, group, version)
  } by {
    prove every age: PhoneAge {
      if is_reached(plan, fewer, ahead, version, age) {
        is_reached(plan, more, ahead, version, age)
      }
    }
  }
}

pub proof fn more_off_strands_more(
  plan: Plan,
  assumptions: Assumptions,
  today: YearMonth,
  fewer: [Slot],
  more: [Slot],
  ahead: Int,
) {
  require is_covered(fewer, more, ahead)
  claim figure(plan, assumptions, today, fewer, ahead)
    <= figure(plan, assumptions, today, more, ahead)

  // Each of the three groups is at least as large.
  reaching_more(plan, fewer, more, ahead, :updating)
  reaching_more(plan, fewer, more, ahead, :starting)
  reaching_more(plan, fewer, more, ahead, :no_way_out)
  forecast_lemmas.larger_groups_strand_more(
    plan,
    assumptions,
    today,
    ahead,
    all_reached(plan, fewer, ahead, :updating),
    all_reached(plan, fewer, ahead, :starting),
    all_reached(plan, fewer, ahead, :no_way_out),
    all_reached(plan, more, ahead, :updating),
    all_reached(plan, more, ahead, :starting),
    all_reached(plan, more, ahead, :no_way_out),
  )
}

// From the month that a feature goes, it doesn't matter which month that was.
pub proof fn once_off_is_off(
  plan: Plan,
  assumptions: Assumptions,
  today: YearMonth,
  placed: [Slot],
  a: Slot,
  b: Slot,
  ahead: Int,
) {
  require a.feature == b.feature and is_off_by(a, ahead) and is_off_by(b, ahead)
  claim figure(plan, assumptions, today, placed + [a], ahead)
    == figure(plan, assumptions, today, placed + [b], ahead)

  more_off_strands_more(plan, assumptions, today, placed + [a], placed + [b], ahead)
  more_off_strands_more(plan, assumptions, today, placed + [b], placed + [a], ahead)
}

proof fn a_member_is_reached(
  plan: Plan,
  slots: [Slot],
  ahead: Int,
  group: Group,
  version: Version,
  age: PhoneAge,
) {
  require is_all_off(plan, slots, ahead) and is_in(plan, group, version, age)
  claim is_reached(plan, slots, ahead, version, age)
}

pub proof fn reached_are_members(plan: Plan, slots: [Slot], ahead: Int, group: Group) {
  claim 0 <= all_reached(plan, slots, ahead, group) <= all_members(plan, group)
  claim if is_all_off(plan, slots, ahead) {
    all_reached(plan, slots, ahead, group) == all_members(plan, group)
  }

  prove every version in plan.versions {
    0 <= reached(plan, slots, ahead, group, version) <= members(plan, group, version)
  }

  if is_all_off(plan, slots, ahead) {
    prove every version in plan.versions {
      reached(plan, slots, ahead, group, version) == members(plan, group, version)
    } by {
      prove every age: PhoneAge {
        if is_in(plan, group, version, age) { is_reached(plan, slots, ahead, version, age) }
      } by {
        a_member_is_reached(plan, slots, ahead, group, version, age)
      }
    }
  }
}

// A figure is never above the chart's bar, and is that bar once every retired feature is off.
pub proof fn figure_is_part_of_the_forecast(
  plan: Plan,
  assumptions: Assumptions,
  today: YearMonth,
  slots: [Slot],
  ahead: Int,
) {
  claim figure(plan, assumptions, today, slots, ahead) <= stranded(plan, assumptions, today, ahead)
  claim if is_all_off(plan, slots, ahead) {
    figure(plan, assumptions, today, slots, ahead) == stranded(plan, assumptions, today, ahead)
  }

  forecast_lemmas.groups_add_up_to_the_totals(plan)
  reached_are_members(plan, slots, ahead, :updating)
  reached_are_members(plan, slots, ahead, :starting)
  reached_are_members(plan, slots, ahead, :no_way_out)
  forecast_lemmas.larger_groups_strand_more(
    plan,
    assumptions,
    today,
    ahead,
    all_reached(plan, slots, ahead, :updating),
    all_reached(plan, slots, ahead, :starting),
    all_reached(plan, slots, ahead, :no_way_out),
    all_members(plan, :updating),
    all_members(plan, :starting),
    all_members(plan, :no_way_out),
  )
}
