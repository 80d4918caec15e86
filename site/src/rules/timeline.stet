// Each month's figure, when features go off in different months.
//
// Each cohort has the first month in which anything that's off reaches it, and counts once from
// then.
import time { YearMonth }
import ./app_store { AppStore }
import ./assumptions { Assumptions, Percent }
import ./forecast { horizon }
import ./impact
import ./lemmas/figure_lemmas
import ./lemmas/forecast_lemmas
import ./phones { Count, PhoneAge }
import ./plan { Feature, Plan }
import ./promises
import ./version { Version }

// A feature goes off this many months after the count. If that's none, it hasn't been placed.
pub data Slot { feature: Feature, ahead: Int? }

// The `able` have been updating since the count, the `held` start this month, and the `stuck` need
// a new phone.
pub type Group = able | held | stuck

// A cohort that nothing reaches within the forecast is reached from here.
const unreached = horizon + 1

type Onset = Int where 0 <= it <= unreached

// One that no retired feature would strand is in no group.
data Cohort { group: Group?, count: Count, reached_from: Onset = unreached }

// There's a cohort for each PhoneAge.
type Row = [Cohort; 6]

pub type Timeline {
  pub readonly plan: read Plan,
  pub readonly assumptions: read Assumptions,
  pub readonly today: YearMonth,
  pub readonly slots: List<Slot>,
  store: AppStore,
  earlier: AppStore,
  rows: List<Row>,
  pace: Percent,
  replacement: Percent,
  did_new_phones_help: Bool,
}
  claim @store.is_for(@plan, @plan.versions)
    and @earlier.is_for(@plan, promises.out_at_count(@plan))
  claim are_for(@rows, @plan, @slots)
  claim @pace.units == promises.pace(@assumptions)
  claim @replacement
    == if promises.newest_uses_retired(@plan) { 0 } else { @assumptions.replacement }
  claim @did_new_phones_help == not promises.newest_at_count_uses_retired(@plan)

pub spec fn Timeline.is_for(self, plan: Plan, assumptions: Assumptions, today: YearMonth) -> Bool {
  identical(@plan, plan) and identical(@assumptions, assumptions) and @today == today
}

spec fn are_for(rows: [Row], plan: Plan, slots: [Slot]) -> Bool {
  rows.size == plan.versions.size
    and (every at, version in plan.versions { is_for(rows[at], plan, slots, version) })
}

spec fn is_for(row: Row, plan: Plan, slots: [Slot], version: Version) -> Bool {
  every age: PhoneAge {
    row[Int(age)].count == version.customers[Int(age)]
      and (every group: Group {
        (row[Int(age)].group == group) == promises.is_in(plan, group, version, age)
      })
      and (every ahead in 0..=horizon {
        (row[Int(age)].reached_from <= ahead)
          == promises.is_reached(plan, slots, ahead, version, age)
      })
  }
}

// Nothing is off to begin with, not even what's in the Off column.
pub fn Timeline.new(plan: Plan, assumptions: Assumptions, today: YearMonth) -> Timeline {
  claim result.is_for(plan, assumptions, today)
  claim result.slots.is_empty()

  (store, earlier) = (app_store.this_month(plan), app_store.at_count(plan))
  rows = plan.versions.map(version => row_of(plan, store, earlier, version))
  Timeline {
    plan,
    assumptions,
    today,
    slots: [],
    store,
    earlier,
    rows,
    pace: assumptions.pace(),
    replacement: forecast.useful_replacement(plan, assumptions),
    did_new_phones_help: forecast.did_new_phones_help(plan),
  }
}

fn row_of(plan: Plan, store: AppStore, earlier: AppStore, version: Version) -> Row {
  proved require store.is_for(plan, plan.versions)
  proved require earlier.is_for(plan, promises.out_at_count(plan))
  claim is_for(result, plan, [], version)

  is_affected = impact.stage_of(plan, version) != :supported
  var row: Row = [Cohort { group: none, count: 0 }; 6]
  for age in PhoneAge.all {
    group: Group? = if not store.is_safe(version, age) {
      if is_affected or store.is_unsafe(version, age) { :stuck } else { none }
    } else if is_affected {
      if earlier.is_safe(version, age) { :able } else { :held }
    } else {
      if earlier.is_unsafe(version, age) { :held } else { none }
    }

    row[Int(age)] = Cohort { group, count: version.customers_on(age) }
  }

  row
}

pub fn Timeline.add(edit self, slot: Slot) {
  claim @slots == old @slots + [slot]
  claim @is_for(old @plan, old @assumptions, old @today)

  @rows = @rows_with(slot)
  @slots.push(slot)
}

fn Timeline.rows_with(self, slot: Slot) -> List<Row> {
  claim are_for(result, @plan, @slots + [slot])

  List.filled_by(@rows.size, at => @row_with(slot, at))
}

fn Timeline.row_with(self, slot: Slot, at: Int) -> Row {
  require 0 <= at < @rows.size
  claim is_for(result, @plan, @slots + [slot], @plan.versions[at])

  var row = @rows[at]
  onset = (slot.ahead else unreached).clamp(0, unreached)
  version = @plan.versions[at]
  is_used = version.uses.has(slot.feature.id)
  for age in PhoneAge.all {
    if onset < row[Int(age)].reached_from
        and (is_used
          or @store.brings(version, age, slot.feature.id)
          or @earlier.brings(version, age, slot.feature.id)) {
      row[Int(age)].reached_from = onset
    }
  }

  row
}

// There's a figure for the month of the count, and one for each month after it.
pub fn Timeline.figures(self) -> List<Int> {
  claim result.size == horizon + 1
  claim every ahead, figure in result {
    figure == promises.figure(@plan, @assumptions, @today, @slots, ahead)
  }

  (able, held, stuck) = (@reached(:able), @reached(:held), @reached(:stuck))
  List.filled_by(horizon + 1, ahead => @figure(ahead, able[ahead], held[ahead], stuck[ahead]))
}

fn Timeline.figure(self, ahead: Int, able: Int, held: Int, stuck: Int) -> Int {
  require 0 <= ahead <= horizon and able >= 0 and held >= 0 and stuck >= 0
  claim result == promises.projected(@plan, @assumptions, @today, ahead, able, held, stuck)

  now = max(0, @assumptions.counted_in.months_until(@today))
  held_stuck = if @did_new_phones_help { 0 } else { stuck }
  waiting = forecast.dwindle(able + held, @pace, held, now)[ahead]
  no_way_out = forecast.dwindle(stuck, @replacement, held_stuck, now)[ahead]
  proof forecast_lemmas.months_add_up(stuck, @replacement.units, now, ahead)
  waiting + no_way_out
}

// How many of a group have been reached by each month.
fn Timeline.reached(self, group: Group) -> List<Int> {
  claim result.size == horizon + 1
  claim every ahead, total in result {
    total == promises.all_reached(@plan, @slots, ahead, group) and total >= 0
  }

  var joining = List.filled(unreached + 1, 0)
  for at, row in @rows {
    invariant every ahead in 0..=horizon {
      joining[..ahead + 1].sum() == @plan.versions[..at].sum(
        version => promises.reached(@plan, @slots, ahead, group, version)
      )
    }

    prove every ahead in 0..=horizon {
      reached_in(row, group, ahead)
        == promises.reached(@plan, @slots, ahead, group, @plan.versions[at])
    } by {
      row_is_counted(row, @plan, @slots, ahead, group, @plan.versions[at])
    }

    tally(edit joining, row, group)
  }

  prove every ahead in 0..=horizon { promises.all_reached(@plan, @slots, ahead, group) >= 0 } by {
    figure_lemmas.reached_are_members(@plan, @slots, ahead, group)
  }

  List.filled_by(horizon + 1, ahead => joining[..ahead + 1].sum())
}

spec fn share(cohort: Cohort, group: Group, ahead: Int) -> Int {
  if cohort.group == group and cohort.reached_from <= ahead { Int(cohort.count) } else { 0 }
}

spec fn reached_in(cohorts: [Cohort], group: Group, ahead: Int) -> Int {
  cohorts.sum(it => share(it, group, ahead))
}

proof fn row_is_counted(
  row: Row,
  plan: Plan,
  slots: [Slot],
  ahead: Int,
  group: Group,
  version: Version,
) {
  require is_for(row, plan, slots, version) and 0 <= ahead <= horizon
  claim reached_in(row, group, ahead) == promises.reached(plan, slots, ahead, group, version)

  prove every age: PhoneAge {
    share(row[Int(age)], group, ahead)
      == if promises.is_in(plan, group, version, age)
          and promises.is_reached(plan, slots, ahead, version, age) {
            Int(version.customers[Int(age)])
          } else {
            0
          }
  }

  prove reached_in(row, group, ahead) == PhoneAge.all.sum(age => share(row[Int(age)], group, ahead))
}

// Adds each cohort of a group to the month in which it's first reached.
fn tally(edit joining: List<Int>, cohorts: [Cohort], group: Group) {
  require joining.size == unreached + 1
  claim joining.size == unreached + 1
  claim every ahead in 0..=horizon {
    joining[..ahead + 1].sum()
      == (old joining)[..ahead + 1].sum() + reached_in(cohorts, group, ahead)
  }

  for at, cohort in cohorts {
    invariant every ahead in 0..=horizon {
      joining[..ahead + 1].sum()
        == (old joining)[..ahead + 1].sum() + reached_in(cohorts[..at], group, ahead)
    }

    if cohort.group == group { joining[cohort.reached_from] += cohort.count }
  }
}
