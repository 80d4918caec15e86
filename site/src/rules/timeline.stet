// Who is left in each month. The chart's bars and the schedule's figures both come from here.
//
// A cohort is the customers who share a version and a phone age. `row_of` puts each in a group, and
// `Timeline.point` says how the groups dwindle. A bar counts every cohort, and a figure counts one
// from the first month in which anything that's off reaches it.
import time { YearMonth }
import ./app_store { AppStore }
import ./assumptions { Assumptions, Percent }
import ./impact
import ./lemmas/figure_lemmas
import ./lemmas/forecast_lemmas
import ./phones { Count, PhoneAge }
import ./plan { Feature, Plan }
import ./promises
import ./version { Version }

// The forecast reaches this many months past the count.
pub const horizon = 36

// A feature goes off this many months after the count. If that's none, it hasn't been placed.
pub data Slot { feature: Feature, ahead: Int? }

// - The `updating` have had a safe update since the count.
// - The `starting` have one from this month.
// - Those with `no_way_out` need a new phone. They're the stuck and the exposed of impact.stet.
pub type Group = updating | starting | no_way_out

// Those who would lose a feature at the start of a month. The `waiting` are what's left of the
// updating and the starting.
pub data Point { waiting: Int, no_way_out: Int }

pub fn Point.stranded(self) -> Int { @waiting + @no_way_out }

// A cohort that nothing reaches within the forecast is reached from here.
const unreached = horizon + 1

type Onset = Int where 0 <= it <= unreached

// One that no retired feature would strand is in no group.
data Cohort { group: Group?, count: Count, reached_from: Onset = unreached }

// There's a cohort for each PhoneAge.
type Row = [Cohort; 6]

pub type Timeline {
  pub readonly plan: read Plan,
  pub readonly assumptions: read Assumptions,
  pub readonly today: YearMonth,
  pub readonly slots: List<Slot>,
  store: AppStore,
  earlier: AppStore,
  rows: List<Row>,
  pace: Percent,
  replacement: Percent,
  did_new_phones_help: Bool,
}
  claim @store.is_for(@plan, @plan.versions)
    and @earlier.is_for(@plan, promises.out_at_count(@plan))
  claim are_for(@rows, @plan, @slots)
  claim @pace.units == promises.pace(@assumptions)
  claim @replacement
    == if promises.newest_uses_retired(@plan) { 0 } else { @assumptions.replacement }
  claim @did_new_phones_help == not promises.newest_at_count_uses_retired(@plan)

pub spec fn Timeline.is_for(self, plan: Plan, assumptions: Assumptions, today: YearMonth) -> Bool {
  identical(@plan, plan) and identical(@assumptions, assumptions) and @today == today
}

spec fn are_for(rows: [Row], plan: Plan, slots: [Slot]) -> Bool {
  rows.size == plan.versions.size
    and (every at, version in plan.versions { is_for(rows[at], plan, slots, version) })
}

spec fn is_for(row: Row, plan: Plan, slots: [Slot], version: Version) -> Bool {
  every age: PhoneAge {
    row[Int(age)].count == version.customers[Int(age)]
      and (every group: Group {
        (row[Int(age)].group == group) == promises.is_in(plan, group, version, age)
      })
      and (every ahead in 0..=horizon {
        (row[Int(age)].reached_from <= ahead)
          == promises.is_reached(plan, slots, ahead, version, age)
      })
  }
}

// Nothing is off to begin with, not even what's in the Off column.
pub fn Timeline.new(plan: Plan, assumptions: Assumptions, today: YearMonth) -> Timeline {
  claim result.is_for(plan, assumptions, today)
  claim result.slots.is_empty()

  (store, earlier) = (app_store.this_month(plan), app_store.at_count(plan))
  rows = plan.versions.map(version => row_of(plan, store, earlier, version))
  Timeline {
    plan,
    assumptions,
    today,
    slots: [],
    store,
    earlier,
    rows,
    pace: assumptions.pace(),
    replacement: useful_replacement(plan, assumptions),
    did_new_phones_help: did_new_phones_help(plan),
  }
}

// A new phone gets the newest version, which only helps if that avoids every retired feature.
pub fn useful_replacement(plan: Plan, assumptions: Assumptions) -> Percent {
  claim result == if promises.newest_uses_retired(plan) { 0 } else { assumptions.replacement }

  newest = plan.versions.max_by(it => it.number) else return assumptions.replacement
  if impact.stage_of(plan, newest) == :supported { assumptions.replacement } else { 0 }
}

// A phone that was bought before this month got the newest version that there was at the count.
fn did_new_phones_help(plan: Plan) -> Bool {
  claim result == not promises.newest_at_count_uses_retired(plan)

  newest = plan.versions.filter(it => it.total() > 0).max_by(it => it.number) else return true
  impact.stage_of(plan, newest) == :supported
}

fn row_of(plan: Plan, store: AppStore, earlier: AppStore, version: Version) -> Row {
  proved require store.is_for(plan, plan.versions)
  proved require earlier.is_for(plan, promises.out_at_count(plan))
  claim is_for(result, plan, [], version)

  is_affected = impact.stage_of(plan, version) != :supported
  var row: Row = [Cohort { group: none, count: 0 }; 6]
  for age in PhoneAge.all {
    group: Group? = if not store.is_safe(version, age) {
      if is_affected or store.is_unsafe(version, age) { :no_way_out } else { none }
    } else if is_affected {
      if earlier.is_safe(version, age) { :updating } else { :starting }
    } else {
      if earlier.is_unsafe(version, age) { :starting } else { none }
    }

    row[Int(age)] = Cohort { group, count: version.customers_on(age) }
  }

  row
}

pub fn Timeline.add(edit self, slot: Slot) {
  claim @slots == old @slots + [slot]
  claim @is_for(old @plan, old @assumptions, old @today)

  @rows = @rows_with(slot)
  @slots.push(slot)
}

fn Timeline.rows_with(self, slot: Slot) -> List<Row> {
  claim are_for(result, @plan, @slots + [slot])

  List.filled_by(@rows.size, at => @row_with(slot, at))
}

fn Timeline.row_with(self, slot: Slot, at: Int) -> Row {
  require 0 <= at < @rows.size
  claim is_for(result, @plan, @slots + [slot], @plan.versions[at])

  var row = @rows[at]
  onset = (slot.ahead else unreached).clamp(0, unreached)
  version = @plan.versions[at]
  is_used = version.uses.has(slot.feature.id)
  for age in PhoneAge.all {
    if onset < row[Int(age)].reached_from
        and (is_used
          or @store.update_uses(version, age, slot.feature.id)
          or @earlier.update_uses(version, age, slot.feature.id)) {
      row[Int(age)].reached_from = onset
    }
  }

  row
}

// There's a figure for the month of the count, and one for each month after it.
pub fn Timeline.figures(self) -> List<Int> {
  claim result.size == horizon + 1
  claim every ahead, figure in result {
    figure == promises.figure(@plan, @assumptions, @today, @slots, ahead)
  }

  updating = @reached(:updating)
  starting = @reached(:starting)
  no_way_out = @reached(:no_way_out)
  List.filled_by(horizon + 1, ahead => {
    @point(ahead, updating[ahead], starting[ahead], no_way_out[ahead]).stranded()
  })
}

// The same months with every retired feature off from the start, whatever slots have been added.
pub fn Timeline.points_with_all_off(self) -> List<Point> {
  claim result.size == horizon + 1
  claim every ahead, point in result {
    point.waiting == promises.still_waiting(@plan, @assumptions, @today, ahead)
      and point.no_way_out == promises.still_without_way_out(@plan, @assumptions, @today, ahead)
  }

  claim every later, point in result {
    every earlier in 0..later {
      point.waiting <= result[earlier].waiting and point.no_way_out <= result[earlier].no_way_out
    }
  }

  updating = @size_of(:updating)
  starting = @size_of(:starting)
  no_way_out = @size_of(:no_way_out)
  proof forecast_lemmas.groups_add_up_to_the_totals(@plan)
  points = List.filled_by(horizon + 1, ahead => @point(ahead, updating, starting, no_way_out))
  prove every later in 0..=horizon {
    every earlier in 0..later {
      points[later].waiting <= points[earlier].waiting
        and points[later].no_way_out <= points[earlier].no_way_out
    }
  } by {
    forecast_lemmas.forecast_never_rises(@plan, @assumptions, @today, earlier, later)
  }

  points
}

// Who is left this many months after the count, out of three groups of these sizes.
fn Timeline.point(self, ahead: Int, updating: Int, starting: Int, no_way_out: Int) -> Point {
  require 0 <= ahead <= horizon and updating >= 0 and starting >= 0 and no_way_out >= 0
  claim result.waiting == promises.waiting_after(@assumptions, @today, ahead, updating, starting)
  claim result.no_way_out
    == promises.without_way_out_after(@plan, @assumptions, @today, ahead, no_way_out)
  claim result.stranded()
    == promises.projected(@plan, @assumptions, @today, ahead, updating, starting, no_way_out)

  now = @assumptions.months_since_count(@today)
  not_helped_yet = if @did_new_phones_help { 0 } else { no_way_out }
  proof forecast_lemmas.months_add_up(no_way_out, @replacement.units, now, ahead)
  Point {
    waiting: dwindle(updating + starting, @pace, starting, now, ahead),
    no_way_out: dwindle(no_way_out, @replacement, not_helped_yet, now, ahead),
  }
}

// How many are left after so many months, if the `late` among them can't leave before `now`.
fn dwindle(size: Int, rate: Percent, late: Int, now: Int, months: Int) -> Int {
  require 0 <= late <= size and now >= 0 and months >= 0

  spec others = promises.left_after(size - late, rate.units, min(months, now))
  claim result == promises.left_after(others + late, rate.units, months - now)

  var left = size
  for month in 0..months {
    free = if month < now { left - late } else { left }

    // Only whole customers move, so rounding never brings the month forward.
    left -= free * rate.units / 1000
  }

  left
}

fn Timeline.size_of(self, group: Group) -> Int {
  claim result == promises.all_members(@plan, group)

  var size = 0
  for at, row in @rows {
    invariant size == @plan.versions[..at].sum(version => promises.members(@plan, group, version))

    size += size_in(row, group)
    prove size_in(row, group) == promises.members(@plan, group, @plan.versions[at])
  }

  size
}

fn size_in(row: Row, group: Group) -> Int {
  PhoneAge.all.sum(age => if row[Int(age)].group == group { Int(row[Int(age)].count) } else { 0 })
}

// How many of a group have been reached by each month.
fn Timeline.reached(self, group: Group) -> List<Int> {
  claim result.size == horizon + 1
  claim every ahead, total in result {
    total == promises.all_reached(@plan, @slots, ahead, group) and total >= 0
  }

  var joining = List.filled(unreached + 1, 0)
  for at, row in @rows {
    invariant every ahead in 0..=horizon {
      joining[..ahead + 1].sum() == @plan.versions[..at].sum(
        version => promises.reached(@plan, @slots, ahead, group, version)
      )
    }

    prove every ahead in 0..=horizon {
      reached_in(row, group, ahead)
        == promises.reached(@plan, @slots, ahead, group, @plan.versions[at])
    } by {
      row_is_counted(row, @plan, @slots, ahead, group, @plan.versions[at])
    }

    tally(edit joining, row, group)
  }

  prove every ahead in 0..=horizon { promises.all_reached(@plan, @slots, ahead, group) >= 0 } by {
    figure_lemmas.reached_are_members(@plan, @slots, ahead, group)
  }

  List.filled_by(horizon + 1, ahead => joining[..ahead + 1].sum())
}

spec fn share(cohort: Cohort, group: Group, ahead: Int) -> Int {
  if cohort.group == group and cohort.reached_from <= ahead { Int(cohort.count) } else { 0 }
}

spec fn reached_in(cohorts: [Cohort], group: Group, ahead: Int) -> Int {
  cohorts.sum(it => share(it, group, ahead))
}

proof fn row_is_counted(
  row: Row,
  plan: Plan,
  slots: [Slot],
  ahead: Int,
  group: Group,
  version: Version,
) {
  require is_for(row, plan, slots, version) and 0 <= ahead <= horizon
  claim reached_in(row, group, ahead) == promises.reached(plan, slots, ahead, group, version)

  prove every age: PhoneAge {
    share(row[Int(age)], group, ahead)
      == if promises.is_in(plan, group, version, age)
          and promises.is_reached(plan, slots, ahead, version, age) {
            Int(version.customers[Int(age)])
          } else {
            0
          }
  }

  prove reached_in(row, group, ahead) == PhoneAge.all.sum(age => share(row[Int(age)], group, ahead))
}

// Adds each cohort of a group to the month in which it's first reached.
fn tally(edit joining: List<Int>, cohorts: [Cohort], group: Group) {
  require joining.size == unreached + 1
  claim joining.size == unreached + 1
  claim every ahead in 0..=horizon {
    joining[..ahead + 1].sum()
      == (old joining)[..ahead + 1].sum() + reached_in(cohorts, group, ahead)
  }

  for at, cohort in cohorts {
    invariant every ahead in 0..=horizon {
      joining[..ahead + 1].sum()
        == (old joining)[..ahead + 1].sum() + reached_in(cohorts[..at], group, ahead)
    }

    if cohort.group == group { joining[cohort.reached_from] += cohort.count }
  }
}
