import ./assumptions { CountMonth, Updates }
import ./helpers { Drawn, Few, drawn_plan, login, month, payments, plan_of, release }
import ./phones { Count, PhoneAge }
import ./plan { unrecorded }
import ./schedule { Headline, Schedule }

// With Login announced, 1,000 customers can update and 40 can't.
fn announced_plan() -> Plan {
  var plan = plan_of([
    release(1, :older, [login], [1000, 0, 0, 0, 0, 40]),
    release(2, :under_6, [payments], [7, 0, 0, 0, 0, 0]),
  ])
  plan.move_feature(login, :announced, unrecorded)
  plan
}

// Half of those who can update do so each month, from January 2027.
fn halving(limit: Count) -> Assumptions {
  var assumptions = Assumptions { counted_in: month("2027-01"), limit }
  assumptions.history[month("2026-12")] = Updates { behind: 10, updated: 5 }
  assumptions
}

// There's no notice and there are no dates, so the forecast alone decides this.
fn headline(assumptions: Assumptions, today: CountMonth = month("2027-01")) -> Headline {
  Schedule(announced_plan(), assumptions, today).headline
}

// Why there's no safe month.
fn obstacle(assumptions: Assumptions) -> Obstacle? {
  expect headline(assumptions) == :no_safe_month
  Forecast(announced_plan(), assumptions, month("2027-01")).obstacle
}

test "those who can update dwindle, rounding against the plan, and the stuck stay" {
  points = Forecast(announced_plan(), halving(0), month("2027-01")).points
  expect points[..6].map(it => it.waiting) == [1000, 500, 250, 125, 63, 32]
  expect points.all(it => it.no_way_out == 40)
}

test "a month that's exactly on the limit will do, and one that's over by one won't" {
  expect headline(halving(165)) == :month(month("2027-04"))
  expect headline(halving(164)) == :month(month("2027-05"))
  expect headline(halving(1040)) == :month(month("2027-01"))

  // The last month has 41.
  expect Forecast(announced_plan(), halving(41), month("2027-01")).obstacle is none
}

test "no month is suggested while more are stuck than the limit allows" {
  expect obstacle(halving(39)) == :old_phones
}

test "the pace is to blame once the stuck alone are within the limit" {
  // Half of the last customer never updates.
  expect obstacle(halving(40)) == :slow_pace
  expect obstacle(Assumptions { ..halving(40), history: Map() }) == :no_pace

  // New phones leave one of the 40 stuck.
  expect obstacle(Assumptions { ..halving(1), replacement: 50 }) == :slow_pace
  expect obstacle(Assumptions { ..halving(0), replacement: 50 }) == :old_phones
}

test "new phones free the stuck, unless the newest version is retired too" {
  assumptions = Assumptions { ..halving(1040), replacement: 50 }
  var plan = announced_plan()
  expect Forecast(plan, assumptions, month("2027-01")).points[2].no_way_out == 10
  plan.move_feature(payments, :announced, unrecorded)
  expect Forecast(plan, assumptions, month("2027-01")).points[2].no_way_out == 1047
}

test "those who need a version that nobody was on only start to update this month" {
  var plan = announced_plan()
  plan.add_version(release(3, :older, [], [0; 6]))
  points = Forecast(plan, halving(0), month("2027-03")).points
  expect points[..5].map(it => it.waiting) == [1040, 540, 290, 145, 73]
}

test "earlier months count only if the update that was offered in them was safe" {
  var plan = announced_plan()
  plan.add_version(release(3, :under_2, [login], [24, 0, 0, 0, 0, 0]))
  plan.add_version(release(4, :under_2, [], [0; 6]))

  // Version 2 is safe, but 3 was on offer until 4 came out, so its 7 customers wait too.
  points = Forecast(plan, halving(0), month("2027-03")).points
  expect points[..5].map(it => it.waiting) == [1031, 1031, 1031, 516, 258]
}

test "past new phones count only if the newest version at the count was safe" {
  assumptions = Assumptions { ..halving(0), replacement: 50 }
  var plan = announced_plan()
  plan.add_version(release(3, :under_2, [], [0; 6]))
  expect Forecast(plan, assumptions, month("2027-03")).points[..4].map(it => it.no_way_out)
    == [40, 20, 10, 5]
  plan.move_feature(payments, :announced, unrecorded)
  expect Forecast(plan, assumptions, month("2027-03")).points[..4].map(it => it.no_way_out)
    == [40, 40, 40, 20]
}

test "a month is never in the past, before the count or beyond the forecast" {
  expect headline(halving(165), today: month("2027-09")) == :month(month("2027-09"))
  expect headline(halving(5000), today: month("2020-01")) == :month(month("2027-01"))
  expect headline(halving(165), today: month("2030-01")) == :month(month("2030-01"))
  expect headline(halving(165), today: month("2030-02")) == :counts_too_old
  expect headline(halving(165), today: month("9000-12")) == :counts_too_old
  expect ["2030-01", "2030-02", "9999-12"].map(today => {
    Forecast(announced_plan(), halving(165), month(today)).is_outrun()
  }) == [false, true, true]
}

test "there's nothing to schedule until a feature is announced" {
  expect Schedule(Plan(), halving(0), month("2027-01")).headline == :nothing_announced
  var plan = announced_plan()
  plan.move_feature(login, :off, unrecorded)
  expect Schedule(plan, halving(5000), month("2027-01")).headline == :nothing_announced
}

// Follows each group by itself, with none of the real code's helpers. Only the first feature is
// retired, and everyone who can update or replace a phone does so at the first chance.
fn model(versions: [Drawn], replaces_phones: Bool, now: Int, ahead: Int) -> Point {
  counted = versions.filter(it => it.customers.any(count => count > 0))
  is_newest_bad = versions.max_by(it => it.major) is some(newest) and newest.uses[0]
  was_newest_bad = counted.max_by(it => it.major) is some(was) and was.uses[0]
  has_new_phone =
    replaces_phones and not is_newest_bad and ahead > (if was_newest_bad { now } else { 0 })

  var point = Point { waiting: 0, no_way_out: 0 }
  for own in versions {
    for age, count in own.customers {
      match (own.uses[0], offered(counted, own, age), offered(versions, own, age)) {
        (_, _, :bad) | (true, _, :nothing) => if not has_new_phone { point.no_way_out += count }
        (true, :safe, :safe) => if ahead == 0 { point.waiting += count }
        (true, _, :safe) | (false, :bad, :safe) => if ahead <= now { point.waiting += count }
        else => {}
      }
    }
  }

  point
}

type Offered = nothing | safe | bad

fn offered(versions: [Drawn], own: Drawn, age: Int) -> Offered {
  newer = versions.filter(it => it.major > own.major and age <= Int(it.oldest_phone))
  newest = newer.max_by(it => it.major) else return :nothing
  if newest.uses[0] { :bad } else { :safe }
}

data Sketch { oldest_phone: PhoneAge, is_bad: Bool, is_counted: Bool }

test "each month matches a model that follows every group" (
  sketches: [Sketch; 4],
  replaces_phones: Bool,
  now: Few,
) {
  majors: [Few; 4] = [2, 0, 3, 1]
  versions = List.filled_by(4, at => Drawn {
    major: majors[at],
    oldest_phone: sketches[at].oldest_phone,
    uses: [sketches[at].is_bad, true, false],
    customers: if sketches[at].is_counted { [1, 2, 3, 1, 2, 3] } else { [0; 6] },
  })

  var assumptions = Assumptions { ..halving(0), replacement: if replaces_phones { 100 } else { 0 } }
  assumptions.history[month("2026-12")] = Updates { behind: 1, updated: 1 }
  plan = drawn_plan(versions, [:announced, :supported, :supported])
  expect Forecast(plan, assumptions, assumptions.month(now)).points[..6]
    == List.filled_by(6, ahead => model(versions, replaces_phones, now, ahead))
}
