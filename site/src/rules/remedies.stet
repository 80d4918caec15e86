// What a team could change when no month is within its limit.
import time { YearMonth }
import ./forecast { Suggestion, horizon }
import ./impact
import ./phones { Count, PhoneAge }
import ./plan { Feature, Plan }
import ./scenario { Scenario }

// Each month here is the forecast's own suggestion once the change is made.
pub type Remedy =
  | keep(feature: Feature, month: YearMonth)
  | release(oldest_phone: PhoneAge, freed: Int)
  | raise_limit(limit: Count, month: YearMonth)

pub fn find(scenario: Scenario, today: YearMonth) -> List<Remedy> {
  if scenario.forecast(today).suggestion is not :over_limit(_) { return [] }

  var found = scenario.plan.features_at(:announced).filter_map(it => keeping(scenario, it, today))
  if releasing(scenario.plan, scenario.assumptions.limit) is some(remedy) { found.push(remedy) }
  if raising_limit(scenario, today) is some(remedy) { found.push(remedy) }
  found
}

fn keeping(scenario: Scenario, feature: Feature, today: YearMonth) -> Remedy? {
  kept = scenario.with_move(feature.id, :supported)
  :month(month) = kept.forecast(today).suggestion else return none
  Remedy.keep(feature, month)
}

// Finds how far back a new release would have to reach, to leave few enough unable to update.
fn releasing(plan: Plan, limit: Count) -> Remedy? {
  stuck = impact.split_all(plan).stuck
  if stuck <= limit { return none }

  var freed = 0
  for age in PhoneAge.all {
    freed += plan.versions
      .filter(it => impact.fate(plan, it, age) is :stuck)
      .sum(it => Int(it.customers_on(age)))
    if stuck - freed <= limit { return Remedy.release(age, freed) }
  }

  panic("a release for every phone frees everyone")
}

// Finds the limit that would allow a shutdown within a year.
fn raising_limit(scenario: Scenario, today: YearMonth) -> Remedy? {
  current = scenario.forecast(today)
  limit = try Count.of(current.points[min(current.now + 12, horizon)].stranded())
  var raised = copy scenario
  raised.assumptions.limit = limit
  :month(month) = raised.forecast(today).suggestion else return none
  Remedy.raise_limit(limit, month)
}
