// What a team could change when no month is within its limit.
import time { YearMonth }
import ./forecast { Suggestion, horizon }
import ./impact
import ./phones { Count, PhoneAge }
import ./plan { Feature }
import ./scenario { Scenario }

// Each month here is the forecast's own suggestion once the change is made.
pub type Remedy =
  | keep(feature: Feature, month: YearMonth)
  | release(oldest_phone: PhoneAge, freed: Int, month: YearMonth)
  | raise_limit(limit: Count, month: YearMonth)

pub fn find(scenario: Scenario, today: YearMonth) -> List<Remedy> {
  if scenario.forecast(today).suggestion is not :over_limit(_) { return [] }

  var found = scenario.plan.features_at(:announced).filter_map(it => keeping(scenario, it, today))
  if releasing(scenario, today) is some(remedy) { found.push(remedy) }
  if raising_limit(scenario, today) is some(remedy) { found.push(remedy) }
  found
}

fn keeping(scenario: Scenario, feature: Feature, today: YearMonth) -> Remedy? {
  kept = scenario.with_move(feature.id, :supported)
  :month(month) = kept.forecast(today).suggestion else return none
  Remedy.keep(feature, month)
}

// Finds how far back a new release would have to reach. It isn't enough to leave few enough unable
// to update, since those who could and haven't yet count toward the limit too.
fn releasing(scenario: Scenario, today: YearMonth) -> Remedy? {
  stuck = impact.split_all(scenario.plan).stuck
  for age in PhoneAge.all {
    outlook = (try scenario.with_release(age)).forecast(today)
    if outlook.suggestion is :month(month) {
      return Remedy.release(age, stuck - outlook.split.stuck, month)
    }
  }

  none
}

// Finds the limit that would allow a shutdown within a year.
fn raising_limit(scenario: Scenario, today: YearMonth) -> Remedy? {
  current = scenario.forecast(today)
  limit = try Count.of(current.points[min(current.now + 12, horizon)].stranded())
  var raised = copy scenario
  raised.assumptions.limit = limit
  :month(month) = raised.forecast(today).suggestion else return none
  Remedy.raise_limit(limit, month)
}
