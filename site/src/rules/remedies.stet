// What a team could change when no month is within its limit.
import time { YearMonth }
import ./assumptions { Assumptions }
import ./forecast { Suggestion, horizon }
import ./impact
import ./lemmas
import ./phones { Count, PhoneAge }
import ./plan { Feature, Plan }
import ./promises
import ./scenario { Scenario }

// Each month here is the forecast's own suggestion once the change is made.
pub type Remedy =
  | keep(feature: Feature, month: YearMonth)
  | release(oldest_phone: PhoneAge, freed: Int, month: YearMonth)
  | raise_limit(limit: Count, month: YearMonth)

// Whichever board the team ends up with by taking this way out, its month is the first safe one.
spec fn works(remedy: Remedy, scenario: Scenario, today: YearMonth) -> Bool {
  (plan, assumptions) = (scenario.plan, scenario.assumptions)
  match remedy {
    :keep(feature, month) => every after: Plan {
      if promises.is_moved(plan, after, feature.id, :supported, none) {
        promises.is_first_safe(after, assumptions, today, month)
      }
    }
    :release(oldest_phone, freed, month) => every after: Plan {
      if promises.is_released(plan, after, oldest_phone) {
        promises.is_first_safe(after, assumptions, today, month)
          and freed == promises.all_stuck(plan) - promises.all_stuck(after)
      }
    }
    :raise_limit(limit, month) =>
      promises.is_first_safe(plan, Assumptions { ..assumptions, limit }, today, month)
  }
}

spec fn keeping_would_do(scenario: Scenario, feature: Feature, today: YearMonth) -> Bool {
  any after: Plan {
    promises.is_moved(scenario.plan, after, feature.id, :supported, none)
      and promises.has_safe_month(after, scenario.assumptions, today)
  }
}

spec fn release_would_do(scenario: Scenario, oldest_phone: PhoneAge, today: YearMonth) -> Bool {
  not scenario.plan.versions.is_empty()
    and (any after: Plan {
      promises.is_released(scenario.plan, after, oldest_phone)
        and promises.has_safe_month(after, scenario.assumptions, today)
    })
}

pub fn find(scenario: Scenario, today: YearMonth) -> List<Remedy> {
  spec is_over_limit = promises.has_announced(scenario.plan)
    and promises.elapsed(scenario.assumptions, today) <= promises.last_month
    and not promises.has_safe_month(scenario.plan, scenario.assumptions, today)

  claim every remedy in result { works(remedy, scenario, today) }
  claim is_over_limit or result.is_empty()

  // No feature is withheld whose keeping would do, and no release reaches further than it has to.
  claim every feature in scenario.plan.features {
    if is_over_limit
        and feature.stage == :announced
        and keeping_would_do(scenario, feature, today) {
      any remedy in result { remedy is :keep(kept, _) and kept == feature }
    }
  }

  claim every age: PhoneAge {
    if is_over_limit and release_would_do(scenario, age, today) {
      any remedy in result { remedy is :release(reach, _, _) and Int(reach) <= Int(age) }
    }
  }

  if scenario.forecast(today).suggestion is not :over_limit(_) { return [] }

  var found = scenario.plan.features_at(:announced).filter_map(it => keeping(scenario, it, today))
  if releasing(scenario, today) is some(remedy) { found.push(remedy) }
  if raising_limit(scenario, today) is some(remedy) { found.push(remedy) }
  found
}

fn keeping(scenario: Scenario, feature: Feature, today: YearMonth) -> Remedy? {
  claim if result is some(remedy) { works(remedy, scenario, today) }
  claim if keeping_would_do(scenario, feature, today) {
    result is some(:keep(kept, _)) and kept == feature
  }

  kept = scenario.with_move(feature.id, :supported)
  prove every after: Plan {
    if promises.is_moved(scenario.plan, after, feature.id, :supported, none) {
      lemmas.are_alike(kept.plan, after)
    }
  } by {
    lemmas.card_order_is_ignored(scenario.plan, kept.plan, after, feature.id, :supported, none)
  }

  :month(month) = kept.forecast(today).suggestion else return none
  Remedy.keep(feature, month)
}

// Finds how far back a new release would have to reach. It isn't enough to leave few enough unable
// to update, since those who could and haven't yet count toward the limit too.
fn releasing(scenario: Scenario, today: YearMonth) -> Remedy? {
  claim if result is some(remedy) { works(remedy, scenario, today) }
  claim every age: PhoneAge {
    if release_would_do(scenario, age, today) {
      result is some(:release(reach, _, _)) and Int(reach) <= Int(age)
    }
  }

  for age in PhoneAge.all {
    if releasing_for(scenario, age, today) is some(remedy) { return remedy }
  }

  none
}

fn releasing_for(scenario: Scenario, oldest_phone: PhoneAge, today: YearMonth) -> Remedy? {
  claim if result is some(remedy) { works(remedy, scenario, today) }
  claim (result is not none) == release_would_do(scenario, oldest_phone, today)
  claim if result is some(remedy) { remedy is :release(reach, _, _) and reach == oldest_phone }

  released = try scenario.with_release(oldest_phone)
  prove every after: Plan {
    if promises.is_released(scenario.plan, after, oldest_phone) {
      lemmas.are_alike(released.plan, after)
    }
  } by {
    lemmas.releases_are_alike(scenario.plan, released.plan, after, oldest_phone)
  }

  outlook = released.forecast(today)
  :month(month) = outlook.suggestion else return none
  Remedy.release(oldest_phone, impact.split_all(scenario.plan).stuck - outlook.split.stuck, month)
}

// Finds the limit that would allow a shutdown within a year.
fn raising_limit(scenario: Scenario, today: YearMonth) -> Remedy? {
  claim if result is some(remedy) { works(remedy, scenario, today) }

  current = scenario.forecast(today)
  limit = try Count.of(current.points[min(current.now + 12, horizon)].stranded())
  var raised = copy scenario
  raised.assumptions.limit = limit
  :month(month) = raised.forecast(today).suggestion else return none
  Remedy.raise_limit(limit, month)
}
