// What a team could change when a card has no safe month.
import time { YearMonth }
import ./assumptions { Assumptions, CountMonth }
import ./impact
import ./lemmas/alike_finish
import ./phones { Count, PhoneAge }
import ./plan { Feature, Plan }
import ./promises
import ./scenario { Scenario }
import ./timeline { horizon }

// Each month here is the headline once the change is made.
pub type Remedy =
  | keep(feature: Feature, month: YearMonth)
  | release(oldest_phone: PhoneAge, freed: Int, month: YearMonth)
  | raise_limit(limit: Count, month: YearMonth)

// Whichever board the team ends up with by taking this way out, its month is that board's headline.
spec fn works(remedy: Remedy, scenario: Scenario, today: CountMonth) -> Bool {
  (plan, assumptions) = (scenario.plan, scenario.assumptions)
  match remedy {
    :keep(feature, month) => every after: Plan {
      if promises.is_moved(plan, after, feature.id, :supported, none) {
        promises.is_finish(after, assumptions, today, month)
      }
    }
    :release(oldest_phone, freed, month) => every after: Plan {
      if promises.is_released(plan, after, oldest_phone) {
        promises.is_finish(after, assumptions, today, month)
          and freed == promises.all_stuck(plan) - promises.all_stuck(after)
      }
    }
    :raise_limit(limit, month) =>
      promises.is_finish(plan, Assumptions { ..assumptions, limit }, today, month)
  }
}

spec fn keeping_would_do(scenario: Scenario, feature: Feature, today: CountMonth) -> Bool {
  any after: Plan {
    promises.is_moved(scenario.plan, after, feature.id, :supported, none)
      and promises.has_finish(after, scenario.assumptions, today)
  }
}

spec fn release_would_do(scenario: Scenario, oldest_phone: PhoneAge, today: CountMonth) -> Bool {
  not scenario.plan.versions.is_empty()
    and (any after: Plan {
      promises.is_released(scenario.plan, after, oldest_phone)
        and promises.has_finish(after, scenario.assumptions, today)
    })
}

pub fn find(scenario: Scenario, today: CountMonth) -> List<Remedy> {
  spec lacks_month = promises.has_announced(scenario.plan)
    and promises.elapsed(scenario.assumptions, today) <= promises.last_month
    and promises.dates_hold(scenario.plan, scenario.assumptions, today)
    and not promises.has_finish(scenario.plan, scenario.assumptions, today)

  claim every remedy in result { works(remedy, scenario, today) }
  claim lacks_month or result.is_empty()

  // No feature is withheld whose keeping would do, and no release reaches further than it has to.
  claim every feature in scenario.plan.features {
    if lacks_month and feature.stage == :announced and keeping_would_do(scenario, feature, today) {
      any remedy in result { remedy is :keep(kept, _) and kept == feature }
    }
  }

  claim every age: PhoneAge {
    if lacks_month and release_would_do(scenario, age, today) {
      any remedy in result { remedy is :release(reach, _, _) and Int(reach) <= Int(age) }
    }
  }

  if scenario.schedule(today).headline is not :no_safe_month { return [] }

  var found = scenario.plan.features_at(:announced).filter_map(it => keeping(scenario, it, today))
  prove every feature in scenario.plan.features_at(:announced) {
    if keeping_would_do(scenario, feature, today) {
      any remedy in found { remedy is :keep(kept, _) and kept == feature }
    }
  }

  if releasing(scenario, today) is some(remedy) { found.push(remedy) }
  if raising_limit(scenario, today) is some(remedy) { found.push(remedy) }
  found
}

fn keeping(scenario: Scenario, feature: Feature, today: CountMonth) -> Remedy? {
  claim if result is some(remedy) { works(remedy, scenario, today) }
  claim if keeping_would_do(scenario, feature, today) {
    result is some(:keep(kept, _)) and kept == feature
  }

  kept = scenario.with_move(feature.id, :supported, today)
  prove every after: Plan {
    if promises.is_moved(scenario.plan, after, feature.id, :supported, none) {
      alike_finish.finish_alike(kept.plan, after, scenario.assumptions, today)
    }
  } by {
    alike_finish.kept_boards_finish_alike(
      scenario.plan, kept.plan, after, feature.id, scenario.assumptions, today,
    )
  }

  :month(month) = kept.schedule(today).headline else return none
  Remedy.keep(feature, month)
}

// Finds how far back a new release would have to reach. It isn't enough to leave few enough unable
// to update, since those who could and haven't yet count toward the limit too.
fn releasing(scenario: Scenario, today: CountMonth) -> Remedy? {
  claim if result is some(remedy) { works(remedy, scenario, today) }
  claim every age: PhoneAge {
    if release_would_do(scenario, age, today) {
      result is some(:release(reach, _, _)) and Int(reach) <= Int(age)
    }
  }

  for age in PhoneAge.all {
    if releasing_for(scenario, age, today) is some(remedy) { return remedy }
  }

  none
}

fn releasing_for(scenario: Scenario, oldest_phone: PhoneAge, today: CountMonth) -> Remedy? {
  claim if result is some(remedy) { works(remedy, scenario, today) }
  claim (result is not none) == release_would_do(scenario, oldest_phone, today)
  claim if result is some(remedy) { remedy is :release(reach, _, _) and reach == oldest_phone }

  released = try scenario.with_release(oldest_phone)
  prove every after: Plan {
    if promises.is_released(scenario.plan, after, oldest_phone) {
      alike_finish.finish_alike(released.plan, after, scenario.assumptions, today)
        and promises.all_stuck(released.plan) == promises.all_stuck(after)
    }
  } by {
    alike_finish.released_boards_finish_alike(
      scenario.plan, released.plan, after, oldest_phone, scenario.assumptions, today,
    )
  }

  :month(month) = released.schedule(today).headline else return none
  freed = impact.split_all(scenario.plan).stuck - impact.split_all(released.plan).stuck
  Remedy.release(oldest_phone, freed, month)
}

// Finds the limit that would allow a shutdown within a year, if no date or notice held it back.
fn raising_limit(scenario: Scenario, today: CountMonth) -> Remedy? {
  claim if result is some(remedy) { works(remedy, scenario, today) }

  current = scenario.forecast(today)
  limit = try Count.of(current.points[min(current.now + 12, horizon)].stranded())
  var raised = copy scenario
  raised.assumptions.limit = limit
  :month(month) = raised.schedule(today).headline else return none
  Remedy.raise_limit(limit, month)
}
