// What a move would do, worked out before it's made.
import time { YearMonth }
import ./assumptions { Assumptions, CountMonth }
import ./impact
import ./lemmas/alike_totals
import ./lemmas/move_lemmas
import ./plan { Feature, Plan }
import ./promises
import ./scenario { Scenario }
import ./schedule { Entry, Schedule, Timing }

// Both counts leave out anyone whom another retirement has already reached.
pub data Effect { affected: Int, stuck: Int }

// `stuck` can be more than `affected`, since a feature may have been in other people's way out.
pub fn of_announcing(scenario: Scenario, feature_id: Int, today: CountMonth) -> Effect {
  spec plan = scenario.plan
  spec newly_affected =
    plan.versions.filter(it => it.uses.has(feature_id) and not promises.uses_retired(plan, it))

  // This is about the board that the move would really leave, wherever the card is dropped.
  claim every after: Plan {
    if promises.is_moved(plan, after, feature_id, :announced, today) {
      result.affected == promises.all_affected(after) - promises.all_affected(plan)
        and result.stuck == promises.all_stuck(after) - promises.all_stuck(plan)
    }
  }

  // The harm: nobody whom another retirement has reached is counted again.
  claim if plan.has_feature(feature_id) {
    result.affected == newly_affected.sum(version => promises.customers(version))
  }

  claim result.affected >= 0 and result.stuck >= 0

  before = impact.split_all(scenario.plan)
  trial = scenario.with_move(feature_id, :announced, today)
  announced = impact.split_all(trial.plan)
  proof move_lemmas.announcing_adds_its_users(plan, trial.plan, feature_id, today)
  proof move_lemmas.retiring_more_strands_no_fewer(plan, trial.plan)
  prove every after: Plan {
    if promises.is_moved(plan, after, feature_id, :announced, today) {
      alike_totals.are_alike(trial.plan, after)
    }
  } by {
    alike_totals.card_order_is_ignored(plan, trial.plan, after, feature_id, :announced, today)
  }

  Effect {
    affected: announced.affected() - before.affected(),
    stuck: announced.stuck - before.stuck,
  }
}

// The schedule if a supported feature were announced now, at the foot of the column.
pub fn schedule_if_announced(scenario: Scenario, feature_id: Int, today: CountMonth) -> Schedule {
  claim if scenario.plan.has_feature(feature_id) {
    any after: Plan {
      promises.is_moved(scenario.plan, after, feature_id, :announced, today)
        and promises.is_put_before(scenario.plan, after, feature_id, none)
        and result == Schedule(after, scenario.assumptions, today)
    }
  }

  scenario.with_move(feature_id, :announced, today).schedule(today)
}

// What a supported card's badge says. Those that it `endangers` are as announcing would leave them.
pub type Prospect = safe(YearMonth) | endangers(List<Entry>) | needs_counts | no_month

// Its date held and is at risk, or it had a month and has none.
spec fn is_harmed(entry: Entry, current: Schedule) -> Bool {
  any was in current.entries {
    was.feature.id == entry.feature.id and match entry.timing {
      :suggested(_) => false
      :dated(_, risks) => not risks.is_empty() and not was.timing.is_at_risk()
      :no_month(_) => was.timing is not :no_month(_)
    }
  }
}

// Compares the current schedule with the one that announcing the feature would give.
pub fn prospect(current: Schedule, announced: Schedule, feature_id: Int) -> Prospect {
  spec harmed = announced.entries.filter(it => is_harmed(it, current))

  claim match announced.timing(feature_id) {
    some(:suggested(month)) => if harmed.is_empty() {
      result == :safe(month)
    } else {
      result is :endangers(named) and named == harmed
    }
    some(:no_month(:counts_too_old)) => result == :needs_counts
    else => result == :no_month
  }

  match announced.timing(feature_id) {
    some(:suggested(month)) => {
      others = announced.entries.filter(entry => current.entries.any(was => is_setback(was, entry)))
      if others.is_empty() { :safe(month) } else { :endangers(others) }
    }
    some(:no_month(:counts_too_old)) => :needs_counts
    else => :no_month
  }
}

fn is_setback(was: Entry, entry: Entry) -> Bool {
  was.feature.id == entry.feature.id
    and ((entry.timing.is_at_risk() and not was.timing.is_at_risk())
      or (entry.timing.month() is none and was.timing.month() is not none))
}

// The harm: announcing a card that says "Safe in" leaves every date that held holding, and every
// card that had a month with one.
pub proof fn safe_harms_no_other(
  plan: Plan,
  after: Plan,
  assumptions: Assumptions,
  today: CountMonth,
  feature: Feature,
) {
  spec current = Schedule(plan, assumptions, today)
  spec announced = Schedule(after, assumptions, today)

  require plan.features.has(feature) and feature.stage == :supported
  require promises.is_moved(plan, after, feature.id, :announced, today)
  require prospect(current, announced, feature.id) is :safe(_)

  claim every was in current.entries {
    any entry in announced.entries {
      entry.feature == was.feature
        and (if was.timing.month() is not none { entry.timing.month() is not none })
        and (if was.timing is :dated(_, risks) and risks.is_empty() {
          entry.timing is :dated(_, still) and still.is_empty()
        })
    }
  }

  // Every announced card is still there, and `prospect` found none of them harmed.
  prove every was in current.entries {
    any entry in announced.entries { entry.feature == was.feature }
  }

  prove every entry in announced.entries { not is_harmed(entry, current) }
}

// Who would be cut off that isn't yet. Only an announced feature's card asks.
pub fn of_switching_off(scenario: Scenario, feature_id: Int, today: CountMonth) -> impact.Split {
  spec plan = scenario.plan
  spec newly_off =
    plan.versions.filter(it => it.uses.has(feature_id) and not promises.uses_off(plan, it))
  spec is_announced = any feature in plan.features {
    feature.id == feature_id and feature.stage == :announced
  }

  claim if is_announced {
    result.total() == newly_off.sum(version => promises.customers(version))
      and result.can_update == newly_off.sum(version => promises.able_to_update(plan, version))
      and result.unaffected == 0
  }

  before = impact.split_at(scenario.plan, :off)
  trial = scenario.with_move(feature_id, :off, today)
  after = impact.split_at(trial.plan, :off)
  proof if is_announced {
    move_lemmas.switching_off_adds_its_users(plan, trial.plan, feature_id, today)
    alike_totals.same_retirements_same_figures(plan, trial.plan)
    move_lemmas.off_column_grows(
      plan,
      trial.plan,
      feature_id,
      it => promises.affected(trial.plan, it),
      it => promises.affected(plan, it),
      it => promises.customers(it),
    )
    move_lemmas.off_column_grows(
      plan,
      trial.plan,
      feature_id,
      it => promises.able_to_update(trial.plan, it),
      it => promises.able_to_update(plan, it),
      it => promises.able_to_update(plan, it),
    )
  }

  impact.Split {
    can_update: after.can_update - before.can_update,
    stuck: after.stuck - before.stuck,
  }
}

// The month that an announced feature would get if its date were cleared.
pub fn timing_without_date(scenario: Scenario, feature_id: Int, today: CountMonth) -> Timing? {
  claim if scenario.plan.is_announced(feature_id) {
    any after: Plan {
      after.versions == scenario.plan.versions
        and after.features.size == scenario.plan.features.size
        and (every at, was in scenario.plan.features {
          after.features[at]
            == if was.id == feature_id { Feature { ..was, date: none } } else { was }
        })
        and result == Schedule(after, scenario.assumptions, today).timing(feature_id)
    }
  }

  var trial = copy scenario
  trial.set_date(feature_id, none, today) catch _ { return none }
  trial.schedule(today).timing(feature_id)
}
