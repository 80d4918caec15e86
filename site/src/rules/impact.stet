// Who a plan affects, and which of them can update their way out.
//
// Customers are counted by cohort: those who share a version and a phone age. A cohort is looked at
// once, however many retired features it uses, so nobody can be counted twice.
import ./app_store { AppStore }
import ./assumptions { CountMonth }
import ./phones { PhoneAge }
import ./plan { Feature, Plan, Stage }
import ./promises
import ./version { Version, VersionNumber }

// The `exposed` aren't affected yet, but would update into a retired feature.
pub type Fate = unaffected | exposed(to: VersionNumber) | can_update(to: VersionNumber) | stuck

// The `stuck` are affected and can't update. The exposed are among the `unaffected`.
pub data Split { unaffected: Int = 0, can_update: Int = 0, stuck: Int = 0 }

pub fn Split.affected(self) -> Int { @can_update + @stuck }

pub fn Split.total(self) -> Int { @unaffected + @affected() }

// A version has got as far as the furthest feature that it uses.
pub fn stage_of(plan: Plan, version: Version) -> Stage {
  claim (result != :supported) == promises.uses_retired(plan, version)
  claim (result == :off) == promises.uses_off(plan, version)

  if uses_any_at(plan, version, :off) { return :off }
  if uses_any_at(plan, version, :announced) { :announced } else { :supported }
}

fn uses_any_at(plan: Plan, version: Version, stage: Stage) -> Bool {
  plan.features.any(feature => feature.stage == stage and version.uses.has(feature.id))
}

// The retired features that a version uses, in the board's order.
pub fn retired_in(plan: Plan, version: Version) -> List<Feature> {
  plan.features.filter(it => it.stage != :supported and version.uses.has(it.id))
}

// What happens to the customers who have this version on a phone of this age.
pub fn fate(plan: Plan, version: Version, age: PhoneAge) -> Fate {
  claim (result is :unaffected | :exposed(_)) == not promises.uses_retired(plan, version)
  claim (result is :exposed(_)) == promises.is_exposed(plan, version, age)
  claim (result is :can_update(_)) == promises.can_update(plan, version, age)
  claim if result is :can_update(number) | :exposed(number) {
    any target in plan.versions {
      target.number == number and promises.is_offered(plan.versions, version, age, target)
    }
  }

  // The harm: nobody is sent to an app store that would hand them a retired feature.
  claim if result is :can_update(number) {
    every other in plan.versions {
      if promises.runs_on(other, age) and promises.uses_retired(plan, other) {
        other.number < number
      }
    }
  }

  is_affected = stage_of(plan, version) != :supported
  match app_store.newest_for(plan, plan.versions, age) {
    some(offer) if offer.number > version.number => match (is_affected, offer.stage) {
      (false, :supported) => :unaffected
      (false, _) => :exposed(offer.number)
      (true, :supported) => :can_update(offer.number)
      (true, _) => :stuck
    }
    else => if is_affected { :stuck } else { :unaffected }
  }
}

// Every card asks for its own totals, so what's on offer is found once for each and passed in.
fn split_version(plan: Plan, store: AppStore, version: Version) -> Split {
  proved require store.is_for(plan, plan.versions)
  claim result.total() == promises.customers(version)
  claim result.affected() == promises.affected(plan, version)
  claim result.can_update == promises.able_to_update(plan, version)
  claim result.unaffected >= 0 and result.can_update >= 0 and result.stuck >= 0

  if stage_of(plan, version) == :supported { return Split { unaffected: version.total() } }
  can_update = version.customers_where(age => store.is_safe(version, age))
  Split { can_update, stuck: version.total() - can_update }
}

// Splits everyone.
pub fn split_all(plan: Plan) -> Split {
  claim result.total() == plan.versions.sum(version => promises.customers(version))
  claim result.affected() == promises.all_affected(plan)
  claim result.can_update == promises.all_able_to_update(plan)
  claim result.unaffected >= 0 and result.can_update >= 0 and result.stuck >= 0

  split_versions(plan, plan.versions)
}

// Those who can update, but only to a version that nobody was on at the count.
pub fn needing_release(plan: Plan) -> Int {
  claim result == promises.needing_release(plan)
  claim 0 <= result <= promises.all_able_to_update(plan)

  if plan.versions.all(it => it.total() > 0) { return 0 }
  (store, earlier) = (app_store.this_month(plan), app_store.at_count(plan))
  var had_way_out = 0
  for version in plan.versions { had_way_out += able_at_count(plan, store, earlier, version) }
  split_all(plan).can_update - had_way_out
}

fn able_at_count(plan: Plan, store: AppStore, earlier: AppStore, version: Version) -> Int {
  proved require store.is_for(plan, plan.versions)
  proved require earlier.is_for(plan, promises.out_at_count(plan))
  claim result == promises.able_at_count(plan, version)
  claim 0 <= result <= promises.able_to_update(plan, version)

  if stage_of(plan, version) == :supported { return 0 }
  version.customers_where(age => store.is_safe(version, age) and earlier.is_safe(version, age))
}

// Those whose own version is safe, but who would update into a retired feature. They aren't
// affected yet, so a Split has them among the unaffected.
pub fn exposed(plan: Plan) -> Int {
  claim result == promises.all_exposed(plan) and result >= 0

  store = app_store.this_month(plan)
  var total = 0
  for version in plan.versions {
    count = unaffected_where(plan, version, age => store.is_unsafe(version, age))
    prove count == promises.exposed(plan, version) and count >= 0
    total += count
  }

  total
}

// Those whose own version and update are safe, but who were offered an unsafe one until this month.
pub fn once_exposed(plan: Plan) -> Int {
  claim result == promises.all_once_exposed(plan) and result >= 0

  (store, earlier) = (app_store.this_month(plan), app_store.at_count(plan))
  var total = 0
  for version in plan.versions {
    count = unaffected_where(plan, version, age => {
      earlier.is_unsafe(version, age) and store.is_safe(version, age)
    })

    prove count == promises.once_exposed(plan, version) and count >= 0
    total += count
  }

  total
}

// Those whom a feature's next move would only reach through their update. It leaves out any whose
// update another feature has taken that far already.
pub fn reached_by_update(plan: Plan, feature: Feature) -> Int {
  claim result == plan.versions.sum(version => promises.reached_by_update(plan, version, feature))

  store = app_store.this_month(plan)
  var total = 0
  for version in plan.versions {
    count = unaffected_where(plan, version, age => {
      store.update_uses_and_none_further(version, age, feature) and not version.uses.has(feature.id)
    })

    prove count == promises.reached_by_update(plan, version, feature)
    total += count
  }

  total
}

fn unaffected_where(plan: Plan, version: Version, is_counted: fn(PhoneAge) -> Bool) -> Int {
  if stage_of(plan, version) == :supported { version.customers_where(is_counted) } else { 0 }
}

// Splits the customers whose version has got to this stage. The three stages share everyone out.
pub fn split_at(plan: Plan, stage: Stage) -> Split {
  spec here = plan.versions.filter(version => promises.is_at(plan, version, stage))
  claim result.total() == here.sum(version => promises.customers(version))
  claim result.can_update == here.sum(version => promises.able_to_update(plan, version))
  claim result.affected() == here.sum(version => promises.affected(plan, version))

  split_versions(plan, plan.versions.filter(version => stage_of(plan, version) == stage))
}

// The customers who rely on one feature. These overlap from feature to feature.
pub fn users_of(plan: Plan, feature_id: Int) -> Int {
  spec users = plan.versions.filter(version => version.uses.has(feature_id))
  claim result == users.sum(version => promises.customers(version))

  plan.versions.filter(version => version.uses.has(feature_id)).sum(version => version.total())
}

fn split_versions(plan: Plan, versions: [Version]) -> Split {
  claim result.total() == versions.sum(version => promises.customers(version))
  claim result.affected() == versions.sum(version => promises.affected(plan, version))
  claim result.can_update == versions.sum(version => promises.able_to_update(plan, version))
  claim result.unaffected >= 0 and result.can_update >= 0 and result.stuck >= 0

  store = app_store.this_month(plan)
  var sum = Split {}
  for version in versions {
    split = split_version(plan, store, version)
    sum.unaffected += split.unaffected
    sum.can_update += split.can_update
    sum.stuck += split.stuck
  }

  sum
}

// The harm: retiring more features must never make a stuck customer look able to update.
pub proof fn retiring_more_frees_nobody(
  before: Plan,
  after: Plan,
  version: Version,
  age: PhoneAge,
) {
  require after.versions == before.versions
  require every feature in before.features {
    feature.stage == :supported
      or (any later in after.features { later.id == feature.id and later.stage != :supported })
  }

  claim if fate(before, version, age) is :stuck { fate(after, version, age) is :stuck }
}

// The harm: a card mustn't miss anyone whom announcing it would expose, or count them again.
pub proof fn announcing_exposes_those_it_reaches(
  before: Plan,
  after: Plan,
  feature: Feature,
  version: Version,
  age: PhoneAge,
  today: CountMonth?,
) {
  require before.features.has(feature) and feature.stage == :supported
  require promises.is_moved(before, after, feature.id, :announced, today)
  claim promises.is_reached_by_update(before, version, age, feature)
    == (promises.is_exposed(after, version, age) and not promises.is_exposed(before, version, age))
}

// The harm: the forecast adds up the affected, the exposed and the once exposed, and nobody may be
// in two of those.
pub proof fn nobody_is_forecast_twice(plan: Plan, version: Version, age: PhoneAge) {
  claim if promises.is_exposed(plan, version, age) { fate(plan, version, age) is :exposed(_) }
  claim if promises.was_exposed(plan, version, age) { fate(plan, version, age) is :unaffected }
}
