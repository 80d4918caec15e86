// Who a plan affects, and which of them can update their way out.
//
// Customers are counted by cohort: those who share a version and a phone age. A cohort is looked at
// once, however many retired features it uses, so nobody can be counted twice.
import ./phones { PhoneAge }
import ./plan { Plan, Stage }
import ./promises
import ./version { Version, VersionNumber }

pub type Fate = unaffected | can_update(to: VersionNumber) | stuck

pub data Split { unaffected: Int = 0, can_update: Int = 0, stuck: Int = 0 }

pub fn Split.affected(self) -> Int { @can_update + @stuck }

pub fn Split.total(self) -> Int { @unaffected + @affected() }

// A version has got as far as the furthest feature that it uses.
pub fn stage_of(plan: Plan, version: Version) -> Stage {
  claim (result != :supported) == promises.uses_retired(plan, version)
  claim (result == :off) == promises.uses_off(plan, version)

  if uses_any_at(plan, version, :off) { return :off }
  if uses_any_at(plan, version, :announced) { :announced } else { :supported }
}

fn uses_any_at(plan: Plan, version: Version, stage: Stage) -> Bool {
  plan.features.any(feature => feature.stage == stage and version.uses.has(feature.id))
}

// What happens to the customers who have this version on a phone of this age. Those who can update
// are pointed to the newest version that would save them.
pub fn fate(plan: Plan, version: Version, age: PhoneAge) -> Fate {
  claim (result is :unaffected) == not promises.uses_retired(plan, version)
  claim (result is :can_update(_)) == promises.can_update(plan, version, age)
  claim if result is :can_update(number) {
    any target in plan.versions {
      target.number == number and promises.is_way_out(plan, version, age, target)
    }
  }

  if stage_of(plan, version) == :supported { return :unaffected }
  ways_out = plan.versions.filter(target => {
    target.number > version.number and target.runs_on(age) and stage_of(plan, target) == :supported
  })

  newest = ways_out.max_by(target => target.number) else return :stuck
  :can_update(newest.number)
}

pub fn split_version(plan: Plan, version: Version) -> Split {
  claim result.total() == promises.customers(version)
  claim result.affected() == promises.affected(plan, version)
  claim result.can_update == promises.able_to_update(plan, version)
  claim result.unaffected >= 0 and result.can_update >= 0 and result.stuck >= 0

  var split = Split {}
  for age in PhoneAge.all {
    customers = version.customers_on(age)
    match fate(plan, version, age) {
      :unaffected => split.unaffected += customers
      :can_update(_) => split.can_update += customers
      :stuck => split.stuck += customers
    }
  }

  split
}

// Splits everyone.
pub fn split_all(plan: Plan) -> Split {
  claim result.total() == plan.versions.sum(version => promises.customers(version))
  claim result.affected() == promises.all_affected(plan)
  claim result.can_update == promises.all_able_to_update(plan)
  claim result.unaffected >= 0 and result.can_update >= 0 and result.stuck >= 0

  split_versions(plan, plan.versions)
}

// Splits the customers whose version has got to this stage. The three stages share everyone out.
pub fn split_at(plan: Plan, stage: Stage) -> Split {
  split_versions(plan, plan.versions.filter(version => stage_of(plan, version) == stage))
}

// Splits the customers who rely on one feature. These overlap from feature to feature.
pub fn split_users(plan: Plan, feature_id: Int) -> Split {
  split_versions(plan, plan.versions.filter(version => version.uses.has(feature_id)))
}

fn split_versions(plan: Plan, versions: [Version]) -> Split {
  claim result.total() == versions.sum(version => promises.customers(version))
  claim result.affected() == versions.sum(version => promises.affected(plan, version))
  claim result.can_update == versions.sum(version => promises.able_to_update(plan, version))
  claim result.unaffected >= 0 and result.can_update >= 0 and result.stuck >= 0

  var sum = Split {}
  for version in versions {
    split = split_version(plan, version)
    sum.unaffected += split.unaffected
    sum.can_update += split.can_update
    sum.stuck += split.stuck
  }

  sum
}
