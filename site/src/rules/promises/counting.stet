// Who is affected, and who can update. These are the brief's words, as README.md's "Who is counted"
// spells them out.
part of promises

// A feature is retired as soon as it's announced, since updating to it would only delay the harm.
pub spec fn uses_retired(plan: Plan, version: Version) -> Bool {
  any feature in plan.features { feature.stage != :supported and version.uses.has(feature.id) }
}

pub spec fn uses_off(plan: Plan, version: Version) -> Bool {
  any feature in plan.features { feature.stage == :off and version.uses.has(feature.id) }
}

// Each version is at just one stage, which is that of the furthest feature that it uses.
pub spec fn is_at(plan: Plan, version: Version, stage: Stage) -> Bool {
  match stage {
    :supported => not uses_retired(plan, version)
    :announced => uses_retired(plan, version) and not uses_off(plan, version)
    :off => uses_off(plan, version)
  }
}

pub spec fn runs_on(version: Version, age: PhoneAge) -> Bool {
  Int(version.oldest_phone) >= Int(age)
}

// Of the versions that are out, a customer is offered the newest that runs on their phone, if it's
// newer than theirs.
pub spec fn is_offered(out: [Version], from: Version, age: PhoneAge, target: Version) -> Bool {
  from.number < target.number
    and runs_on(target, age)
    and (every other in out { not runs_on(other, age) or other.number <= target.number })
}

pub spec fn has_safe_offer(plan: Plan, out: [Version], from: Version, age: PhoneAge) -> Bool {
  any target in out {
    is_offered(out, from, age, target) and not uses_retired(plan, target)
  }
}

pub spec fn has_unsafe_offer(plan: Plan, out: [Version], from: Version, age: PhoneAge) -> Bool {
  any target in out {
    is_offered(out, from, age, target) and uses_retired(plan, target)
  }
}

pub spec fn can_update(plan: Plan, version: Version, age: PhoneAge) -> Bool {
  uses_retired(plan, version) and has_safe_offer(plan, plan.versions, version, age)
}

pub spec fn customers(version: Version) -> Int { version.customers.sum(count => Int(count)) }

// A version's customers count once if it uses any retired features, whether that's one or ten.
pub spec fn affected(plan: Plan, version: Version) -> Int {
  if uses_retired(plan, version) { customers(version) } else { 0 }
}

pub spec fn able_to_update(plan: Plan, version: Version) -> Int {
  PhoneAge.all.sum(age => if can_update(plan, version, age) {
    Int(version.customers[Int(age)])
  } else {
    0
  })
}

pub spec fn all_affected(plan: Plan) -> Int {
  plan.versions.sum(version => affected(plan, version))
}

pub spec fn all_able_to_update(plan: Plan) -> Int {
  plan.versions.sum(version => able_to_update(plan, version))
}

pub spec fn all_stuck(plan: Plan) -> Int { all_affected(plan) - all_able_to_update(plan) }

// Their own version is safe, but they would update into a retired feature.
pub spec fn is_exposed(plan: Plan, version: Version, age: PhoneAge) -> Bool {
  not uses_retired(plan, version) and has_unsafe_offer(plan, plan.versions, version, age)
}

pub spec fn exposed(plan: Plan, version: Version) -> Int {
  PhoneAge.all.sum(age => if is_exposed(plan, version, age) {
    Int(version.customers[Int(age)])
  } else {
    0
  })
}

pub spec fn all_exposed(plan: Plan) -> Int { plan.versions.sum(version => exposed(plan, version)) }

pub spec fn has_update_using(out: [Version], from: Version, age: PhoneAge, id: Int) -> Bool {
  any target in out { is_offered(out, from, age, target) and target.uses.has(id) }
}

// Their update uses the feature, and none that's further along.
pub spec fn has_update_using_and_none_further(
  plan: Plan,
  out: [Version],
  from: Version,
  age: PhoneAge,
  feature: Feature,
) -> Bool {
  any target in out {
    is_offered(out, from, age, target)
      and target.uses.has(feature.id)
      and is_at(plan, target, feature.stage)
  }
}

// The feature's next move misses their own version, and is the first to take their update so far.
pub spec fn is_reached_by_update(
  plan: Plan,
  version: Version,
  age: PhoneAge,
  feature: Feature,
) -> Bool {
  not uses_retired(plan, version)
    and not version.uses.has(feature.id)
    and has_update_using_and_none_further(plan, plan.versions, version, age, feature)
}

pub spec fn reached_by_update(plan: Plan, version: Version, feature: Feature) -> Int {
  PhoneAge.all.sum(age => if is_reached_by_update(plan, version, age, feature) {
    Int(version.customers[Int(age)])
  } else {
    0
  })
}

// A version that nobody was on at the count may not have been released then, or even by now.
pub spec fn out_at_count(plan: Plan) -> [Version] {
  plan.versions.filter(version => customers(version) > 0)
}

// What they're offered is safe, and so was what they were offered before this month.
pub spec fn had_way_out(plan: Plan, version: Version, age: PhoneAge) -> Bool {
  can_update(plan, version, age) and has_safe_offer(plan, out_at_count(plan), version, age)
}

pub spec fn able_at_count(plan: Plan, version: Version) -> Int {
  PhoneAge.all.sum(age => if had_way_out(plan, version, age) {
    Int(version.customers[Int(age)])
  } else {
    0
  })
}

pub spec fn all_able_at_count(plan: Plan) -> Int {
  plan.versions.sum(version => able_at_count(plan, version))
}

// Those who can update, but only to a version that nobody was on at the count.
pub spec fn needing_release(plan: Plan) -> Int {
  all_able_to_update(plan) - all_able_at_count(plan)
}

// Their own version is safe, and so is their update, but they may have taken one that wasn't.
pub spec fn was_exposed(plan: Plan, version: Version, age: PhoneAge) -> Bool {
  not uses_retired(plan, version)
    and has_safe_offer(plan, plan.versions, version, age)
    and has_unsafe_offer(plan, out_at_count(plan), version, age)
}

pub spec fn once_exposed(plan: Plan, version: Version) -> Int {
  PhoneAge.all.sum(age => if was_exposed(plan, version, age) {
    Int(version.customers[Int(age)])
  } else {
    0
  })
}

pub spec fn all_once_exposed(plan: Plan) -> Int {
  plan.versions.sum(version => once_exposed(plan, version))
}
