// The brief's words, as definitions. None of this runs. The claims in the other files compare their
// code with it, so it mustn't call that code.
import ./phones { PhoneAge }
import ./plan { Plan }
import ./version { Version }

// A feature is retired as soon as it's announced, since updating to it would only delay the harm.
pub spec fn uses_retired(plan: Plan, version: Version) -> Bool {
  any feature in plan.features { feature.stage != :supported and version.uses.has(feature.id) }
}

pub spec fn uses_off(plan: Plan, version: Version) -> Bool {
  any feature in plan.features { feature.stage == :off and version.uses.has(feature.id) }
}

// The target is newer, runs on the customer's phone, and avoids every retired feature.
pub spec fn is_way_out(plan: Plan, from: Version, age: PhoneAge, target: Version) -> Bool {
  from.number < target.number
    and Int(target.oldest_phone) >= Int(age)
    and not uses_retired(plan, target)
}

pub spec fn can_update(plan: Plan, version: Version, age: PhoneAge) -> Bool {
  uses_retired(plan, version)
    and (any target in plan.versions { is_way_out(plan, version, age, target) })
}

pub spec fn customers(version: Version) -> Int { version.customers.sum(count => Int(count)) }

// A version's customers count once if it uses any retired features, whether that's one or ten.
pub spec fn affected(plan: Plan, version: Version) -> Int {
  if uses_retired(plan, version) { customers(version) } else { 0 }
}

pub spec fn able_to_update(plan: Plan, version: Version) -> Int {
  PhoneAge.all.sum(age => if can_update(plan, version, age) {
    Int(version.customers[Int(age)])
  } else {
    0
  })
}

pub spec fn all_affected(plan: Plan) -> Int {
  plan.versions.sum(version => affected(plan, version))
}

pub spec fn all_able_to_update(plan: Plan) -> Int {
  plan.versions.sum(version => able_to_update(plan, version))
}
