// Which groups are written to, and which shutdowns would cut them off.
part of promises

// The group is affected, or would be by its update.
pub spec fn has_line(plan: Plan, version: Version, age: PhoneAge) -> Bool {
  version.customers[Int(age)] > 0
    and (uses_retired(plan, version) or is_exposed(plan, version, age))
}

// Their own version is off, or nothing is wrong with it and their update is off.
pub spec fn is_cut_off_already(plan: Plan, version: Version, age: PhoneAge) -> Bool {
  uses_off(plan, version)
    or (not uses_retired(plan, version)
      and (any target in plan.versions {
        is_offered(plan.versions, version, age, target) and uses_off(plan, target)
      }))
}

// Their version uses the feature, or their update does and isn't off yet.
pub spec fn would_cut_off(plan: Plan, feature: Feature, version: Version, age: PhoneAge) -> Bool {
  version.uses.has(feature.id)
    or (any target in plan.versions {
      is_offered(plan.versions, version, age, target)
        and target.uses.has(feature.id)
        and not uses_off(plan, target)
    })
}
