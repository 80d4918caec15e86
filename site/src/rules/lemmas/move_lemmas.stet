// Steps for the proofs in moves.stet: what announcing or switching off adds to the totals.
import ../assumptions { CountMonth }
import ../plan { Plan }
import ../promises {
  able_to_update, affected, all_affected, all_stuck, customers, is_at, is_moved, uses_off,
  uses_retired,
}
import ../version { Version }

pub proof fn announcing_adds_its_users(before: Plan, after: Plan, id: Int, today: CountMonth?) {
  require is_moved(before, after, id, :announced, today)

  spec added = before.versions.filter(it => it.uses.has(id) and not uses_retired(before, it))
  claim every version in before.versions {
    uses_retired(after, version)
      == (uses_retired(before, version) or (before.has_feature(id) and version.uses.has(id)))
  }

  claim if before.has_feature(id) {
    all_affected(after) == all_affected(before) + added.sum(it => customers(it))
  }
}

pub proof fn switching_off_adds_its_users(before: Plan, after: Plan, id: Int, today: CountMonth?) {
  require is_moved(before, after, id, :off, today)
  require any feature in before.features { feature.id == id and feature.stage == :announced }
  claim every version in before.versions {
    uses_retired(after, version) == uses_retired(before, version)
      and uses_off(after, version) == (uses_off(before, version) or version.uses.has(id))
      and (if version.uses.has(id) { uses_retired(before, version) })
  }
}

// Any count over the Off column grows by just the versions that join it.
pub proof fn off_column_grows(
  before: Plan,
  after: Plan,
  id: Int,
  now: fn(Version) -> Int,
  was: fn(Version) -> Int,
  added: fn(Version) -> Int,
) {
  require after.versions == before.versions
  require every it in before.versions {
    uses_off(after, it) == (uses_off(before, it) or it.uses.has(id))
      and now(it) == was(it)
      and (if it.uses.has(id) { added(it) == was(it) })
  }

  claim after.versions.filter(it => is_at(after, it, :off)).sum(now)
    == before.versions.filter(it => is_at(before, it, :off)).sum(was)
      + before.versions.filter(it => it.uses.has(id) and not uses_off(before, it)).sum(added)
}

pub proof fn retiring_more_strands_no_fewer(before: Plan, after: Plan) {
  require before.versions == after.versions
  require every version in before.versions {
    if uses_retired(before, version) { uses_retired(after, version) }
  }

  claim all_affected(after) >= all_affected(before)
  claim all_stuck(after) >= all_stuck(before)

  prove every version in before.versions {
    affected(after, version) - able_to_update(after, version)
      >= affected(before, version) - able_to_update(before, version)
  }
}
