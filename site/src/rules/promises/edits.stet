// What a move or a release does to a board.
part of promises

// The same board with one feature at another stage. Its cards may be in any order.
pub spec fn is_moved(before: Plan, after: Plan, id: Int, stage: Stage, today: CountMonth?) -> Bool {
  after.versions == before.versions
    and (every feature in before.features { after.features.has(moved(feature, id, stage, today)) })
    and (every feature in after.features {
      any was in before.features { feature == moved(was, id, stage, today) }
    })
}

// Announcing records the month, going to Off and back keeps it and the date, and keeping a feature
// forgets both.
pub spec fn moved(feature: Feature, id: Int, stage: Stage, today: CountMonth?) -> Feature {
  if feature.id != id { return feature }
  match (feature.stage, stage) {
    (:supported, :announced) => Feature { ..feature, stage, announced_in: today, date: none }
    (:supported, _) | (_, :supported) => Feature {
      ..feature,
      stage,
      announced_in: none,
      date: none,
    }
    else => Feature { ..feature, stage }
  }
}

// The other cards keep their order, and this one is just before `next`, or last if that isn't
// there.
pub spec fn is_put_before(before: Plan, after: Plan, id: Int, next: Int?) -> Bool {
  others = before.features.filter(it => it.id != id)
  at = others.find_where(it => next == it.id) else others.size
  after.features.size == others.size + 1
    and after.features[at].id == id
    and after.features.without(at) == others
}

// The same board with one more version, which is the newest, avoids every retired feature, and has
// no customers yet.
pub spec fn is_released(before: Plan, after: Plan, oldest_phone: PhoneAge) -> Bool {
  release = after.versions.last() else return false
  after.features == before.features
    and after.versions == before.versions + [release]
    and release.oldest_phone == oldest_phone
    and not uses_retired(before, release)
    and customers(release) == 0
    and (every version in before.versions { version.number < release.number })
}
