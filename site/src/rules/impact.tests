import ./helpers {
  Drawn, drawn_plan, login, payments, plan_of, release, statements, three_releases,
}
import ./plan { unrecorded }

test "nobody is affected until something is retired" {
  expect split_all(three_releases()) == Split { unaffected: 246 }
  expect split_all(Plan()) == Split {}
}

test "a phone that's too old for any way out is stuck" {
  var plan = three_releases()
  plan.move_feature(login, :announced, unrecorded)
  expect split_all(plan) == Split { unaffected: 240, can_update: 4, stuck: 2 }
  expect fate(plan, plan.versions[0], :under_4) == :can_update(VersionNumber { major: 3 })
  expect fate(plan, plan.versions[0], :under_8) == :can_update(VersionNumber { major: 2 })
  expect fate(plan, plan.versions[0], :under_10) == :stuck
}

test "a customer who loses two features is counted once, at the further stage" {
  var plan = three_releases()
  plan.move_feature(login, :off, unrecorded)
  plan.move_feature(payments, :announced, unrecorded)
  expect split_all(plan) == Split { unaffected: 200, can_update: 22, stuck: 24 }
  expect split_at(plan, :off) == Split { can_update: 2, stuck: 4 }
  expect split_at(plan, :announced) == Split { can_update: 20, stuck: 20 }
  expect split_at(plan, :supported) == Split { unaffected: 200 }
}

test "retiring a feature strands people who never used it, if their way out did" {
  var plan = three_releases()
  plan.move_feature(payments, :announced, unrecorded)
  expect split_all(plan).stuck == 24
  plan.move_feature(statements, :announced, unrecorded)
  expect users_of(plan, statements) == 200
  expect split_all(plan) == Split { stuck: 246 }
}

test "going back to an older version isn't updating" {
  var plan = three_releases()
  plan.move_feature(statements, :off, unrecorded)
  expect split_all(plan) == Split { unaffected: 46, stuck: 200 }
}

test "a move that exposes some is noticed, even if as many others stop being only exposed" {
  var plan = plan_of([
    release(1, :older, [payments], [5, 0, 0, 0, 0, 0]),
    release(2, :older, [], [0, 5, 0, 0, 0, 0]),
    release(3, :under_4, [payments], [0; 6]),
    release(4, :under_2, [login, statements], [0; 6]),
  ])
  plan.move_feature(login, :announced, unrecorded)
  expect plan.features.map(it => reached_by_update(plan, it)) == [5, 0, 5]
  expect exposed(plan) == 5
  plan.move_feature(payments, :announced, unrecorded)
  expect exposed(plan) == 5
}

// Looks at one customer at a time, with none of the real code's helpers.
fn model(versions: [Drawn], stages: [Stage; 3]) -> Split {
  var split = Split {}
  for own in versions {
    is_hit = [0, 1, 2].any(i => own.uses[i] and stages[i] != :supported)
    for age, count in own.customers {
      newest = versions.filter(it => age <= Int(it.oldest_phone)).max_by(it => it.major)
      has_way_out = newest is some(offer)
        and offer.major > own.major
        and [0, 1, 2].all(i => stages[i] == :supported or not offer.uses[i])

      for _ in 0..count {
        if not is_hit {
          split.unaffected += 1
        } else if has_way_out {
          split.can_update += 1
        } else {
          split.stuck += 1
        }
      }
    }
  }

  split
}

test "the totals match a count of each customer" (drawn: List<Drawn>, stages: [Stage; 3]) {
  versions = Map.of(drawn, it => (it.major, it)).values()
  plan = drawn_plan(versions, stages)
  expected = model(versions, stages)
  expect split_all(plan) == expected
  expect Stage.all.sum(stage => split_at(plan, stage).total()) == expected.total()
  expect Stage.all.sum(stage => split_at(plan, stage).stuck) == expected.stuck
}
