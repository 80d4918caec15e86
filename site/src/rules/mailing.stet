// Whom to write to ahead of each shutdown. The schedule's column and the CSV both come from here.
import time { YearMonth }
import ./app_store { AppStore }
import ./assumptions { Assumptions, CountMonth }
import ./impact
import ./phones { PhoneAge }
import ./plan { Feature, Plan }
import ./promises
import ./schedule { Entry, Schedule }
import ./version { Version }

// A shutdown that's to come has the month of its row in the schedule, which is none for "No month".
pub type Cutoff = already_off | to_come(YearMonth?)

// The customers who have this version on a phone of this age.
pub data Line { version: Version, age: PhoneAge, cutoff: Cutoff }

pub fn Line.customers(self) -> Int { @version.customers_on(@age) }

// A line for each group that's affected, or would be by its update, from the newest version down.
pub fn lines(plan: Plan, entries: [Entry]) -> List<Line> {
  claim every line in result {
    plan.versions.has(line.version) and promises.has_line(plan, line.version, line.age)
  }

  claim every version in plan.versions {
    every age: PhoneAge {
      if promises.has_line(plan, version, age) {
        any line in result { line.version == version and line.age == age }
      }
    }
  }

  // Since every group has a line, this leaves no room for one to have two.
  claim result.sum(line => line.customers())
    == promises.all_affected(plan) + promises.all_exposed(plan)
  claim if are_announced(entries, plan) {
    every line in result {
      is_cutoff(line.cutoff, plan, entries, line.version, line.age)
    }
  }

  store = app_store.this_month(plan)
  versions = plan.newest_first()
  var all = List<Line>()
  for at, version in versions {
    invariant every done in versions[..at] {
      every age: PhoneAge {
        if promises.has_line(plan, done, age) {
          any line in all { line.version == done and line.age == age }
        }
      }
    }

    invariant all.sum(line => line.customers())
      == versions[..at].sum(it => promises.affected(plan, it))
        + versions[..at].sum(it => promises.exposed(plan, it))

    all.append(lines_for(plan, store, entries, version))
  }

  all
}

spec fn are_announced(entries: [Entry], plan: Plan) -> Bool {
  (every entry in entries {
    plan.features.has(entry.feature) and entry.feature.stage == :announced
  })
    and (every feature in plan.features {
      if feature.stage == :announced {
        any entry in entries { entry.feature == feature }
      }
    })
}

// The month is that of a feature which would cut them off, and no other such feature goes sooner.
spec fn is_cutoff(
  cutoff: Cutoff,
  plan: Plan,
  entries: [Entry],
  version: Version,
  age: PhoneAge,
) -> Bool {
  :to_come(month) = cutoff else return promises.is_cut_off_already(plan, version, age)
  not promises.is_cut_off_already(plan, version, age)
    and (any entry in entries {
      promises.would_cut_off(plan, entry.feature, version, age) and entry.timing.month() == month
    })
    and (every entry in entries {
      if promises.would_cut_off(plan, entry.feature, version, age)
          and entry.timing.month() is some(other) {
        month is some(first) and first <= other
      }
    })
}

fn lines_for(plan: Plan, store: AppStore, entries: [Entry], version: Version) -> List<Line> {
  proved require store.is_for(plan, plan.versions)
  claim every line in result {
    line.version == version and promises.has_line(plan, version, line.age)
  }

  claim every age: PhoneAge {
    if promises.has_line(plan, version, age) {
      any line in result { line.age == age }
    }
  }

  claim result.sum(line => line.customers())
    == promises.affected(plan, version) + promises.exposed(plan, version)
  claim if are_announced(entries, plan) {
    every line in result { is_cutoff(line.cutoff, plan, entries, version, line.age) }
  }

  is_affected = impact.stage_of(plan, version) != :supported
  var found = List<Line>()
  for at, age in PhoneAge.all {
    invariant every done in PhoneAge.all[..at] {
      if promises.has_line(plan, version, done) {
        any line in found { line.age == done }
      }
    }

    invariant found.sum(line => line.customers())
      == if is_affected {
        version.customers[..at].sum(count => Int(count))
      } else {
        PhoneAge.all[..at].sum(it => if promises.is_exposed(plan, version, it) {
          Int(version.customers[Int(it)])
        } else {
          0
        })
      }

    if version.customers_on(age) > 0 and (is_affected or store.is_unsafe(version, age)) {
      found.push(Line { version, age, cutoff: cutoff_of(plan, store, entries, version, age) })
    }
  }

  found
}

// The first shutdown to break their version or their update is the one that cuts them off.
fn cutoff_of(
  plan: Plan,
  store: AppStore,
  entries: [Entry],
  version: Version,
  age: PhoneAge,
) -> Cutoff {
  proved require store.is_for(plan, plan.versions)
  claim if are_announced(entries, plan) and promises.has_line(plan, version, age) {
    is_cutoff(result, plan, entries, version, age)
  }

  if impact.stage_of(plan, version) == :off { return :already_off }
  prove every entry in entries {
    if entry.feature.stage == :announced and plan.features.has(entry.feature) {
      promises.would_cut_off(plan, entry.feature, version, age)
        == (version.uses.has(entry.feature.id)
          or store.update_uses_and_none_further(version, age, entry.feature))
    }
  }

  months = entries
    .filter(
      it => version.uses.has(it.feature.id)
        or store.update_uses_and_none_further(version, age, it.feature)
    )
    .map(it => it.timing.month())

  // With nothing to come, they only have a line because their update uses a feature that's off.
  if months.is_empty() { return :already_off }

  prove if are_announced(entries, plan) {
    any entry in entries { promises.would_cut_off(plan, entry.feature, version, age) }
  }

  prove if are_announced(entries, plan) { not promises.is_cut_off_already(plan, version, age) }
  :to_come(first_of(months))
}

// Any month comes before none.
fn first_of(months: [YearMonth?]) -> YearMonth? {
  claim months.is_empty() or months.has(result)
  claim every month in months {
    if month is some(other) { result is some(first) and first <= other }
  }

  months.filter_map(it => it).min()
}

// A line lists the retired features of its own version, or of its update if there are none. If none
// of those goes in its month, it adds those `in_update` that do.
pub data Named { listed: List<Feature>, in_update: List<Feature> = [] }

spec fn goes_in(entries: [Entry], feature: Feature, cutoff: Cutoff) -> Bool {
  cutoff is :to_come(some(month))
    and (any entry in entries { entry.feature == feature and entry.timing.month() == month })
}

pub fn named(plan: Plan, store: AppStore, entries: [Entry], line: Line) -> Named {
  proved require store.is_for(plan, plan.versions)
  claim every feature in plan.features {
    result.in_update.has(feature)
      == (feature.stage != :supported
        and promises.has_update_using(plan.versions, line.version, line.age, feature.id)
        and goes_in(entries, feature, line.cutoff)
        and (every other in result.listed { not goes_in(entries, other, line.cutoff) }))
  }

  // The harm: no letter gives a month without naming a feature that goes in it.
  claim if are_announced(entries, plan)
      and is_cutoff(line.cutoff, plan, entries, line.version, line.age)
      and line.cutoff is :to_come(some(_)) {
    any entry in entries {
      line.cutoff == :to_come(entry.timing.month())
        and (result.listed.has(entry.feature) or result.in_update.has(entry.feature))
    }
  }

  own = impact.retired_in(plan, line.version)
  brought = plan.features.filter(it => {
    it.stage != :supported and store.update_uses(line.version, line.age, it.id)
  })

  listed = if own.is_empty() { brought } else { own }
  :to_come(some(month)) = line.cutoff else return Named { listed }
  if listed.any(it => is_going(entries, it, month)) { return Named { listed } }
  in_update = brought.filter(it => is_going(entries, it, month))
  prove every entry in entries {
    if are_announced(entries, plan)
        and promises.would_cut_off(plan, entry.feature, line.version, line.age) {
      own.has(entry.feature) or brought.has(entry.feature)
    }
  }

  Named { listed, in_update }
}

fn is_going(entries: [Entry], feature: Feature, month: YearMonth) -> Bool {
  entries.any(it => it.feature == feature and it.timing.month() == month)
}

pub fn to_write_to(lines: [Line], month: YearMonth?) -> Int {
  claim result == lines.sum(line => if line.cutoff == :to_come(month) {
    Int(line.version.customers[Int(line.age)])
  } else {
    0
  })

  lines.filter(it => it.cutoff == :to_come(month)).sum(it => it.customers())
}

// What's claimed of the lines holds for every board's schedule.
pub proof fn lines_follow_the_schedule(plan: Plan, assumptions: Assumptions, today: CountMonth) {
  claim are_announced(Schedule(plan, assumptions, today).entries, plan)
}

// The harm: nobody's app stops working unless they were in that shutdown's mailing, or an earlier
// one.
pub proof fn nobody_goes_unwarned(
  plan: Plan,
  assumptions: Assumptions,
  today: CountMonth,
  entry: Entry,
  version: Version,
  age: PhoneAge,
) {
  spec entries = Schedule(plan, assumptions, today).entries

  require entries.has(entry) and plan.versions.has(version) and version.customers[Int(age)] > 0
  require version.uses.has(entry.feature.id) and not promises.uses_off(plan, version)

  claim any line in lines(plan, entries) {
    line.version == version
      and line.age == age
      and line.cutoff is :to_come(month)
      and (if entry.timing.month() is some(shutdown) {
        month is some(mailed) and mailed <= shutdown
      })
  }
}
