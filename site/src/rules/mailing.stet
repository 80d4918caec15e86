// Whom to write to ahead of each shutdown. The schedule's column and the CSV both come from here.
import time { YearMonth }
import ./app_store { AppStore }
import ./impact
import ./phones { PhoneAge }
import ./plan { Plan }
import ./schedule { Entry }
import ./version { Version }

// A shutdown that's to come has the month of its row in the schedule, which is none for "No month".
pub type Cutoff = already_off | to_come(YearMonth?)

// The customers who have this version on a phone of this age.
pub data Line { version: Version, age: PhoneAge, cutoff: Cutoff }

pub fn Line.customers(self) -> Int { @version.customers_on(@age) }

// A line for each group that's affected, or would be by its update, from the newest version down.
pub fn lines(plan: Plan, entries: [Entry]) -> List<Line> {
  store = app_store.this_month(plan)
  plan.newest_first().flat_map(version => lines_for(plan, store, entries, version))
}

fn lines_for(plan: Plan, store: AppStore, entries: [Entry], version: Version) -> List<Line> {
  is_affected = impact.stage_of(plan, version) != :supported
  PhoneAge.all
    .filter(age => version.customers_on(age) > 0 and (is_affected or store.is_unsafe(version, age)))
    .map(age => Line { version, age, cutoff: cutoff_of(plan, store, entries, version, age) })
}

// The first shutdown to break their version or their update is the one that cuts them off.
fn cutoff_of(
  plan: Plan,
  store: AppStore,
  entries: [Entry],
  version: Version,
  age: PhoneAge,
) -> Cutoff {
  if impact.stage_of(plan, version) == :off { return :already_off }
  months = entries
    .filter(it => version.uses.has(it.feature.id) or store.leads_to(version, age, it.feature))
    .map(it => it.timing.month())

  // With nothing to come, they only have a line because their update uses a feature that's off.
  if months.is_empty() { return :already_off }
  :to_come(months.filter_map(it => it).min())
}

pub fn to_write_to(lines: [Line], month: YearMonth?) -> Int {
  lines.filter(it => it.cutoff == :to_come(month)).sum(it => it.customers())
}
