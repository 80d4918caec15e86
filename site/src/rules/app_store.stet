// An app store offers each customer just the newest version that runs on their phone.
import ./impact
import ./phones { PhoneAge }
import ./plan { Feature, Plan, Stage }
import ./promises
import ./version { Version, VersionNumber }

// A version, and the stage of the furthest feature that it uses.
pub data Offer { number: VersionNumber, uses: List<Int>, stage: Stage }

// There's an entry for each PhoneAge, which is none if no version runs on such a phone.
pub type AppStore { newest: List<Offer?> }
  claim @newest.size == PhoneAge.all.size

pub fn this_month(plan: Plan) -> AppStore {
  claim result.is_for(plan, plan.versions)

  stocked_with(plan, plan.versions)
}

// A version that nobody was on at the count is only on offer from this month.
pub fn at_count(plan: Plan) -> AppStore {
  claim result.is_for(plan, promises.out_at_count(plan))

  stocked_with(plan, plan.versions.filter(it => it.total() > 0))
}

fn stocked_with(plan: Plan, out: [Version]) -> AppStore {
  proved require every version in out { plan.versions.has(version) }
  claim result.is_for(plan, out)

  AppStore { newest: PhoneAge.all.map(age => newest_for(plan, out, age)) }
}

pub spec fn AppStore.is_for(self, plan: Plan, out: [Version]) -> Bool {
  every from: Version {
    every age: PhoneAge {
      @is_safe(from, age) == promises.has_safe_offer(plan, out, from, age)
        and @is_unsafe(from, age) == promises.has_unsafe_offer(plan, out, from, age)
        and (every feature: Feature {
          @update_uses_and_none_further(from, age, feature)
            == promises.has_update_using_and_none_further(plan, out, from, age, feature)
        })
        and (every id: Int {
          @update_uses(from, age, id) == promises.has_update_using(out, from, age, id)
        })
    }
  }
}

pub fn newest_for(plan: Plan, out: [Version], age: PhoneAge) -> Offer? {
  proved require every version in out { plan.versions.has(version) }
  claim every version in out {
    if promises.runs_on(version, age) { result is some(offer) and version.number <= offer.number }
  }

  claim if result is some(offer) {
    (any version in out {
      version.number == offer.number and promises.runs_on(version, age)
    })
      and (every version in out {
        if version.number == offer.number {
          version.uses == offer.uses and promises.is_at(plan, version, offer.stage)
        }
      })
  }

  newest = try out.filter(it => it.runs_on(age)).max_by(it => it.number)
  Offer { number: newest.number, uses: newest.uses, stage: impact.stage_of(plan, newest) }
}

// There's an update, and it's of the kind that's wanted.
fn AppStore.offers(self, from: Version, age: PhoneAge, is_wanted: fn(Offer) -> Bool) -> Bool {
  @newest[Int(age)] is some(offer) and offer.number > from.number and is_wanted(offer)
}

// There's an update, and it avoids every retired feature.
pub fn AppStore.is_safe(self, from: Version, age: PhoneAge) -> Bool {
  @offers(from, age, it => it.stage == :supported)
}

// There's an update, and it uses a retired feature.
pub fn AppStore.is_unsafe(self, from: Version, age: PhoneAge) -> Bool {
  @offers(from, age, it => it.stage != :supported)
}

// There's an update, which uses this feature and none that's further along. So the feature's next
// move would be the first to take it that far. This decides whom a card counts, and who gets a
// letter, since an update that's off already can't be cut off again.
pub fn AppStore.update_uses_and_none_further(
  self,
  from: Version,
  age: PhoneAge,
  feature: Feature,
) -> Bool {
  @offers(from, age, it => it.stage == feature.stage and it.uses.has(feature.id))
}

// There's an update, which uses this feature, whatever else it uses. This decides whom a feature
// reaches in a month's figure, and which features a letter names.
pub fn AppStore.update_uses(self, from: Version, age: PhoneAge, id: Int) -> Bool {
  @offers(from, age, it => it.uses.has(id))
}
