// The server's features, how far each is toward shutdown, and the app versions that use them.
import json { Json }
import time { YearMonth }
import unicode
import ./assumptions { CountMonth }
import ./phones { Count, PhoneAge }
import ./promises
import ./version { Version, VersionNumber }

pub table Stage | label: Str {
  supported     | "Supported"
  announced     | "Announced"
  off           | "Off"
}

Stage is Json

pub data Feature {
  key id: Int,
  name: Text,
  stage: Stage = :supported,
  // Where this is none, notice is counted from the current month.
  announced_in: CountMonth? = none,
  // Customers were told that it goes in this month.
  date: YearMonth? = none,
}

// A none is written too, so that a reader can tell it from a field that's been lost.
Feature is Json { writes_null = true }

pub type Refusal =
  | blank_name
  | name_taken
  | number_taken
  | missing
  | out_of_ids
  | not_announced
  | month_out_of_range

// A plan that's read from storage or a file is refused unless it keeps these rules too.
pub type Plan {
  pub readonly features: List<Feature> = [],
  pub readonly versions: List<Version> = [],
  next_id: Int = 1,
} where has_own_names(features)
  // allow(slow-guard): A board holds tens of cards and versions.
  claim has_own_numbers(@versions) and has_own_ids(@features, @next_id)
  // A tick for a feature that isn't listed would be inherited by the next new one.
  // allow(slow-guard): A board holds tens of cards and versions.
  claim every version in @versions {
    every id in version.uses {
      any feature in @features { feature.id == id }
    }
  }

pub Plan is Json {
  version = 2

  // The first release could save a tick for a feature that another tab had just removed. It
  // counted toward nothing, so dropping it changes no figure.
  fn upgrade(take old: PlanV1) -> Plan { without_stray_ticks(old) }
}

// A plan as the first release saved it.
type PlanV1 { features: List<Feature> = [], versions: List<Version> = [], next_id: Int = 1 }
  where has_own_names(features)
  // allow(slow-guard): A board holds tens of cards and versions.
  claim has_own_numbers(@versions) and has_own_ids(@features, @next_id)

pub PlanV1 is Json

fn without_stray_ticks(saved: PlanV1) -> Plan {
  claim result.features == saved.features and result.versions.size == saved.versions.size
  claim every at, was in saved.versions {
    result.versions[at] == Version { ..was, uses: result.versions[at].uses }
      and (every feature in saved.features {
        result.versions[at].uses.has(feature.id) == was.uses.has(feature.id)
      })
  }

  versions = saved.versions.map(version => Version {
    ..version,
    uses: version.uses.filter(id => saved.features.any(it => it.id == id)),
  })

  Plan { features: saved.features, versions, next_id: saved.next_id }
}

// No version is listed twice, which would count its customers twice.
spec fn has_own_numbers(versions: [Version]) -> Bool {
  every later in 0..versions.size {
    every earlier in 0..later { versions[earlier].number != versions[later].number }
  }
}

// A feature has one card, and so is at one stage.
spec fn has_own_ids(features: [Feature], next_id: Int) -> Bool {
  (every feature in features { feature.id < next_id })
    and (every later in 0..features.size {
      every earlier in 0..later { features[earlier].id != features[later].id }
    })
}

// Nobody can take one card for another. This is a `where`, and so may be tested as the page runs,
// because the prover can't show that a reader's test of it never panics.
fn has_own_names(features: [Feature]) -> Bool {
  features.all(it => not unicode.trim(it.name).is_empty())
    and Set.of(features.map(it => unicode.name_key(it.name))).size == features.size
}

fn are_listed(ids: [Int], features: [Feature]) -> Bool {
  ids.all(id => features.any(it => it.id == id))
}

pub fn Plan.new() -> Plan { Plan {} }

pub spec fn Plan.has_feature(self, id: Int) -> Bool {
  any feature in @features { feature.id == id }
}

spec fn Plan.has_features(self, ids: [Int]) -> Bool {
  every id in ids { @has_feature(id) }
}

pub spec fn Plan.is_announced(self, id: Int) -> Bool {
  any feature in @features { feature.id == id and feature.stage == :announced }
}

pub spec fn Plan.has_version(self, number: VersionNumber) -> Bool {
  any version in @versions { version.number == number }
}

// The name isn't blank, and no feature but the one with this id has it, or one that looks like it.
spec fn Plan.is_free_name(self, name: Str, id: Int) -> Bool {
  key = unicode.name_key(unicode.trim(name))
  not unicode.trim(name).is_empty()
    and not as_seen(key).is_empty()
    and (every feature in @features {
      other = unicode.name_key(feature.name)
      feature.id == id or (other != key and as_seen(other) != as_seen(key))
    })
}

pub fn Plan.feature(self, id: Int) -> Feature? { @features.first_where(it => it.id == id) }

pub fn Plan.version(self, number: VersionNumber) -> Version? {
  @versions.first_where(it => it.number == number)
}

pub fn Plan.newest_first(self) -> List<Version> {
  claim is_permutation(result, @versions)
  claim every at in 1..result.size { result[at - 1].number >= result[at].number }

  @versions.sorted_by(it => it.number).reversed()
}

pub fn Plan.features_at(self, stage: Stage) -> List<Feature> {
  @features.filter(it => it.stage == stage)
}

// Each edit below claims when it's accepted, what it changes, and that it leaves the rest alone.
// None overwrites a whole row, since another tab may have changed the rest of it.

// Returns the new feature's id.
pub fn Plan.add_feature(edit self, name: Str) -> Int {
  claim succeeds == old (@is_free_name(name, @next_id) and @next_id < Int.max_value())
  claim if fails { identical(self, old self) }
  claim if succeeds {
    @features
      == old @features + [Feature { id: result, name: unicode.trim(name), stage: :supported }]
  }

  claim @versions == old @versions

  id = @next_id
  if id == Int.max_value() { fail Refusal.out_of_ids }
  @features.push(Feature { id, name: @free_name(name, id) })
  @next_id += 1
  id
}

pub fn Plan.rename_feature(edit self, id: Int, name: Str) {
  claim succeeds == old (@has_feature(id) and @is_free_name(name, id))
  claim if fails { identical(self, old self) }
  claim @versions == old @versions and @features.size == old @features.size
  claim if succeeds {
    every at, was in old @features {
      @features[at] == if was.id == id { Feature { ..was, name: unicode.trim(name) } } else { was }
    }
  }

  @features[@feature_position(id)].name = @free_name(name, id)
}

pub fn Plan.remove_feature(edit self, id: Int) {
  claim succeeds == old @has_feature(id)
  claim if fails { identical(self, old self) }
  claim @features == old @features.filter(it => it.id != id)
  claim @versions.size == old @versions.size
  claim if succeeds {
    every at, was in old @versions {
      differs_only_in_use(was, @versions[at], id) and not @versions[at].uses.has(id)
    }
  }

  _ = @features.remove(@feature_position(id))
  for edit version in @versions { version.uses.retain(used => used != id) }
}

// This stands in for `today` only in setting up a made-up board, such as the example, whose
// features were announced in no known month. A move that someone makes always has its month.
pub const unrecorded: CountMonth? = none

// Puts a feature at a stage, just before another feature or else last. Announcing it records
// `today`.
pub fn Plan.move_feature(
  edit self,
  id: Int,
  stage: Stage,
  today: CountMonth?,
  before: Int? = none,
) {
  claim succeeds == old @has_feature(id)
  claim if fails { identical(self, old self) }
  claim promises.is_moved(old self, self, id, stage, today)
  claim if succeeds { promises.is_put_before(old self, self, id, before) }

  moved = @features.remove(@feature_position(id)).at_stage(stage, today)
  prove @features == old @features.filter(it => it.id != id)
  @features.insert(@features.find_where(it => before == it.id) else @features.size, moved)
}

fn Feature.at_stage(self, stage: Stage, today: CountMonth?) -> Feature {
  claim result == promises.moved(self, @id, stage, today)

  if @stage != :supported and stage != :supported { return Feature { ..self, stage } }
  Feature {
    ..self,
    stage,
    announced_in: if stage == :announced { today } else { none },
    date: none,
  }
}

pub fn Plan.set_announced_in(edit self, id: Int, month: CountMonth, today: YearMonth) {
  claim succeeds == (old @is_announced(id) and month <= today)
  claim if fails { identical(self, old self) }
  claim @versions == old @versions and @features.size == old @features.size
  claim if succeeds {
    every at, was in old @features {
      @features[at] == if was.id == id { Feature { ..was, announced_in: month } } else { was }
    }
  }

  at = @announced_position(id)
  if month > today { fail Refusal.month_out_of_range }
  @features[at].announced_in = month
}

// Gives a feature a date from `today` to `last`, or clears its date.
pub fn Plan.set_date(edit self, id: Int, date: YearMonth?, today: CountMonth, last: YearMonth) {
  claim succeeds == (old @is_announced(id) and (if date is some(month) { today <= month <= last }))
  claim if fails { identical(self, old self) }
  claim @versions == old @versions and @features.size == old @features.size
  claim if succeeds {
    every at, was in old @features {
      @features[at]
        == if was.id != id {
          was
        } else if date is not none and was.announced_in is none {
          Feature { ..was, date, announced_in: today }
        } else {
          Feature { ..was, date }
        }
    }
  }

  at = @announced_position(id)
  if date is some(month) {
    if month < today or month > last { fail Refusal.month_out_of_range }

    // Otherwise its notice would end later with each month that passed, and overtake the date.
    if @features[at].announced_in is none { @features[at].announced_in = today }
  }

  @features[at].date = date
}

pub fn Plan.add_version(edit self, take version: Version) {
  claim succeeds == old (not @has_version(version.number) and @has_features(version.uses))
  claim if fails { identical(self, old self) } else { @versions == old @versions + [version] }
  claim @features == old @features

  if @versions.any(it => it.number == version.number) { fail Refusal.number_taken }
  if not are_listed(version.uses, @features) { fail Refusal.missing }
  @versions.push(version)
}

// Changes a version's number, and its oldest phone if one is given.
pub fn Plan.revise_version(
  edit self,
  number: VersionNumber,
  new_number: VersionNumber,
  oldest_phone: PhoneAge?,
) {
  claim succeeds
    == old (@has_version(number) and (new_number == number or not @has_version(new_number)))
  claim if fails { identical(self, old self) }
  claim @features == old @features and @versions.size == old @versions.size
  claim if succeeds {
    every at, was in old @versions {
      @versions[at]
        == if was.number == number {
          Version { ..was, number: new_number, oldest_phone: oldest_phone else was.oldest_phone }
        } else {
          was
        }
    }
  }

  at = @version_position(number)
  if new_number != number and @versions.any(it => it.number == new_number) {
    fail Refusal.number_taken
  }

  @versions[at].number = new_number
  if oldest_phone is some(age) { @versions[at].oldest_phone = age }
}

pub fn Plan.remove_version(edit self, number: VersionNumber) {
  claim succeeds == old @has_version(number)
  claim @versions == old @versions.filter(it => it.number != number)
  claim @features == old @features

  _ = @versions.remove(@version_position(number))
}

pub fn Plan.set_count(edit self, number: VersionNumber, age: PhoneAge, count: Count) {
  claim succeeds == old @has_version(number)
  claim @features == old @features and @versions.size == old @versions.size
  claim every at, was in old @versions {
    @versions[at] == Version { ..was, customers: @versions[at].customers }
      and (every other: PhoneAge {
        @versions[at].customers[Int(other)]
          == if was.number == number and other == age { count } else { was.customers[Int(other)] }
      })
  }

  @versions[@version_position(number)].customers[Int(age)] = count
}

pub fn Plan.set_use(edit self, number: VersionNumber, id: Int, is_used: Bool) {
  claim succeeds == old (@has_version(number) and @has_feature(id))
  claim if fails { identical(self, old self) }
  claim @features == old @features and @versions.size == old @versions.size
  claim if succeeds {
    every at, was in old @versions {
      if was.number == number {
        differs_only_in_use(was, @versions[at], id) and @versions[at].uses.has(id) == is_used
      } else {
        @versions[at] == was
      }
    }
  }

  _ = @feature_position(id)
  edit uses = @versions[@version_position(number)].uses
  if not is_used { uses.retain(used => used != id) } else if not uses.has(id) { uses.push(id) }
}

// No other tick is lost or gained. A lost one would make an unsafe version someone's way out.
spec fn differs_only_in_use(was: Version, now: Version, id: Int) -> Bool {
  now == Version { ..was, uses: now.uses }
    and (every other: Int { other == id or now.uses.has(other) == was.uses.has(other) })
}

fn Plan.feature_position(self, id: Int) -> Size {
  @features.find_where(it => it.id == id) else fail Refusal.missing
}

fn Plan.announced_position(self, id: Int) -> Size {
  at = @feature_position(id)
  if @features[at].stage != :announced { fail Refusal.not_announced }
  at
}

fn Plan.version_position(self, number: VersionNumber) -> Size {
  @versions.find_where(it => it.number == number) else fail Refusal.missing
}

// Tidies a name for the feature that has this id, and fails if another feature has it.
fn Plan.free_name(self, name: Str, id: Int) -> Text {
  trimmed = unicode.trim(name)
  wanted = as_seen(unicode.name_key(trimmed))
  if trimmed.is_empty() or wanted.is_empty() { fail Refusal.blank_name }
  if @features.any(it => it.id != id and as_seen(unicode.name_key(it.name)) == wanted) {
    fail Refusal.name_taken
  }

  trimmed
}

// A name as a card shows it: with one space between words, and no invisible characters. Saved
// boards aren't held to this, since some may already have names that look alike.
fn as_seen(name: Str) -> Text {
  var visible = ""
  for character in name.chars {
    if not unicode.is_default_ignorable(character) { visible.push_char(character) }
  }

  unicode.words(visible).join(" ")
}
