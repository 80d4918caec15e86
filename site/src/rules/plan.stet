// The server's features, how far each is toward shutdown, and the app versions that use them.
import json { Json }
import unicode
import ./phones { Census, PhoneAge }
import ./version { Version, VersionNumber }

pub table Stage | label: Str {
  supported     | "Supported"
  announced     | "Announced"
  off           | "Off"
}

Stage is Json

pub data Feature { key id: Int, name: Text, stage: Stage = :supported }
Feature is Json

pub type Refusal = blank_name | name_taken | number_taken | missing

pub type Plan {
  pub readonly features: List<Feature> = [],
  pub readonly versions: List<Version> = [],
  next_id: Int = 1,
}
  // No version is listed twice, which would count its customers twice.
  // allow(slow-guard): A team lists tens of versions.
  claim every later in 0..@versions.size {
    every earlier in 0..later { @versions[earlier].number != @versions[later].number }
  }
  // A feature has one card, and so is at one stage.
  // allow(slow-guard): A board holds tens of cards.
  claim every later in 0..@features.size {
    every earlier in 0..later { @features[earlier].id != @features[later].id }
  }
  claim every feature in @features { feature.id < @next_id }

pub Plan is Json

pub fn Plan.new() -> Plan { Plan {} }

pub fn Plan.feature(self, id: Int) -> Feature? { @features.first_where(it => it.id == id) }

pub fn Plan.version(self, number: VersionNumber) -> Version? {
  @versions.first_where(it => it.number == number)
}

pub fn Plan.newest_first(self) -> List<Version> { @versions.sorted_by(it => it.number).reversed() }

pub fn Plan.features_at(self, stage: Stage) -> List<Feature> {
  @features.filter(it => it.stage == stage)
}

// Returns the new feature's id.
pub fn Plan.add_feature(edit self, name: Str) -> Int {
  id = @next_id
  @features.push(Feature { id, name: @free_name(name, id) })
  @next_id += 1
  id
}

pub fn Plan.rename_feature(edit self, id: Int, name: Str) {
  @features[@feature_position(id)].name = @free_name(name, id)
}

pub fn Plan.remove_feature(edit self, id: Int) {
  _ = @features.remove(@feature_position(id))
  for edit version in @versions { version.uses.retain(used => used != id) }
}

// Puts a feature at a stage, just before another feature or else last.
pub fn Plan.move_feature(edit self, id: Int, stage: Stage, before: Int? = none) {
  claim identical(@versions, old @versions)
  claim if succeeds {
    any feature in @features { feature.id == id and feature.stage == stage }
  }

  claim every feature in old @features { feature.id == id or @features.has(feature) }

  moved = Feature { ..@features.remove(@feature_position(id)), stage }
  @features.insert(@features.find_where(it => before == it.id) else @features.size, moved)
}

pub fn Plan.add_version(edit self, take version: Version) {
  if @versions.any(it => it.number == version.number) { fail Refusal.number_taken }
  @versions.push(version)
}

// Changes what's known about a version, and keeps its customers.
pub fn Plan.revise_version(
  edit self,
  number: VersionNumber,
  new_number: VersionNumber,
  oldest_phone: PhoneAge,
  take uses: List<Int>,
) {
  at = @version_position(number)
  if new_number != number and @versions.any(it => it.number == new_number) {
    fail Refusal.number_taken
  }

  @versions[at] = Version { ..@versions[at], number: new_number, oldest_phone, uses }
}

pub fn Plan.remove_version(edit self, number: VersionNumber) {
  _ = @versions.remove(@version_position(number))
}

pub fn Plan.set_customers(edit self, number: VersionNumber, customers: Census) {
  @versions[@version_position(number)].customers = customers
}

pub fn Plan.set_use(edit self, number: VersionNumber, id: Int, is_used: Bool) {
  _ = @feature_position(id)
  edit uses = @versions[@version_position(number)].uses
  if not is_used { uses.retain(used => used != id) } else if not uses.has(id) { uses.push(id) }
}

fn Plan.feature_position(self, id: Int) -> Size {
  @features.find_where(it => it.id == id) else fail Refusal.missing
}

fn Plan.version_position(self, number: VersionNumber) -> Size {
  @versions.find_where(it => it.number == number) else fail Refusal.missing
}

// Tidies a name for the feature that has this id, and fails if another feature has it.
fn Plan.free_name(self, name: Str, id: Int) -> Text {
  trimmed = unicode.trim(name)
  if trimmed.is_empty() { fail Refusal.blank_name }
  wanted = unicode.name_key(trimmed)
  if @features.any(it => it.id != id and unicode.name_key(it.name) == wanted) {
    fail Refusal.name_taken
  }

  trimmed
}
