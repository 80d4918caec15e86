import ./helpers { march, month }

const one = VersionNumber { major: 1 }
const two = VersionNumber { major: 2 }

// The features A, B and C have the ids 1, 2 and 3.
fn small_plan() -> Plan {
  var plan = Plan()
  for name in ["A", "B", "C"] { _ = plan.add_feature(name) }
  plan.add_version(Version { number: one, oldest_phone: :older, uses: [1, 2], customers: [5; 6] })
  plan.add_version(Version { number: two, oldest_phone: :under_6, uses: [2] })
  plan
}

test "a feature needs a name of its own" {
  var plan = small_plan()
  expect plan.add_feature("  ") fails Refusal.blank_name
  expect plan.add_feature(" a ") fails Refusal.name_taken
  expect plan.rename_feature(2, "c") fails Refusal.name_taken
  expect plan == small_plan()

  plan.rename_feature(2, " b ")
  expect plan.features.map(it => it.name) == ["A", "b", "C"]
}

test "a feature is moved to a stage and a place" {
  var plan = small_plan()
  plan.move_feature(1, :announced, unrecorded)
  plan.move_feature(3, :announced, unrecorded, before: 1)
  expect plan.features_at(:announced).map(it => it.name) == ["C", "A"]
  expect plan.features_at(:supported).map(it => it.name) == ["B"]
  expect plan.move_feature(9, :off, unrecorded) fails Refusal.missing
}

const may = month("2027-05")
const last = month("2030-03")

fn months_of_a(plan: Plan) -> (YearMonth?, YearMonth?) {
  feature = plan.feature(1) else panic("A has gone")
  (feature.announced_in, feature.date)
}

test "a feature's months outlast a reordering and a restore, but not being kept" {
  var plan = small_plan()
  plan.move_feature(1, :announced, march)
  expect months_of_a(plan) == (march, none)
  plan.set_date(1, last, may, last)
  for stage in [Stage.announced, :off, :announced] {
    plan.move_feature(1, stage, may)
    expect months_of_a(plan) == (march, last)
  }

  plan.move_feature(1, :supported, may)
  expect months_of_a(plan) == (none, none)
}

test "a date records the month of announcement if there's none, and clearing one doesn't" {
  var plan = small_plan()
  plan.move_feature(1, :announced, unrecorded)
  plan.set_date(1, none, march, last)
  expect months_of_a(plan) == (none, none)
  plan.set_date(1, may, may, last)
  plan.set_date(1, none, last, last)
  expect months_of_a(plan) == (may, none)
}

test "only an announced feature takes a month, and only one that's in range" {
  var plan = small_plan()
  plan.move_feature(1, :announced, unrecorded)
  expect plan.set_date(2, may, march, last) fails Refusal.not_announced
  expect plan.set_announced_in(2, march, march) fails Refusal.not_announced
  expect plan.set_date(1, march, may, last) fails Refusal.month_out_of_range
  expect plan.set_date(1, last, march, may) fails Refusal.month_out_of_range
  expect plan.set_announced_in(1, may, march) fails Refusal.month_out_of_range
  expect months_of_a(plan) == (none, none)
}

test "no version goes on using a feature that's removed" {
  var plan = small_plan()
  plan.remove_feature(2)
  expect plan.versions.map(it => it.uses) == [[1], []]
  expect plan.set_use(one, 2, true) fails Refusal.missing
  expect plan.add_version(Version {
    number: VersionNumber { major: 3 },
    oldest_phone: :older,
    uses: [2],
  }) fails Refusal.missing

  expect plan.add_feature("B") == 4
}

test "a version is listed once, and keeps its customers when it's renumbered" {
  var plan = small_plan()
  expect plan.add_version(Version { number: two, oldest_phone: :older }) fails Refusal.number_taken
  expect plan.revise_version(one, two, :older) fails Refusal.number_taken

  plan.revise_version(one, VersionNumber { major: 3 }, :under_8)
  expect plan.newest_first().map(it => (it.number.label(), it.total())) == [("3.0", 30), ("2.0", 0)]
}

test "a saved plan reads back, unless it lists a version twice" {
  saved = json.encode(small_plan())
  expect json.try_decode<Plan>(saved) == small_plan()
  expect json.try_decode<Plan>(saved.replace(`"major":2`, `"major":1`)) is none
}

test "a name that only looks blank, or only looks like another, is refused" {
  var plan = small_plan()
  _ = plan.add_feature("TLS 1.1")
  expect plan.add_feature("TLS  1.1") fails Refusal.name_taken
  expect plan.add_feature("TLS\u{a0}1.1") fails Refusal.name_taken
  expect plan.add_feature("\u{200b}") fails Refusal.blank_name
}

// None of these shows on a card, apart from leaving one gap between words.
table Unseen  | text: Str  | is_gap: Bool {
  space       | " "        | true
  tab         | "\t"       | true
  no_break    | "\u{a0}"   | true
  narrow      | "\u{202f}" | true
  zero_width  | "\u{200b}" | false
  soft_hyphen | "\u{ad}"   | false
  direction   | "\u{200e}" | false
  filler      | "\u{3164}" | false
}

test "names are told apart by what shows" (edge: List<Unseen>, middle: List<Unseen>) {
  (outside, inside) = (edge.map(it => it.text).join(""), middle.map(it => it.text).join(""))
  var plan = small_plan()
  _ = plan.add_feature("Old login")
  expect plan.add_feature(outside) fails Refusal.blank_name
  expect plan.rename_feature(1, outside) fails Refusal.blank_name

  name = "{outside}Old{inside}login{outside}"
  if middle.any(it => it.is_gap) {
    expect plan.add_feature(name) fails Refusal.name_taken
    expect plan.rename_feature(1, name) fails Refusal.name_taken
  } else {
    expect plan.add_feature(name) succeeds
  }
}

// The claims say nothing about a call that panics, and a file can hold any plan that's valid.
test "no edit of a feature panics on any plan" (saved: Plan, name: Text, stage: Stage) {
  var plan = Plan { ..saved, next_id: each(saved.next_id, Int.max_value()) }
  id = plan.add_feature(name) catch _ { plan.features.last()?.id else 0 }
  plan.rename_feature(id, "{name}!") catch _ {}
  plan.move_feature(id, stage, unrecorded) catch _ {}
  plan.remove_feature(id) catch _ {}
  expect plan.feature(id) is none
}
