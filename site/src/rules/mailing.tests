import ./helpers {
  Drawn, Few, chat, drawn_plan, fax, letter_board, maps, march, month, release, small_board,
}
import ./plan { Stage, unrecorded }
import ./scenario { Scenario }
import ./version { VersionNumber }

fn lines_of(board: Scenario) -> List<Line> { lines(board.plan, board.schedule(march).entries) }

// The cutoff of each line for one version.
fn cutoffs(board: Scenario, major: u32) -> List<Cutoff> {
  lines_of(board).filter(it => it.version.number.major == major).map(it => it.cutoff)
}

fn goes(text: Str) -> Cutoff { :to_come(month(text)) }

// The small board, with Fax in April and Chat in July whatever else changes.
fn dated_board() -> Scenario {
  var board = small_board()
  board.set_date(fax, month("2027-04"), march)
  board.set_date(chat, month("2027-07"), march)
  board
}

test "a version that uses two announced features is written to once, for the first to go" {
  var board = dated_board()
  board.plan.set_use(VersionNumber { major: 1 }, chat, true)
  expect cutoffs(board, 1) == [goes("2027-04"), goes("2027-04")]
  expect to_write_to(lines_of(board), month("2027-07")) == 6000

  board.set_date(fax, month("2027-08"), march)
  expect to_write_to(lines_of(board), month("2027-07")) == 7000
  expect to_write_to(lines_of(board), month("2027-08")) == 0
}

test "a feature that has a month goes before one that has none" {
  var board = small_board()
  board.assumptions.limit = 100
  board.plan.set_use(VersionNumber { major: 2 }, fax, true)
  expect cutoffs(board, 1) == [:to_come(none), :to_come(none)]
  expect cutoffs(board, 2) == [goes("2027-09")]
}

test "a version that's off needs no warning of its other features" {
  var board = dated_board()
  board.plan.set_use(VersionNumber { major: 3 }, fax, true)
  expect cutoffs(board, 3) == [:already_off]
}

test "an update can go before the version that it's offered to" {
  var board = dated_board()
  board.plan.add_version(release(5, :under_4, [fax], [0; 6]))
  expect cutoffs(board, 2) == [goes("2027-04")]
}

test "an update that's off doesn't cost a version that still works its warning" {
  var board = dated_board()
  board.plan.add_version(release(5, :under_4, [maps, fax], [0; 6]))
  expect cutoffs(board, 2) == [goes("2027-07")]
  expect cutoffs(board, 4) == [:already_off, :already_off]
}

test "an update that's no longer offered cuts nobody off" {
  var board = dated_board()
  board.plan.add_version(release(5, :under_4, [fax], [1, 0, 0, 0, 0, 0]))
  board.plan.add_version(release(6, :under_4, [], [0; 6]))
  expect cutoffs(board, 2) == [goes("2027-07")] and cutoffs(board, 4).is_empty()
}

test "a line adds each feature of its update that goes in its month, and no other" {
  var board = letter_board()
  for (name, date) in [("Maps", "2027-06"), ("Video", "2027-05")] {
    id = board.plan.add_feature(name)
    board.plan.set_use(VersionNumber { major: 2 }, id, true)
    board.plan.move_feature(id, :announced, unrecorded)
    board.set_date(id, month(date), march)
  }

  store = app_store.this_month(board.plan)
  names = named(board.plan, store, board.schedule(march).entries, lines_of(board)[0])
  expect names.listed.map(it => it.name) == ["Fax"]
  expect names.in_update.map(it => it.name) == ["Chat", "Video"]
}

// Lives through the schedule a row at a time, and notes when each group first loses something. It
// uses none of the real code's helpers.
fn model_cutoff(board: Scenario, entries: [Entry], own: Version, age: Int) -> Cutoff? {
  off = board.plan.features_at(:off).map(it => it.id)
  if own.uses.any(id => off.has(id)) { return :already_off }

  update = board.plan.versions
    .filter(it => it.number > own.number and age <= Int(it.oldest_phone))
    .max_by(it => it.number)
  in_update = update?.uses else []
  is_update_off = in_update.any(id => off.has(id))
  rows: List<YearMonth?> =
    List.filled_by(38, ahead => if ahead <= 36 { march.plus_months(ahead) } else { none })
  for row in rows {
    for entry in entries {
      id = entry.feature.id
      if entry.timing.month() == row
          and (own.uses.has(id) or (in_update.has(id) and not is_update_off)) {
        return :to_come(row)
      }
    }
  }

  if is_update_off { :already_off } else { none }
}

test "the lines match a model" (
  versions: [Drawn; 4],
  stages: [Stage; 3],
  dates: [Few; 3],
  limit: Few,
) {
  var board = small_board()
  board.plan = drawn_plan(List.filled_by(4, at => Drawn { ..versions[at], major: u8(at) }), stages)
  board.assumptions.limit = Int(limit) * 8
  for feature in copy board.plan.features_at(:announced) {
    ahead = dates[feature.id - 1]
    if ahead > 1 {
      board.set_date(feature.id, board.assumptions.month(ahead), march)
    }
  }

  entries = board.schedule(march).entries
  var expected = List<Line>()
  for version in reverse board.plan.versions {
    for at, age in PhoneAge.all {
      cutoff = model_cutoff(board, entries, version, at) else continue
      if version.customers[at] > 0 { expected.push(Line { version, age, cutoff }) }
    }
  }

  expect lines(board.plan, entries) == expected
}
