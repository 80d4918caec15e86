import time { YearMonth }
import ./assumptions { CountMonth }
import ./example
import ./phones { Census, Count, PhoneAge }
import ./plan { Plan, Stage, unrecorded }
import ./scenario { Scenario }
import ./version { Version, VersionNumber }

// The features of `plan_of`.
pub const login = 1
pub const payments = 2
pub const statements = 3

pub fn release(major: u32, oldest_phone: PhoneAge, uses: List<Int>, customers: Census) -> Version {
  Version { number: VersionNumber { major }, oldest_phone, uses, customers }
}

// A plan in which the three features above are all supported.
pub fn plan_of(versions: [Version]) -> Plan {
  var plan = Plan()
  for name in ["Login", "Payments", "Statements"] { _ = plan.add_feature(name) }
  for version in versions { plan.add_version(version) }
  plan
}

// Each version has a digit of its own in any total, so a wrong total shows who was miscounted.
pub fn three_releases() -> Plan {
  plan_of([
    release(1, :older, [login, payments], [1; 6]),
    release(2, :under_8, [payments], [10, 10, 10, 10, 0, 0]),
    release(3, :under_4, [statements], [100, 100, 0, 0, 0, 0]),
  ])
}

pub type Few = u8 where it <= 3

// A generated version, with a tick or none for each of the three features.
pub data Drawn { major: Few, oldest_phone: PhoneAge, uses: [Bool; 3], customers: [Few; 6] }

pub fn drawn_plan(versions: [Drawn], stages: [Stage; 3]) -> Plan {
  var plan = plan_of(versions.map(it => {
    var customers: Census = [0; 6]
    for age, count in it.customers { customers[age] = count }
    release(it.major, it.oldest_phone, [1, 2, 3].filter(id => it.uses[id - 1]), customers)
  }))

  for at, stage in stages { plan.move_feature(at + 1, stage, unrecorded) }
  plan
}

pub fn month(text: Str) -> YearMonth { YearMonth.parse(text) else panic("not a month") }

// A page test's clock starts in this month, and the boards below were counted in it.
pub const march = month("2027-03")

// The example in March 2027, with an announced feature that only 6.3 uses. That's the newest
// version for phones of 6–7 years, though 5.1 and 5.6 run on them too, and are safe.
pub fn chat_board() -> Scenario {
  var board = example.bank(march)
  id = board.plan.add_feature("Chat v1")
  board.plan.set_use(VersionNumber { major: 6, minor: 3 }, id, true)
  board.plan.move_feature(id, :announced, unrecorded)
  board.assumptions.limit = 40_000
  board
}

// The example's features, and the one that `chat_board` adds.
pub const cheque_scanning = id_of("Cheque scanning v1")
pub const payments_api = id_of("Payments API v1")
pub const xml_statements = id_of("XML statements")
pub const chat_v1 = id_of("Chat v1")

fn id_of(name: Str) -> Int {
  chat_board().plan.features.first_where(it => it.name == name)?.id else panic("no such feature")
}

// The features of the boards that are built on `fax_and_chat`.
pub const fax = 1
pub const chat = 2
pub const maps = 3

// Fax and Chat are announced, in that order.
fn fax_and_chat(
  limit: Count,
  percent_updating: Count,
  versions: [Version],
  counted_in: CountMonth = march,
) -> Scenario {
  var board = Scenario.blank(counted_in)
  board.assumptions.limit = limit
  board.assumptions.set_updates(board.assumptions.month(-1), 100, percent_updating)
  for name in ["Fax", "Chat"] {
    id = board.plan.add_feature(name)
    board.plan.move_feature(id, :announced, unrecorded)
  }

  for version in versions { board.plan.add_version(version) }
  board
}

// Maps is off as well, and half of those who can update do so each month.
pub fn small_board(counted_in: Str = "2027-03") -> Scenario {
  var board = fax_and_chat(700, 50, [], counted_in: month(counted_in))
  _ = board.plan.add_feature("Maps")
  board.plan.move_feature(maps, :off, unrecorded)
  board.plan.add_version(release(1, :older, [fax], [0, 800, 0, 0, 0, 200]))
  board.plan.add_version(release(2, :under_10, [chat], [0, 6000, 0, 0, 0, 0]))
  board.plan.add_version(release(3, :under_10, [maps], [0, 40, 0, 0, 0, 0]))
  board.plan.add_version(release(4, :under_10, [], [300, 50_000, 0, 0, 0, 0]))
  board
}

// Keeping Chat is the only way out by keeping, until the limit is raised.
pub fn keep_board() -> Scenario {
  var board = fax_and_chat(4000, 20, [
    release(1, :older, [fax], [0, 0, 0, 0, 0, 3000]),
    release(2, :under_10, [chat], [0, 0, 0, 0, 6000, 0]),
    release(3, :under_6, [], [100, 0, 0, 0, 0, 0]),
  ])

  board.set_date(fax, month("2027-08"), march)
  board
}

// Chat is supported, and announcing it takes away the way out for half of Fax's customers.
pub fn tight_board() -> Scenario {
  fax_and_chat(700, 50, [
    release(1, :older, [fax], [0, 0, 0, 0, 400, 400]),
    release(2, :under_10, [chat], [0; 6]),
    release(3, :under_6, [], [100, 0, 0, 0, 0, 0]),
  ]).with_move(chat, :supported, march)
}

// Fax's customers are offered an update that uses Chat, which goes first.
pub fn letter_board() -> Scenario {
  var board = fax_and_chat(8000, 50, [
    release(1, :older, [fax], [0, 6000, 0, 0, 0, 0]),
    release(2, :older, [chat], [0; 6]),
  ])

  board.set_date(fax, month("2028-01"), march)
  board.set_date(chat, month("2027-05"), march)
  board
}

// Years of releases: 80 versions, each of which drops some of 30 features and some old phones.
pub fn long_history() -> Plan {
  var plan = Plan()
  ids = List.filled_by(30, at => at + 1)
  for id in ids { _ = plan.add_feature("Feature {id}") }
  for id in ids[..15] {
    plan.move_feature(id, if id <= 3 { :off } else { :announced }, unrecorded)
  }

  for major in 1..=80 {
    uses = ids.filter(id => major <= id * 2)
    plan.add_version(release(u32(major), PhoneAge.all[5 - major / 25], uses, [
      1000, 100, 10, 1, 1, 1,
    ]))
  }

  plan
}
