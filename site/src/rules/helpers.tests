import time { YearMonth }
import ./phones { Census, PhoneAge }
import ./plan { Plan }
import ./version { Version, VersionNumber }

pub const login = 1
pub const payments = 2
pub const statements = 3

pub fn release(major: u32, oldest_phone: PhoneAge, uses: List<Int>, customers: Census) -> Version {
  Version { number: VersionNumber { major }, oldest_phone, uses, customers }
}

// A plan in which the three features above are all supported.
pub fn plan_of(versions: [Version]) -> Plan {
  var plan = Plan()
  for name in ["Login", "Payments", "Statements"] { _ = plan.add_feature(name) }
  for version in versions { plan.add_version(version) }
  plan
}

// Each version has a digit of its own in any total, so a wrong total shows who was miscounted.
pub fn three_releases() -> Plan {
  plan_of([
    release(1, :older, [login, payments], [1; 6]),
    release(2, :under_8, [payments], [10, 10, 10, 10, 0, 0]),
    release(3, :under_4, [statements], [100, 100, 0, 0, 0, 0]),
  ])
}

pub fn month(text: Str) -> YearMonth { YearMonth.parse(text) else panic("not a month") }
