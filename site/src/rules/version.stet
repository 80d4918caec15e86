// One release of the app, and the customers who are on it.
import json { Json }
import ./phones { Census, Count, PhoneAge }
import ./promises

// Versions are compared part by part, so 4.10 is newer than 4.9.
pub data VersionNumber { major: u32, minor: u32 = 0, patch: u32 = 0 }
VersionNumber is Ordered
VersionNumber is Json

pub data Version {
  number: VersionNumber,
  oldest_phone: PhoneAge,
  // These are the ids of the server features that the version needs.
  uses: List<Int> = [],
  customers: Census = [0; 6],
}

Version is Json

// Reads a number such as "5", "5.2" or "v5.2.1".
pub fn VersionNumber.parse(text: Str) -> VersionNumber? {
  trimmed = text.trim()
  var parts = List<u32>()
  for part in (trimmed.strip_prefix("v") else trimmed).split('.') {
    parts.push(try u32.of(try part.parse_digits(10)))
  }

  match parts {
    [major] => VersionNumber { major }
    [major, minor] => VersionNumber { major, minor }
    [major, minor, patch] => VersionNumber { major, minor, patch }
    else => none
  }
}

// The lowest number that's newer than this one.
pub fn VersionNumber.next(self) -> VersionNumber? {
  claim if result is some(next) {
    self < next
  } else {
    every other: VersionNumber { other <= self }
  }

  if @patch.checked_add(1) is some(patch) { return VersionNumber { ..self, patch } }
  if @minor.checked_add(1) is some(minor) { return VersionNumber { major: @major, minor } }
  VersionNumber { major: try @major.checked_add(1) }
}

pub fn VersionNumber.label(self) -> Text {
  if @patch == 0 { "{@major}.{@minor}" } else { "{@major}.{@minor}.{@patch}" }
}

pub fn Version.runs_on(self, age: PhoneAge) -> Bool { Int(age) <= Int(@oldest_phone) }

pub fn Version.customers_on(self, age: PhoneAge) -> Count { @customers[Int(age)] }

pub fn Version.customers_where(self, is_counted: fn(PhoneAge) -> Bool) -> Int {
  PhoneAge.all.sum(age => if is_counted(age) { Int(@customers_on(age)) } else { 0 })
}

pub fn Version.total(self) -> Int {
  claim result == promises.customers(self)

  PhoneAge.all.sum(age => Int(@customers_on(age)))
}
