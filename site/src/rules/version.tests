fn number(text: Str) -> VersionNumber { VersionNumber.parse(text) else panic("not a version") }

test "versions are ordered by their numbers, and not by their spelling" {
  expect number("4.9") < number("4.10")
  expect number("4.10") < number("4.10.1")
  expect number("9.9.9") < number("10")
  expect number(" v5.0.0 ") == number("5")
}

test "anything but one to three whole numbers is refused" {
  for text in ["", "v", "4.x", "4.", ".4", "-4", "4..1", "1.2.3.4", "99999999999"] {
    expect VersionNumber.parse(text) is none
  }
}

test "a version's label reads back" (written: VersionNumber) {
  expect VersionNumber.parse(written.label()) == written
}

test "a version runs on its oldest phones and on all newer ones" {
  version = Version { number: number("1"), oldest_phone: :under_6 }
  expect PhoneAge.all.filter(age => version.runs_on(age)) == [:under_2, :under_4, :under_6]
}

test "the next number carries when a part is full" {
  expect number("4.9").next() == number("4.9.1")
  expect number("4.9.4294967295").next() == number("4.10")
  expect number("4.4294967295.4294967295").next() == number("5")
  expect number("4294967295.4294967295.4294967295").next() is none
}
