// A percentage as people write it, in their own digits and with or without its sign.
import unicode
import ../rules/assumptions { Percent }

pub const allowed = "must be from 0 to 100%, with at most one decimal place"

type Tenths = Decimal(1)

pub fn read_percent(text: Str) -> Percent? {
  trimmed = unicode.trim(text)
  var plain = ""
  for character in unicode.trim(trimmed.strip_suffix("%") else trimmed).chars {
    if unicode.digit_value(character) is some(digit) {
      plain.add("{digit}")
    } else {
      plain.push_char(if character is ',' | '\u{66b}' { '.' } else { character })
    }
  }

  // Otherwise "1,000" would be taken for 1.
  if plain.cut('.').1 is some(decimals) and decimals.size > 1 { return none }
  rate = try Tenths.read(plain)
  if 0 <= rate <= 100 { Percent.units(rate.units) } else { none }
}
