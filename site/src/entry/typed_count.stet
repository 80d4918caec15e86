// A count as people write it. A grid's own numbers can't have the separators that a spreadsheet's
// cells are copied with.
import ../rules/phones { Count }

pub data TypedCount { count: Count }

pub TypedCount is Shown {
  fn text(self) -> Text { "{@count}" }
}

pub const allowed = "must be a whole number from 0 to 1,000,000,000"

pub TypedCount is FromText {
  misfit = allowed

  fn read(text: Str) -> TypedCount? { TypedCount { count: try read_count(text) } }
}

// A blank cell is zero.
pub fn or_zero(typed: TypedCount?) -> Count { typed?.count else 0 }

// A separator has to mark thousands or lakhs, so that "2.5" is refused and isn't taken for 25.
pub fn read_count(text: Str) -> Count? {
  plain = text.trim().replace("\u{a0}", " ").replace("\u{202f}", " ").replace("’", "'")

  // A number has one kind of separator. A second is a decimal mark, and is refused with the digits.
  separator = [",", ".", " ", "'"].first_where(it => plain.contains(it)) else ","
  groups = plain.split_text(separator).list()
  for at, group in groups {
    is_well_formed = if groups.size == 1 {
      true
    } else if at == 0 {
      1 <= group.size <= 3 and group[0] != '0'
    } else {
      group.size == 3 or (group.size == 2 and at < groups.size - 1)
    }

    if not is_well_formed { return none }
  }

  Count.of(try groups.join("").parse_digits(10))
}
