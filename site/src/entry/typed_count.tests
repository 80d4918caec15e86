test "a count may have its thousands marked" {
  for text in ["1234567", "1,234,567", "1.234.567", " 1 234 567 ", "1’234’567", "12,34,567"] {
    expect read_count(text) == 1_234_567
  }
}

test "a fraction, a sign or a word isn't a count" {
  for text in [
    "", "2.5", "2,50", "0.500", "1234.567", "1,000.00", ",100", "-5", "5k", "1000000001",
  ] {
    expect read_count(text) is none
  }
}

test "a count reads back" (count: Count) { expect read_count(count.with_commas()) == count }

test "a fraction with three decimals isn't taken for a thousand times as many" {
  expect read_count("1,234.567") is none
}

test "however its thousands are marked, a whole number reads and a fraction doesn't" (
  thousands: u16,
  units: u8,
  decimals: u16,
) {
  (separator, decimal_mark) = each(
    (",", "."),
    (".", ","),
    (" ", ","),
    (" ", "."),
    ("\u{a0}", ","),
    ("\u{202f}", ","),
    ("'", "."),
    ("’", "."),
  )

  whole = (Int(thousands) + 1) * 1000 + units
  written = whole.with_commas().replace(",", separator)
  expect read_count(written) == whole
  for places in 1..=5 {
    expect read_count("{written}{decimal_mark}{Int(decimals).zero_pad(5)[..places]}") is none
  }
}
