test "a count may have its thousands marked" {
  for text in ["1234567", "1,234,567", "1.234.567", " 1 234 567 ", "1’234’567", "12,34,567"] {
    expect read_count(text) == 1_234_567
  }
}

test "a fraction, a sign or a word isn't a count" {
  for text in [
    "", "2.5", "2,50", "0.500", "1234.567", "1,000.00", ",100", "-5", "5k", "1000000001",
  ] {
    expect read_count(text) is none
  }
}

test "a count reads back" (count: Count) { expect read_count(count.with_commas()) == count }

test "a fraction with three decimals isn't taken for a thousand times as many" {
  expect read_count("1,234.567") is none
}
