test "a percentage may have its sign, a decimal comma, or other digits" {
  for text in ["2.5", "2.5%", " 2,5\u{202f}% ", "٢٫٥"] { expect read_percent(text) == 2.5 }
  expect read_percent(".5") == 0.5 and read_percent("100%") == 100
}

test "anything else is refused, and isn't rounded" {
  for text in ["", "%", "2%%", "%2", "-1", "100.1", "2.55", "1,000", "1,2,3", "two"] {
    expect (text, read_percent(text)) == (text, none)
  }
}

test "a percentage reads back" (rate: Percent) { expect read_percent("{rate}%") == rate }
