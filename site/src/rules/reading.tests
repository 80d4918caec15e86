import ./example
import ./helpers { month }

fn saved_example() -> Text { json.encode(example.bank(month("2027-01"))) }

test "whatever the page saves reads back" (scenario: Scenario) {
  expect read_board(json.encode(scenario)) == scenario
}

// Every field's name, apart from the months of the history, any of which may be left out.
fn field_names(node: json.Node) -> List<Text> {
  max_depth 10

  var names = List<Text>()
  if node.as_list() is some(items) {
    for item in items { names.append(field_names(item)) }
  }

  if node.as_object() is some(members) {
    for member in members {
      if not member.name[0].is_digit() { names.push(member.name) }
      names.append(field_names(member.value))
    }
  }

  names
}

// The names come from the saved text, so a field that's added later is tried too.
test "a board that has lost a field, or has null for it, is refused" {
  // With no updates, a lost "behind" isn't refused just for being less than "updated".
  saved = saved_example().replace(`"updated":55000`, `"updated":0`)
  for name in Set.of(field_names(json.parse(saved).root())) {
    if name == "is_example" { continue }
    (before, after) = saved.cut_text("\"{name}\":")
    for damage in ["", "\"{name}\":null,"] {
      damaged = "{before}{damage}\"unknown\":{after else ""}"
      expect (name, read_board(damaged)) == (name, none)
    }

    // The unknown field isn't what gets it refused.
    whole = "{before}\"unknown\":0,\"{name}\":{after else ""}"
    expect read_board(whole) is not none
  }
}
