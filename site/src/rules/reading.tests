import ./example
import ./helpers { month }
import ./plan { Feature, Refusal }

fn saved_example() -> Text { json.encode(example.bank(month("2027-01"))) }

test "whatever the page saves reads back" (scenario: Scenario) {
  expect read_board(json.encode(scenario)) == scenario
}

// Every field's name, apart from the months of the history, any of which may be left out.
fn field_names(node: json.Node) -> List<Text> {
  max_depth 10

  var names = List<Text>()
  if node.as_list() is some(items) {
    for item in items { names.append(field_names(item)) }
  }

  if node.as_object() is some(members) {
    for member in members {
      if not member.name[0].is_digit() { names.push(member.name) }
      names.append(field_names(member.value))
    }
  }

  names
}

// The names come from the saved text, so a field that's added later is tried too.
test "a board that has lost a field, or has null for it, is refused" {
  // With no updates, a lost "behind" isn't refused just for being less than "updated".
  saved = saved_example().replace(`"updated":55000`, `"updated":0`)
  for name in Set.of(field_names(json.parse(saved).root())) {
    // No figure rests on the first. Without the second, a board is one from the first release.
    if name is "is_example" | "stet_version" { continue }
    (before, after) = saved.cut_text("\"{name}\":")
    for damage in ["", "\"{name}\":null,"] {
      // A null is how a feature says that it has no such month.
      if damage != "" and name is "announced_in" | "date" { continue }
      damaged = "{before}{damage}\"unknown\":{after else ""}"
      expect (name, read_board(damaged)) == (name, none)
    }

    // The unknown field isn't what gets it refused.
    whole = "{before}\"unknown\":0,\"{name}\":{after else ""}"
    expect read_board(whole) is not none
  }
}

test "a board that holds what the editors refuse is refused" {
  (good, bad) = each(
    (`"TLS 1.1"`, `""`),
    (`"TLS 1.1"`, `" \u00a0"`),
    (`"TLS 1.1"`, `"xml STATEMENTS "`),
    (`"notice":0`, `"notice":25`),
    (`"id":7`, `"id":6`),
    (`"next_id":8`, `"next_id":7`),
    (`"uses":[]`, `"uses":[8]`),
    (`"uses":[]`, `"uses":[0]`),
    (`"major":4,"minor":9`, `"major":4,"minor":2`),
  )

  expect read_board(saved_example().replace(good, bad)) is none
}

// People have boards like this one, so it has to go on being read. Its 1.0 has a stray tick.
const first_release = `{"plan":{"features":[{"id":1,"name":"Login","stage":"announced"},{"id":2,"name":"Fax","stage":"supported"}],"versions":[{"number":{"major":1,"minor":0,"patch":0},"oldest_phone":"older","uses":[3,1],"customers":[800,0,0,0,0,30]},{"number":{"major":2,"minor":1,"patch":4},"oldest_phone":"under_6","uses":[2],"customers":[5,0,0,0,0,0]}],"next_id":3},"assumptions":{"counted_in":"2027-01","history":{"2026-12":{"behind":100,"updated":50}},"replacement":0.0,"limit":130},"is_example":false}`

test "a board from the first release opens, and no new feature inherits its stray tick" {
  var scenario = read_board(first_release) else panic("it was refused")
  expect scenario.schedule(month("2027-01")).headline == :month(month("2027-04"))
  expect scenario.plan.add_feature("Telex") == 3
  expect scenario.plan.versions.map(it => it.uses) == [[1], [2]]
}

test "a board from the first release is held to the other rules" {
  (good, bad) = each((`"Fax"`, `" "`), (`"Fax"`, `"LOGIN"`), (`"uses":[3,1],`, ""))
  expect read_board(first_release.replace(good, bad)) is none
}

const before_notice = `{"plan":{"stet_version":2,"features":[{"id":1,"name":"Login","stage":"announced"}],"versions":[{"number":{"major":1,"minor":0,"patch":0},"oldest_phone":"older","uses":[1],"customers":[800,0,0,0,0,30]}],"next_id":2},"assumptions":{"counted_in":"2027-01","history":{"2026-12":{"behind":100,"updated":50}},"replacement":2.5,"limit":130},"is_example":false}`

test "a board from before there was notice opens with no notice and no dates" {
  scenario = read_board(before_notice) else panic("it was refused")
  expect scenario.plan.features == [Feature { id: 1, name: "Login", stage: :announced }]

  kept = scenario.assumptions
  expect kept.notice == 0 and kept.counted_in == month("2027-01")
  expect kept.pace() == 50 and kept.replacement == 2.5 and kept.limit == 130
}

test "a board that has lost the version of its assumptions isn't read without its notice" {
  damaged = saved_example().replace(`"assumptions":{"stet_version":2,`, `"assumptions":{`)
  expect damaged != saved_example() and read_board(damaged) is none
}

test "a board that was saved with names that only look alike still opens" {
  expect read_board(saved_example().replace("TLS 1.1", "XML  statements")) is not none
}

test "a file that has used up the feature ids opens, and a new feature is refused" {
  saved = saved_example().replace(`"next_id":8`, "\"next_id\":{Int.max_value()}")
  var scenario = read_board(saved) else panic("it was refused")
  expect scenario.plan.add_feature("Fax") fails Refusal.out_of_ids
}
