// Reads a saved board, from the browser's storage or from a file.
import json
import ./scenario { Scenario }

// The page has always saved every field, so a board that lacks one is damaged. JSON alone would
// fill in a default, and a version that had lost its ticks would become everyone's way out.
pub fn read_board(text: Str) -> Scenario? {
  scenario = try json.try_decode<Scenario>(text)
  is_whole = has_every_field(json.parse(text).root()) catch _ { false }
  if is_whole { scenario } else { none }
}

// These are the fields that have a default, and that a figure rests on.
fn has_every_field(board: json.Node) -> Bool {
  (plan, assumptions) = (board.at("plan"), board.at("assumptions"))
  has(plan, ["features", "versions", "next_id"])
    and plan.at("features").items().all(feature => has(feature, ["stage"]))
    and plan.at("versions").items().all(version => {
      has(version, ["uses", "customers"]) and has(version.at("number"), ["minor", "patch"])
    })
    and has(assumptions, ["history", "replacement", "limit"])
    and assumptions.at("history")
      .entries()
      .list()
      .all(month => has(month.value, ["behind", "updated"]))
    and has_all_or_no_timing(plan, assumptions)
}

// Older boards have no notice, no dates and no version for their assumptions. Newer ones have all.
fn has_all_or_no_timing(plan: json.Node, assumptions: json.Node) -> Bool {
  if assumptions.get("stet_version") is none { return assumptions.get("notice") is none }
  has(assumptions, ["notice"]) and plan.at("features").items().all(feature => {
    feature.get("announced_in") is not none and feature.get("date") is not none
  })
}

fn has(object: json.Node, names: [Str]) -> Bool { names.all(name => object.at(name).has_value()) }
