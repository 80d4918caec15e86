// The board tab draws from two boards. Whatever is read from `state` is the saved one. Whatever is
// read from a ShownBoard follows a held card, and is the saved one only while none is held.
import ../rules/plan { Stage }
import ../rules/scenario { Scenario }
import ../rules/schedule { Schedule }

// A card that's in hand, and where it would land.
pub data Held { id: Int, over: Stage, before: Int? }

// The scenario and the schedule are as dropping the held card would leave them.
pub data ShownBoard { scenario: Scenario, schedule: Schedule, held: Held? }

// The drop may never happen, so nothing that a preview offers can be taken.
pub fn ShownBoard.is_preview(self) -> Bool { @held is not none }

pub fn ShownBoard.is_held_over(self, id: Int, stage: Stage) -> Bool {
  @held is some(held) and held.id == id and held.over == stage
}
