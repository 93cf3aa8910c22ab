// All that Undo can put back. The readings, the help and the ending aren't here, since the player
// can't forget what those showed.
import extra/undo

import ./draft { Draft }
import ./grid { Stitch }
import ./loops { Loop }
import ./survey { Mark, Survey }

pub data Position { marks: Map<Stitch, Mark>, waiting: Loop? }

pub fn Position.of(survey: Survey, draft: Draft) -> Position {
  Position { marks: survey.marks, waiting: draft.waiting() }
}

fn Position.looks_like(self, other: Position) -> Bool {
  @marks == other.marks and match (@waiting, other.waiting) {
    (some(route), some(other_route)) => route.goes_like(other_route)
    else => @waiting == other.waiting
  }
}

// The position before each move that could be taken back.
pub type Past { history: undo.History<Position> }

pub fn Past.new() -> Past {
  Past { history: undo.History<Position>.new(max_steps: Size.largest()) }
}

pub fn Past.has_move(self) -> Bool { @history.can_undo() }

// What changed nothing isn't a move.
pub fn Past.note(edit self, before: Position, after: Position) {
  if not before.looks_like(after) { @history.record(before) }
}

// Takes back the latest move, and returns the draft as it was then.
pub fn Past.take_back(edit self, edit survey: Survey, draft: Draft) -> Draft {
  var position = Position.of(survey, draft)
  @history.undo(edit position)
  survey.set_marks(position.marks)
  if position.waiting is some(route) { :ready(route) } else { :blank }
}
