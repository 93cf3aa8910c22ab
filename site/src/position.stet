// All that Undo can put back. The readings, the help and the ending aren't here, since the player
// can't forget what those showed.
import extra/undo

import ./draft { Draft }
import ./grid { Stitch }
import ./loops { Loop }
import ./survey { Mark, Survey }

pub data Position { marks: Map<Stitch, Mark>, waiting: Loop? }

pub fn Position.of(survey: Survey, draft: Draft) -> Position {
  Position { marks: survey.marks, waiting: draft.waiting() }
}

fn Position.looks_like(self, other: Position) -> Bool {
  @marks == other.marks and match (@waiting, other.waiting) {
    (some(route), some(other_route)) => route.goes_like(other_route)
    else => @waiting == other.waiting
  }
}

// The position before each move that could be taken back.
pub type Past { history: undo.History<Position> }
  // No move is forgotten to make room for a later one.
  claim @history.max_steps == Size.largest()

pub fn Past.new() -> Past {
  Past { history: undo.History<Position>.new(max_steps: Size.largest()) }
}

pub fn Past.has_move(self) -> Bool { @history.can_undo() }

// What changed nothing isn't a move.
pub fn Past.note(edit self, before: Position, after: Position) {
  if not before.looks_like(after) { @history.record(before) }
}

// Takes back the latest move, and returns the draft as it was then.
pub fn Past.take_back(edit self, edit survey: Survey, draft: Draft) -> Draft {
  // Undo gives back no steps, no star and no second try, and shifts no hidden stitch.
  claim survey.readings == old survey.readings and identical(survey.secret(), old survey.secret())
  claim survey.is_helped == old survey.is_helped and survey.is_over == old survey.is_over

  var position = Position.of(survey, draft)
  @history.undo(edit position)
  survey.set_marks(position.marks)
  if position.waiting is some(route) { :ready(route) } else { :blank }
}

// Whatever has been done to the marks and the loop, taking it back leaves them exactly as they
// were. Nothing calls this, and it's here for its claims.
pub fn a_move_is_taken_back_exactly(
  edit past: Past,
  before: Survey,
  draft_before: Draft,
  edit survey: Survey,
  draft: Draft,
) -> Draft {
  require not survey.is_over and survey.pattern() == before.pattern()
  require not Position.of(before, draft_before).looks_like(Position.of(survey, draft))
  claim identical(survey.marks, before.marks) and result.route() == draft_before.waiting()
  claim past.has_move() == old past.has_move()

  past.note(Position.of(before, draft_before), Position.of(survey, draft))
  past.take_back(edit survey, draft)
}
