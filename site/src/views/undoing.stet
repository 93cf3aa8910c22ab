// Taking a move back.
import icons { Icon }

import ../drawing
import ../game
import ./pointer

live can_undo = (game.draft.is_refused_line() or game.has_move_to_undo) and not pointer.is_dragging

pub fn undo() {
  if not @can_undo { return }
  if game.draft.is_refused_line() { drawing.clear_line() } else { game.undo() }
}

// It stands apart from the buttons that come and go, so that a run of presses never lands on one.
pub view UndoButton() {
  <button class="undo" disabled={not @can_undo} on.click={undo()}>
    <Icon name={icons.undo_2}/>"Undo"
  </button>
}

// A screen reader says only what has changed, so this counts the moves.
pub view UndoReport() {
  <p class="sr-only" aria-live="polite" aria-atomic="true">
    if game.notice.report is some(:took_back(moves)) {
      "{moves.with_noun("move", "moves")} taken back."
    }
  </p>
}
