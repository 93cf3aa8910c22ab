// Taking a move back.
import icons { Icon }

import ../game
import ./pointer

live can_undo = game.has_something_to_undo and not pointer.is_dragging

// It stands apart from the buttons that come and go, so that a run of presses never lands on one.
pub view UndoButton() {
  <button class="undo" disabled={not @can_undo} on.click={game.undo()}>
    <Icon name={icons.undo_2}/>"Undo"
  </button>
}
