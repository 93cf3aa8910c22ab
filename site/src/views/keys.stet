// All the keys of the game, and the cursor that moves from stitch to stitch.
import widgets/shortcuts { Command }

import ../drawing
import ../game
import ../grid { Stitch }
import ../hints
import ../relaxing
import ../words { extent_words, run_words }
import ./asking
import ./pointer
import ./slips
import ./undoing

pub type Order =
  | move(across: Int, down: Int)
  | toggle
  | reverse
  | send
  | clear
  | mark
  | suggest
  | undo

// These work while the chart has the focus.
pub const commands: List<Command<Order>> = [
  Command { id: :move(-1, 0), label: "Move left", keys: "left" },
  Command { id: :move(1, 0), label: "Move right", keys: "right" },
  Command { id: :move(0, -1), label: "Move up", keys: "up" },
  Command { id: :move(0, 1), label: "Move down", keys: "down" },
  Command { id: :toggle, label: "Take a stitch in or out of the loop", keys: "space" },
  Command { id: :reverse, label: "Reverse the loop", keys: "r" },
  Command { id: :send, label: "Send the beetle", keys: "enter" },
  Command { id: :clear, label: "Abandon a line, or else clear the loop", keys: "escape" },
  Command { id: :mark, label: "Pin or cross off a stitch", keys: "p" },
  Command { id: :suggest, label: "Suggest a loop", keys: "s" },
]

pub const undo_command = Command { id: Order.undo, label: "Undo", keys: "mod+z" }

// Once the fabric has relaxed, an arrow key turns it as far as a drag of this many pixels.
const pixels_per_press = 25.0

var listener = shortcuts.Listener()
var placed: Stitch? = none

// It's hidden until a key needs it, and on a chart that's too small to have its stitch.
pub live cursor: Stitch? = if @placed is some(stitch)
    and is_on_chart(stitch)
    and not game.survey.is_over {
  stitch
} else {
  none
}

pub fn hide_cursor() { @placed = none }

pub fn press_on_chart(event: KeyEvent) {
  order = order_of(event, :chart) else return
  match order {
    :move(across, down) if game.survey.is_over =>
      relaxing.turn_by(F64(across) * pixels_per_press, F64(down) * pixels_per_press)
    :move(across, down) => @placed = shown_cursor().moved(across, down, game.pattern.rounds)
    _ if not can_make_move(event) => return
    :toggle => drawing.reshape_draft(shown_cursor())
    :reverse => drawing.reverse_draft()
    :send => asking.send()
    :mark => game.mark(shown_cursor())
    :suggest => asking.suggest()
    :clear if not pointer.is_down => drawing.clear_line_or_draft()
    :clear | :undo => return  // `press_anywhere` sees to these.
  }
}

// This hears each key after the chart has, or with the focus anywhere else but in a dialog. Escape
// is here too, since a finger that drags doesn't give the chart the focus.
pub fn press_anywhere(event: KeyEvent) {
  order = order_of(event, :page)
  if not can_make_move(event) { return }
  if order is some(:undo) { undoing.undo() }
  if event.key == "Escape" and not event.shift and pointer.is_down { drawing.clear_line() }
}

fn can_make_move(event: KeyEvent) -> Bool {
  not slips.is_stray_key(event) and not game.survey.is_over
}

type Hearer = chart | page

// Only this names the lists of keys, so that the proofs about the page needn't look into them.
fn order_of(event: KeyEvent, hearer: Hearer) -> Order? {
  match hearer {
    :chart => @listener.press(event, commands)
    :page => @listener.press(event, [undo_command])
  }
}

fn shown_cursor() -> Stitch {
  stitch = @cursor else Stitch { x: 0, y: 0 }
  @placed = stitch
  stitch
}

fn is_on_chart(stitch: Stitch) -> Bool { stitch.round() <= game.pattern.rounds }

// Says where the cursor is, and a loop that's just been suggested, for someone who can't see the
// canvas.
pub view CursorReport() {
  <p class="sr-only" aria-live="polite">
    if @cursor is some(stitch) { {report_on(stitch)} }
  </p>
  <p class="sr-only" aria-live="polite">
    if game.notice.report is some(:suggested) and game.draft.route() is some(route) {
      "The suggested loop takes in: {extent_words(game.pattern, route)}."
    }
  </p>
}

fn report_on(stitch: Stitch) -> Text {
  var facts: List<Text> = [run_words(game.pattern, stitch, stitch)]
  if game.draft.route()?.encloses(stitch) == true { facts.push("in the loop") }
  if hints.doubts.get(stitch) == 1.0 { facts.push("ruled out") }
  if game.survey.pin_at(stitch) is some(kind) { facts.push("pinned as a {kind.name}") }
  if game.survey.marks.get(stitch) is some(:cross) { facts.push("crossed off") }
  facts.join(", ")
}
