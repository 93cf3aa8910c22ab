import icons { Icon }
import widgets/dialog

import ./game
import ./views/book { PatternBook }
import ./views/brief { Brief }
import ./views/dock { Dock }
import ./views/help { Help }
import ./views/notebook { Notebook }
import ./views/stage { Stage }

var is_book_open = false
var is_help_open = false

view Page() {
  <main class="light">
    <header>
      <h1>"The Crochet Surveyor"</h1>
      <button aria-label="How to play" on.click={@is_help_open = true}>
        <Icon name={icons.circle_question_mark}/><span class="wide-only">"How to play"</span>
      </button>
      <button aria-label="Patterns" on.click={@is_book_open = true}>
        <Icon name={icons.book_open}/><span class="wide-only">"Patterns"</span>
      </button>
      <button aria-label="Start afresh" on.click={await ask_to_start_afresh()}>
        <Icon name={icons.shuffle}/><span class="wide-only">"Start afresh"</span>
      </button>
    </header>
    <Brief/>
    <Stage/>
    <Dock/>
    <Notebook/>
    if @is_book_open { <PatternBook on.close={@is_book_open = false}/> }
    if @is_help_open { <Help on.close={@is_help_open = false}/> }
    <dialog.ConfirmDialog/>
  </main>
}

fn ask_to_start_afresh() {
  detail = "The stitches will be hidden in new places, and your loops and pins will be cleared."
  if not game.is_under_way(game.pattern)
      or await dialog.confirm("Unravel this piece?", detail: detail, accept: "Unravel") {
    game.start_afresh(game.pattern)
  }
}
