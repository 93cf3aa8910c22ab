import browser
import icons { Icon }
import widgets/dialog

import ./fabric
import ./forecast
import ./game
import ./hidden
import ./risk
import ./saves
import ./saving
import ./suggestion
import ./survey
import ./views/asking
import ./views/keys
import ./views/slips
import ./views/book { PatternBook }
import ./views/brief { Brief }
import ./views/forecast_panel { ForecastPanel }
import ./views/help { Help }
import ./views/notebook { Notebook }
import ./views/stage { Stage }
import ./views/strip { Strip }

// These cover every handler and task on the page, including any that's added later.
//
// Steps are spent only by sending the beetle, or by playing a saved game again.
claim never uses survey.Survey.walk except [game.send_beetle, saves.SavedGame.restored]
claim never uses game.send_beetle except [strip.SendButton, keys.press_on_chart]

// They aren't spent on a reading that's certain, without a yes.
claim before game.send_beetle() {
  forecast.certain_turn returned none or dialog.confirm returned true
}

// A suggestion is taken only for the game that's being played, and the first one needs a yes.
claim never uses suggestion.take_suggestion except [game.suggest]
claim never uses survey.Survey.accept_help except [game.suggest, saves.SavedGame.restored]

claim before game.suggest() { game.is_helped returned true or dialog.confirm returned true }

// A survey is made only by opening a game, so no view can work the hidden stitches out again from
// the seed.
claim never uses saves.SavedGame.restored except [game.as_opened]
claim never uses survey.Survey.of except [saves.SavedGame.restored]
claim never uses fabric.Fabric.crocheted except [saves.SavedGame.restored]

// No view can swap the game for one of its own making.
claim never uses game.restore except [
  saving.open,
  saving.start_afresh,
  saving.go_on_to,
  saving.catch_up,
]

// Nothing looks at the hidden stitches but a walk that's paid for, and a survey that's over. That
// goes for the survey's own methods too.
claim never uses hidden.Hidden.turn except [survey.Survey.walk]
claim never uses hidden.Hidden.uncovered except [survey.Survey.revealed]
claim never uses hidden.Hidden.of except [survey.Survey.of]

// The one try isn't spent without a yes, unless the notebook proves the pins right.
claim never uses survey.Survey.finish except [game.finish, saves.SavedGame.restored]

claim before game.finish() { risk.Risk.of returned none or dialog.confirm returned true }

// Every question is asked in the one way, which ignores a yes if the game has been swapped since.
claim never uses dialog.confirm except [asking.agrees_to]

var is_book_open = false
var is_help_open = false

view Page() {
  <main
    class="light"
    on.mount={slips.listen(element)}
    on.pointerup={slips.hear_lift(event)}
    on.keydown={keys.press_anywhere(event)}
  >
    <header>
      <h1>"The Crochet Surveyor"</h1>
      <button aria-label="How to play" on.click={@is_help_open = true}>
        <Icon name={icons.circle_question_mark}/><span class="wide-only">"How to play"</span>
      </button>
      <button aria-label="Patterns" on.click={@is_book_open = true}>
        <Icon name={icons.book_open}/><span class="wide-only">"Patterns"</span>
      </button>
      <button aria-label="Start afresh" on.click={await asking.start_afresh()}>
        <Icon name={icons.shuffle}/><span class="wide-only">"Start afresh"</span>
      </button>
    </header>
    <Brief/>
    <Stage/>
    <Strip/>
    <div class="desk">
      if not game.survey.is_over { <ForecastPanel/> }
      <Notebook/>
    </div>
    if @is_book_open { <PatternBook on.close={@is_book_open = false}/> }
    if @is_help_open { <Help on.close={@is_help_open = false}/> }
    <dialog.ConfirmDialog/>
  </main>
}
