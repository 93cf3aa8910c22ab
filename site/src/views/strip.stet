// The strip under the chart, which says what's going on and offers what can be done next.
import icons { Icon }

import ../drawing
import ../game
import ../walking
import ./asking
import ./ending { EndingActions }
import ./prompt
import ./slips
import ./undoing { UndoButton }

pub view Strip() {
  <div class="strip">
    <UndoButton/>
    <div role="status" class.trouble={prompt.current.is_trouble}>
      <p>{prompt.current.headline}</p>
      <p>{prompt.current.detail}</p>
    </div>
    <div class="actions" tabindex="-1">
      if game.verdict is some(verdict) {
        <EndingActions verdict={verdict}/>
      } else if game.draft is :ready(_) {
        <DraftActions/>
      } else {
        <SuggestButton/>
        <RelaxButton/>
      }
    </div>
  </div>
}

view DraftActions() {
  <button on.click={drawing.clear_draft()}>"Clear"</button>
  <button on.click={drawing.reverse_draft()}><Icon name={icons.repeat_2}/>"Reverse"</button>
  <SendButton/>
}

view SendButton() {
  <button
    class="primary"
    disabled={not asking.can_send}
    on.keydown={if slips.is_rest_of_answer(event) { event.prevent_default() }}
    on.click={asking.send()}
  >
    <Icon name={icons.bug}/>"Send the beetle"
  </button>
}

view SuggestButton() {
  <button disabled={not asking.can_suggest} on.click={asking.suggest()}>
    <Icon name={icons.lightbulb}/>"Suggest a loop"
  </button>
}

// It takes the place of the Send button, so it waits for the beetle. Until then, its question would
// also give away the reading.
view RelaxButton() {
  <button
    class.primary={game.survey.is_fully_pinned()}
    disabled={walking.is_walking}
    on.click={await asking.finish()}
  >
    <Icon name={icons.sparkles}/>"Relax the fabric"
  </button>
}
