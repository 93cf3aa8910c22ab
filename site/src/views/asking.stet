// The moves that a button and a key share, and that may have to ask first.
import widgets/dialog

import ../drawing
import ../forecast { certain_turn }
import ../game
import ../suggestion { Obstacle }
import ../walking
import ../words { certainty_words }

pub live can_send = drawing.sketch is none
  and (game.draft.route()?.length() else Int.max_value()) <= game.survey.steps_left()

// Until the beetle is back, the answer would give away its reading.
pub live can_suggest = drawing.sketch is none
  and game.draft.waiting() is none
  and not walking.is_walking
  and not game.survey.is_over

pub action send() {
  skip if running

  route = game.draft.route() else return
  if not @can_send { return }
  opening = game.openings
  if certain_turn(game.pattern, walking.readings, route) is some(turn) {
    (title, detail) = ("Walk a loop that can teach nothing?", certainty_words(turn, route))
    if not await dialog.confirm(title, detail: detail, accept: "Walk anyway", decline: "Not now") {
      return
    }
  }

  if game.openings == opening { game.send_beetle() }
}

pub action suggest() {
  skip if running

  if not @can_suggest { return }
  if Obstacle.of(game.survey) is some(obstacle) {
    return game.tell(:refused(:no_suggestion(obstacle)))
  }

  opening = game.openings
  if not game.is_helped() {
    title = "Give up the third star?"
    detail = "A game in which a suggestion has been shown earns two stars at most."
    if not await dialog.confirm(title, detail: detail, accept: "Show a loop", decline: "Not now") {
      return
    }
  }

  if game.openings == opening { game.suggest() }
}
