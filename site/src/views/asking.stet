// The moves that can't be taken back, and the question that each may have to ask first.
//
// A move that only a button makes is a plain function. The button awaits it, and so shows as busy
// and takes no second press. One that a key makes too is an action, which skips a second call
// whichever of them it comes from.
import widgets/dialog

import ../drawing
import ../forecast { certain_turn }
import ../game
import ../risk { Risk }
import ../saving
import ../suggestion { Obstacle }
import ../walking
import ../words { certainty_words, risk_words }
import ./ending

pub live can_send = drawing.sketch is none
  and (game.draft.route()?.length() else Int.max_value()) <= game.survey.steps_left()

// Until the beetle is back, the answer would give away its reading.
pub live can_suggest = drawing.sketch is none
  and game.draft.waiting() is none
  and not walking.is_walking
  and not game.survey.is_over

data Question { title: Text, detail: Text, accept: Text, decline: Text? = none }

// Another tab may play on while the question is up. A yes was then about some other game, so it
// doesn't count.
fn agrees_to(question: Question) -> Bool {
  opening = game.openings
  is_yes = await dialog.confirm(
    question.title,
    detail: question.detail,
    accept: question.accept,
    decline: question.decline,
  )

  is_yes and game.openings == opening
}

pub action send() {
  skip if running

  route = game.draft.route() else return
  if not @can_send { return }
  if certain_turn(game.pattern, walking.readings, route) is some(turn) {
    question = Question {
      title: "Walk a loop that can teach nothing?",
      detail: certainty_words(turn, route),
      accept: "Walk anyway",
      decline: "Not now",
    }

    if not await agrees_to(question) { return }
  }

  game.send_beetle()
}

pub action suggest() {
  skip if running

  if not @can_suggest { return }
  if Obstacle.of(game.survey) is some(obstacle) {
    return game.tell(:refused(:no_suggestion(obstacle)))
  }

  question = Question {
    title: "Give up the third star?",
    detail: "A game in which a suggestion has been shown earns two stars at most.",
    accept: "Show a loop",
    decline: "Not now",
  }

  if game.is_helped() or await agrees_to(question) { game.suggest() }
}

pub fn finish() {
  if Risk.of(game.survey) is some(risk) {
    (title, accept) = if risk is :guess(_, _) {
      ("Relax on a guess?", "Take the guess")
    } else {
      ("Give up and look?", "Give up")
    }

    question = Question { title, detail: risk_words(risk), accept, decline: "Keep surveying" }
    if not await agrees_to(question) { return }
  }

  game.finish()
  ending.linger()
}

pub fn start_afresh() {
  question = Question {
    title: "Unravel this piece?",
    detail: "The stitches will be hidden in new places, and your loops and pins will be cleared.",
    accept: "Unravel",
  }

  if not saving.is_under_way(game.pattern) or await agrees_to(question) {
    saving.start_afresh(game.pattern)
  }
}
