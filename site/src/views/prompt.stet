// Chooses what the strip says: a headline about what's going on, and a line on what to do next.
import ../drawing
import ../game
import ../hints
import ../loops { Loop }
import ../walking
import ../words {
  dye_words, finding_words, goal_words, obstacle_words, route_words, turn_words, verdict_words,
}

pub data Prompt { headline: Text, detail: Text = "", is_trouble: Bool = false }

pub live current = if game.notice.setback is some(:dropped) {
  Prompt {
    headline: "The game was played on in another tab, so this move wasn't made",
    detail: @usual_prompt.headline,
    is_trouble: true,
  }
} else {
  @usual_prompt
}

live usual_prompt = match drawing.shown_draft {
  _ if game.notice.setback is some(:no_suggestion(obstacle)) => Prompt {
    headline: obstacle_words(obstacle),
    detail: advice(),
  }
  :ready(route) => draft_prompt(route)
  :tangled(_, _) => tangle_prompt()
  :empty_line => Prompt {
    headline: "Go all the way around",
    detail: "A loop has to enclose at least one stitch.",
  }
  :blank => idle_prompt()
}

fn idle_prompt() -> Prompt {
  if game.verdict is some(verdict) {
    return Prompt {
      headline: verdict_words(game.survey, verdict),
      detail: "{dye_words(game.pattern)} Drag to turn it over.",
    }
  }

  if walking.is_walking {
    return Prompt { headline: "The beetle is walking…", detail: "Watch its arrow." }
  }

  if walking.shown_reading is some(reading) {
    finding = finding_words(game.pattern, reading)
    return Prompt { headline: turn_words(reading), detail: "{finding}. {advice()}" }
  }

  if drawing.is_untouched {
    return Prompt {
      headline: "Drag a loop around some stitches",
      detail: "A beetle will carry an arrow around it. If the arrow comes back turned, something is inside.",
    }
  }

  Prompt { headline: goal_words(game.pattern), detail: advice() }
}

fn advice() -> Str {
  if walking.readings.any(hints.is_at_odds) { return "Your pins don't explain every reading." }
  if game.survey.is_fully_pinned() {
    return "Your pins are in. Relax the fabric when you're sure."
  }

  if hints.deduction.arrangements == 1 {
    return "You know enough now: tap the stitches to pin them."
  }

  if game.survey.is_out_of_steps() {
    return "The beetle can walk no further, so tap to pin your best guess."
  }

  "Drag another loop, or tap a stitch to pin it."
}

fn tangle_prompt() -> Prompt {
  var detail = "The beetle won't walk a groove twice. No steps were spent, so draw another."
  if game.draft.waiting() is not none {
    detail += " Your earlier loop is kept: tap to get it back."
  }

  Prompt { headline: "That loop crosses itself", detail, is_trouble: true }
}

fn draft_prompt(route: Loop) -> Prompt {
  headline = route_words(game.pattern, route)
  if game.notice.setback is some(:would_split) {
    return Prompt {
      headline,
      detail: "A loop has to stay in one piece, with no holes.",
      is_trouble: true,
    }
  }

  left = game.survey.steps_left()
  if route.length() > left {
    return Prompt { headline, detail: "That's too far, with {left} steps left.", is_trouble: true }
  }

  detail = if drawing.sketch is none {
    "Tap a stitch to take it in or leave it out."
  } else {
    "Let go to close the loop."
  }

  Prompt { headline, detail }
}
