// The bookkeeping that the page does for the player. It all comes from the notebook.
import storage

import ./deduction { deduce }
import ./drawing
import ./forecast { Outcome, forecast }
import ./game
import ./grid { Stitch, stitches_within }
import ./lessons { LessonCache }
import ./survey { Reading }
import ./walking

live shading = storage.slot("shading", true)
live forecasting = storage.slot("forecasting", true)

pub live is_shading = @shading.value
pub live is_forecasting = @forecasting.value
pub live deduction = deduce(game.pattern, walking.readings)

// This only saves counting again. The lessons are right whichever notebook it was made for.
var last_cache = LessonCache(:acorn)

live cache = @last_cache.updated(game.pattern, walking.readings)
pub live lessons = @cache.lessons

task keep_cache {
  restart on @cache

  @last_cache = @cache
}

pub live doubts: Map<Stitch, F64> = if @is_shading {
  Map.of(stitches_within(game.pattern.rounds), stitch => (stitch, @deduction.doubt(stitch)))
} else {
  Map()
}

// There are none while another line is in front of the waiting loop, since they'd seem to be its.
pub live outcomes: List<Outcome> = if @is_forecasting
    and drawing.sketch is none
    and game.draft.route() is some(route) {
  forecast(game.pattern, walking.readings, route)
} else {
  []
}

pub fn set_shading(is_on: Bool) { @shading.set(is_on) }
pub fn set_forecasting(is_on: Bool) { @forecasting.set(is_on) }

// Until all the pins are in, there's nothing to disagree with.
pub fn is_at_odds(reading: Reading) -> Bool {
  game.survey.is_fully_pinned() and not game.survey.pins_explain(reading)
}
