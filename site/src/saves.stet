// A game is saved as the player's moves, and restored by playing them again. So whatever has been
// done to the saved text, the survey that comes back keeps the rules.
import json { Json }

import ./fabric { Fabric }
import ./grid { Corner, Stitch }
import ./loops { Loop }
import ./patterns { Pattern }
import ./survey { Mark, Survey }

pub data SavedGame {
  seed: Int,
  paths: List<List<Corner>> = [],
  marks: List<(Stitch, Mark)> = [],
  is_over: Bool = false,
}

// Each pattern has a game of its own, so looking at another one loses nothing.
pub data Workbasket { latest: Pattern = :acorn, games: Map<Pattern, SavedGame> = Map() }

SavedGame is Json
Workbasket is Json

pub fn SavedGame.of(survey: Survey, seed: Int) -> SavedGame {
  paths = survey.readings.map(reading => reading.route.path)
  marks = survey.marks.map((stitch, mark) => (stitch, mark))
  SavedGame { seed, paths, marks, is_over: survey.is_over }
}

pub fn SavedGame.restored(self, pattern: Pattern) -> Survey {
  var survey = Survey.of(Fabric.crocheted(pattern, @seed))
  for path in @paths {
    survey.walk(Loop.along(path)) catch _ { continue }
  }

  for (stitch, mark) in @marks {
    if stitch.round() <= pattern.rounds { survey.set_mark(stitch, mark) }
  }

  if @is_over { survey.finish() }
  survey
}

pub fn SavedGame.is_under_way(self) -> Bool {
  not @is_over and not (@paths.is_empty() and @marks.is_empty())
}
