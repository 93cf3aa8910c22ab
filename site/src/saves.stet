// A game is saved as the player's moves, and restored by playing them again. So whatever has been
// done to the saved text, the survey that comes back keeps the rules.
import json { Json }

import ./draft { Draft }
import ./fabric { Fabric }
import ./grid { Corner, Stitch }
import ./loops { Loop, is_closed, meets_itself }
import ./patterns { Pattern }
import ./survey { Mark, Survey }

pub data SavedGame {
  seed: Int,
  paths: List<List<Corner>> = [],
  marks: List<(Stitch, Mark)> = [],
  is_over: Bool = false,
  waiting: List<Corner>? = none,  // A loop that has been drawn, but not yet sent.
  is_helped: Bool = false,
}

// Each pattern has a game of its own, so looking at another one loses nothing.
pub data Workbasket { latest: Pattern = :acorn, games: Map<Pattern, SavedGame> = Map() }

SavedGame is Json
Workbasket is Json

// Returns false, and keeps the saved game, if that has changed since it was last seen.
pub fn Workbasket.store(
  edit self,
  pattern: Pattern,
  game: SavedGame,
  last_seen: SavedGame?,
) -> Bool {
  claim result == (old @games.get(pattern) is none or old @games.get(pattern) == last_seen)
  claim @games.get(pattern) == if result { some(game) } else { old @games.get(pattern) }
  claim every other: Pattern {
    other == pattern or @games.get(other) == old @games.get(other)
  }

  @latest = pattern
  if @games.get(pattern) is some(saved) and saved != last_seen { return false }
  @games[pattern] = game
  true
}

pub fn SavedGame.of(survey: Survey, seed: Int, draft: Draft) -> SavedGame {
  paths = survey.readings.map(reading => reading.route.path)
  marks = survey.marks.map((stitch, mark) => (stitch, mark))
  waiting = draft.waiting()?.path
  SavedGame { seed, paths, marks, is_over: survey.is_over, waiting, is_helped: survey.is_helped }
}

spec fn can_be_walked(paths: [List<Corner>], pattern: Pattern) -> Bool {
  paths.sum(path => path.size - 1) <= pattern.steps
    and every path in paths { is_closed(path) and not meets_itself(path) }
}

spec fn can_be_placed(marks: [(Stitch, Mark)], pattern: Pattern) -> Bool {
  marks.all_distinct(it => it.0) and every it in marks { it.0.round() <= pattern.rounds }
}

spec fn paths_of(survey: Survey) -> [List<Corner>] {
  survey.readings.map(reading => reading.route.path)
}

spec fn has_just_marks(survey: Survey, marks: [(Stitch, Mark)]) -> Bool {
  (every it in marks { survey.marks.get(it.0) == it.1 }) and every stitch, _ in survey.marks {
    any it in marks { it.0 == stitch }
  }
}

pub fn SavedGame.restored(self, pattern: Pattern) -> Survey {
  claim identical(result.secret(), Fabric.crocheted(pattern, @seed))
  claim result.is_over == @is_over and result.is_helped == @is_helped
  claim if can_be_walked(@paths, pattern) { paths_of(result) == @paths }
  claim if can_be_placed(@marks, pattern) { has_just_marks(result, @marks) }

  var survey = Survey.of(Fabric.crocheted(pattern, @seed))
  spec fabric = survey.secret()
  for i, path in @paths {
    invariant identical(survey.secret(), fabric) and not survey.is_over and survey.marks.is_empty()
    invariant if can_be_walked(@paths, pattern) { paths_of(survey) == @paths[..i] }
    invariant if can_be_walked(@paths, pattern) {
      survey.readings.sum(reading => reading.route.length()) == @paths[..i].sum(it => it.size - 1)
    }

    prove if can_be_walked(@paths, pattern) {
      @paths[..i + 1].sum(it => it.size - 1) <= pattern.steps
    }

    survey.walk(Loop.along(path)) catch _ { continue }
  }

  spec readings = survey.readings
  for i, (stitch, mark) in @marks {
    invariant identical(survey.secret(), fabric)
      and not survey.is_over
      and survey.readings == readings
    invariant if can_be_placed(@marks, pattern) { has_just_marks(survey, @marks[..i]) }

    if stitch.round() <= pattern.rounds { survey.set_mark(stitch, mark) }
  }

  if @is_helped { survey.accept_help() }
  if @is_over { survey.finish() }
  survey
}

pub fn SavedGame.draft(self) -> Draft {
  if @waiting is some(path) and not @is_over { Draft.along(path) } else { :blank }
}

pub fn SavedGame.is_under_way(self) -> Bool {
  is_untouched = @paths.is_empty() and @marks.is_empty() and @waiting is none and not @is_helped
  not @is_over and not is_untouched
}

// Any survey comes back with the same hidden stitches, readings, steps, marks and help.
pub proof fn a_game_is_restored_as_it_was(survey: Survey, seed: Int, draft: Draft) {
  require identical(survey.secret(), Fabric.crocheted(survey.pattern(), seed))
  claim SavedGame.of(survey, seed, draft).restored(survey.pattern()) == survey

  game = SavedGame.of(survey, seed, draft)
  prove can_be_walked(game.paths, survey.pattern())
  prove can_be_placed(game.marks, survey.pattern())
  back = game.restored(survey.pattern())
  prove paths_of(back) == paths_of(survey)
  prove back.readings.size == survey.readings.size
  prove every i in 0..back.readings.size { back.readings[i].route == survey.readings[i].route }
  prove back.readings == survey.readings
  prove back.marks == survey.marks
}

pub proof fn a_waiting_loop_is_restored(survey: Survey, seed: Int, draft: Draft) {
  claim SavedGame.of(survey, seed, draft).draft().route()
    == if survey.is_over { none } else { draft.waiting() }
}

pub proof fn a_saved_game_reads_back(basket: Workbasket) {
  claim json.try_decode<Workbasket>(json.encode(basket)) == basket
}
