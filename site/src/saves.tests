import ./deduction { deduce }
import ./grid { stitches_within }
import ./helpers { around, at }

test "a game comes back from its saved text just as it was" (
  seed: Int,
  is_over: Bool,
  is_helped: Bool,
) {
  var survey = Survey.of(Fabric.crocheted(:oyster, seed))
  survey.walk(around(stitches_within(2)).reversed())
  survey.set_mark(at(1, 1), Mark.pin(:ruffle))
  survey.set_mark(at(2, 0), Mark.cross)
  if is_helped { survey.accept_help() }
  if is_over { survey.finish() }
  expect json.decode<SavedGame>(json.encode(SavedGame.of(survey, seed, :blank))).restored(:oyster)
    == survey
}

test "moves that break the rules are dropped" {
  ring = around(stitches_within(2)).path
  paths: List<List<Corner>> = [ring[..5], ring, ring, ring, ring, ring]
  survey = SavedGame { seed: 1, paths, marks: [(at(40, 0), Mark.cross)] }.restored(:acorn)
  expect survey.readings.size == 4 and survey.marks.is_empty()
}

// The proofs are of calls that return, and saved text may have been edited by hand.
test "any saved game can be opened and judged, even with loops far off the chart" (
  pattern: Pattern,
  game: SavedGame,
  circled: [Stitch; 3],
) {
  paths = game.paths + circled.map(stitch => Loop.round(stitch).path)
  survey = SavedGame { ..game, paths }.restored(pattern)
  expect survey.readings.size >= 3 and survey.is_over == game.is_over
  expect deduce(pattern, survey.readings).arrangements >= 1
}

test "a game that was saved before loops were kept waiting still opens" {
  game = json.decode<SavedGame>(`{"seed":3,"paths":[],"marks":[],"is_over":false}`)
  expect game == SavedGame { seed: 3 } and game.draft() == :blank
}

test "a game that was saved before there were suggestions carries on, unhelped" {
  text = `{"seed":3,"paths":[],"marks":[[{"x":0,"y":0},"cross"]],"is_over":false,"waiting":null}`
  survey = json.decode<SavedGame>(text).restored(:oyster)
  expect survey.marks.size == 1 and not survey.is_helped
}
