import ./helpers { Walk, at, routes_of }

fn after_walks(pattern: Pattern, seed: Int, routes: [Loop]) -> Survey {
  var survey = Survey.of(Fabric.crocheted(pattern, seed))
  for route in routes {
    survey.walk(route) catch _ { continue }
  }

  survey
}

fn suggested(survey: Survey) -> Loop {
  var helped = copy survey
  take_suggestion(edit helped)
}

// The survey of a player who follows suggestions for as long as there are any.
fn followed(pattern: Pattern, seed: Int) -> Survey {
  var survey = after_walks(pattern, seed, [])
  while Obstacle.of(survey) is none { survey.walk(suggested(survey)) }
  survey
}

fn games_made_sure(pattern: Pattern, games: Int) -> Int {
  List
    .filled_by(games, seed => followed(pattern, seed))
    .count(it => Obstacle.of(it) == Obstacle.already_sure)
}

test "following suggestions makes a player sure in at least 9 of 10 games" {
  set_time_limit(300s)
  expect games_made_sure(each(Pattern.all), 30) >= 27
}

test "after any walks, a suggestion is clockwise, can be afforded, and rules something out" (
  pattern: Pattern,
  seed: Int,
  walks: [Walk; 8],
  spare: u8,
) {
  set_time_limit(120s)
  var survey = after_walks(pattern, seed, routes_of(pattern, walks))
  while survey.steps_left() > 12 + Int(spare) { survey.walk(Loop.round(at(0, 0))) }
  if Obstacle.of(survey) is not none { return }
  (route, before) = (suggested(survey), count_arrangements(pattern, survey.readings))
  survey.walk(route)
  expect route.direction() == 1 and count_arrangements(pattern, survey.readings) < before
}

test "the last six steps go round one stitch, and then there are too few" {
  var survey = after_walks(:oyster, 3, List.filled(34, Loop.round(at(0, 0))))
  expect Obstacle.of(survey) is none
  expect suggested(survey).length() == 6 and not suggested(survey).encloses(at(0, 0))
  survey.walk(Loop.round(at(0, 0)))
  expect Obstacle.of(survey) == Obstacle.too_few_steps
}

test "being sure comes before having too few steps" {
  routes = List.filled(each(1, 34), Loop.round(at(1, 1))) + [Loop.round(at(-1, 1))]
  expect Obstacle.of(after_walks(:oyster, 3, routes)) == Obstacle.already_sure
}

test "each band is as long as its outline" {
  chart = stitches_within(5)
  for band in bands_among(chart.filter(it => (it.x + 2 * it.y) % 5 == 0), 66) {
    expect Loop.outlining(chart.filter(it => band.has(it)))?.length() == band.length()
  }
}

test "taking a suggestion counts as help, and spends nothing" {
  var survey = after_walks(:oyster, 3, [])
  _ = take_suggestion(edit survey)
  expect survey.is_helped and survey.steps_left() == 210
}
