// What a loop could read, going by the notebook alone.
import ./deduction {
  a_reading_keeps_its_share, a_true_reading_has_a_share, arrangements_at, arrangements_below,
  arrangements_of, count_arrangements, shares_add_up,
}
import ./loops { Loop }
import ./patterns { Pattern }
import ./survey { Reading, Survey }

// A turn that the arrow could come back with, and how many of the arrangements would give it.
pub data Outcome { turn: Int, arrangements: Int }

pub fn forecast(pattern: Pattern, readings: [Reading], route: Loop) -> List<Outcome> {
  claim result.sum(it => it.arrangements) == arrangements_of(pattern, readings)
  claim every it in result {
    it.arrangements > 0
      and it.arrangements == arrangements_of(pattern, readings + [Reading { route, turn: it.turn }])
  }

  claim every i in 1..result.size { result[i - 1].turn < result[i].turn }
  claim lists_all_below(result, pattern, readings, route, pattern.cups + 1)

  direction = route.direction()
  var outcomes = List<Outcome>()
  for surplus in -pattern.ruffles..pattern.cups + 1 {
    invariant outcomes.sum(it => it.arrangements)
      == arrangements_below(pattern, readings, route, surplus)

    invariant every it in outcomes { direction * it.turn < surplus * pattern.depth }
    invariant every i in 1..outcomes.size {
      direction * outcomes[i - 1].turn < direction * outcomes[i].turn
    }

    invariant lists_all_below(outcomes, pattern, readings, route, surplus)

    turn = direction * surplus * pattern.depth
    proof a_reading_keeps_its_share(pattern, readings, Reading { route, turn }, surplus)
    arrangements = count_arrangements(pattern, readings + [Reading { route: copy route, turn }])
    if arrangements > 0 { outcomes.push(Outcome { turn, arrangements }) }
  }

  proof shares_add_up(pattern, readings, route)
  if direction == 1 { outcomes } else { outcomes.reversed() }
}

// No possible turn is missing, among those with less than this surplus of cups.
spec fn lists_all_below(
  outcomes: [Outcome],
  pattern: Pattern,
  readings: [Reading],
  route: Loop,
  limit: Int,
) -> Bool {
  every surplus in -pattern.ruffles..limit {
    if arrangements_at(pattern, readings, route, surplus) > 0 {
      any it in outcomes { it.turn == route.direction() * surplus * pattern.depth }
    }
  }
}

// The turn that the arrow is sure to come back with, if the loop can teach nothing.
pub fn certain_turn(pattern: Pattern, readings: [Reading], route: Loop) -> Int? {
  claim (result is not none) == (forecast(pattern, readings, route).size == 1)

  [only] = forecast(pattern, readings, route) else return none
  only.turn
}

// Whatever is hidden, the walk reads a turn that was forecast, and leaves just that many
// arrangements. It leaves as many as before just when its turn was said to be certain.
pub proof fn a_walk_goes_as_forecast(survey: Survey, reading: Reading) {
  require reading.turn
    == reading.route.direction() * survey.secret().distortion_inside(reading.route)

  spec (pattern, readings) = (survey.pattern(), survey.readings)
  spec left = arrangements_of(pattern, readings + [reading])
  claim if forecast(pattern, readings, reading.route) returns outcomes {
    any it in outcomes { it.turn == reading.turn and it.arrangements == left }
  }

  claim if certain_turn(pattern, readings, reading.route) returns turn {
    if turn is none {
      left < arrangements_of(pattern, readings)
    } else {
      turn == reading.turn and left == arrangements_of(pattern, readings)
    }
  }

  a_true_reading_has_a_share(survey.secret(), readings, reading)
}
