// What a loop could read, going by the notebook alone.
import ./deduction { arrangements_of, count_arrangements }
import ./loops { Loop }
import ./patterns { Pattern }
import ./survey { Reading }

// A turn that the arrow could come back with, and how many of the arrangements would give it.
pub data Outcome { turn: Int, arrangements: Int }

pub fn forecast(pattern: Pattern, readings: [Reading], route: Loop) -> List<Outcome> {
  var outcomes = List<Outcome>()
  for surplus in -pattern.ruffles..pattern.cups + 1 {
    turn = route.direction() * surplus * pattern.depth
    arrangements = count_arrangements(pattern, readings + [Reading { route: copy route, turn }])
    if arrangements > 0 { outcomes.push(Outcome { turn, arrangements }) }
  }

  if route.direction() == 1 { outcomes } else { outcomes.reversed() }
}

// The turn that the arrow is sure to come back with, if the loop can teach nothing.
pub fn certain_turn(pattern: Pattern, readings: [Reading], route: Loop) -> Int? {
  [only] = forecast(pattern, readings, route) else return none
  only.turn
}
