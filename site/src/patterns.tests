// The allowances are held to a simulated player, who sees only what a person would.
import random

import ./deduction { deduce }
import ./fabric { Fabric }
import ./grid { Stitch, stitches_within }
import ./helpers { around }
import ./loops { Loop }
import ./survey { Reading }

const loops_considered = 12

// Each of these three is the same along one of the honeycomb's kinds of row.
fn rows_of(stitch: Stitch) -> [Int; 3] { [stitch.y, stitch.x + stitch.y, stitch.x - stitch.y] }

// The loop that a rubber band would make round the stitches.
fn band_round(pattern: Pattern, stitches: [Stitch]) -> Loop {
  around(stitches_within(pattern.rounds).filter(stitch => {
    [0, 1, 2].all(axis => {
      row = rows_of(stitch)[axis]
      stitches.any(it => rows_of(it)[axis] <= row) and stitches.any(it => rows_of(it)[axis] >= row)
    })
  }))
}

// A loop round some suspects that are close together.
fn idea(pattern: Pattern, suspects: [Stitch], edit rng: random.Rng) -> Loop {
  first = suspects[rng.below(suspects.size)]
  nearest = suspects.sorted_by(it => (it.x - first.x).pow(2) + 3 * (it.y - first.y).pow(2))
  band_round(pattern, nearest[..1 + rng.below(suspects.size / 2 + 1)])
}

// How much a walk can be expected to tell, in bits for each step.
fn worth(pattern: Pattern, readings: [Reading], route: Loop) -> F64 {
  total = F64(deduce(pattern, readings).arrangements)
  var bits = 0.0
  for surplus in -pattern.ruffles..=pattern.cups {
    supposed = readings + [Reading { route, turn: surplus * pattern.depth }]
    chance = F64(deduce(pattern, supposed).arrangements) / total
    if chance > 0.0 { bits -= chance * chance.log2() }
  }

  bits / F64(route.length())
}

fn steps_to_be_sure(pattern: Pattern, seed: Int) -> Int {
  fabric = Fabric.crocheted(pattern, seed)
  var readings = List<Reading>(), rng = random.new(seed + 1_000_000)
  loop {
    deduction = deduce(pattern, readings)
    if deduction.arrangements == 1 { return readings.sum(reading => reading.route.length()) }
    suspects = stitches_within(pattern.rounds).filter(stitch => deduction.suspects.has(stitch))
    var ideas = List<(Loop, F64)>()
    for _ in 0..loops_considered {
      route = idea(pattern, suspects, edit rng)
      ideas.push((route, worth(pattern, readings, route)))
    }

    (best, bits) = ideas.max_by(it => it.1) else panic("there were no ideas")
    if bits > 0.0 {
      readings.push(Reading { route: best, turn: fabric.turn(best) })
    }
  }
}

test "careful play is usually sure of the answer within the allowance, and often within par" {
  set_time_limit(300s)
  pattern = each(Pattern.acorn, :petal, :oyster, :pod, :hat, :lettuce, :orchid, :reef)
  costs = List.filled_by(10, seed => steps_to_be_sure(pattern, seed))
  expect costs.count(cost => cost <= pattern.steps) >= 8
  expect costs.count(cost => cost <= pattern.par) >= 4
}
