import ./fabric { Fabric }
import ./grid { Stitch, stitches_within }
import ./loops { Loop }
import ./patterns { Kind, Pattern }

pub fn at(x: Int, y: Int) -> Stitch { Stitch { x, y } }

pub fn fabric_with(pattern: Pattern, irregular: [(Stitch, Kind)]) -> Fabric {
  Fabric { pattern, irregular: Map.of(irregular, entry => entry) }
}

pub fn around(stitches: [Stitch]) -> Loop {
  Loop.outlining(stitches) else panic("these stitches have no outline")
}

// Grows a patch by one neighbor for each move.
pub fn patch_from(start: Stitch, rounds: Int, moves: [(u8, u8)]) -> List<Stitch> {
  var patch: List<Stitch> = [start]
  for (from, side) in moves {
    next = patch[from % patch.size].neighbors()[side % 6]
    if next.round() <= rounds and not patch.has(next) { patch.push(next) }
  }

  patch
}

// The outline of such a patch, unless it has a hole.
pub fn blob(rounds: Int, start: u8, moves: [(u8, u8)]) -> Loop? {
  chart = stitches_within(rounds)
  Loop.outlining(patch_from(chart[start % chart.size], rounds, moves))
}

pub data Walk { start: u8, moves: [(u8, u8); 14], is_reversed: Bool }

pub fn routes_of(pattern: Pattern, walks: [Walk]) -> List<Loop> {
  walks.filter_map(walk => {
    route = try blob(pattern.rounds, walk.start, walk.moves)
    if walk.is_reversed { route.reversed() } else { route }
  })
}
