// The chart is a honeycomb. Each cell is a stitch, and the beetle walks in the grooves between
// them.
//
// Squashed a little, a honeycomb is a brick wall, which gives everything whole coordinates:
//
//     +---+---+---+---+      Each + is a corner, and y grows down the page.
//     | (0,0) | (2,0) |      The stitch (x, y) has the corners from (x - 1, y) to (x + 1, y + 1).
//     +---+---+---+---+
//         | (1,1) |
//         +---+---+
import json { Json }

// These are far wider than any chart, and keep the arithmetic from overflowing.
type StitchCoordinate = Int where -999 <= it <= 999
type CornerCoordinate = Int where -1000 <= it <= 1000

pub data Stitch { x: StitchCoordinate, y: StitchCoordinate } where x.floor_mod(2) == y.floor_mod(2)
pub data Corner { x: CornerCoordinate, y: CornerCoordinate }
Corner is Json
Stitch is Json

// The stitches of a chart that has this many rounds about its middle one, row by row.
pub fn stitches_within(rounds: Int) -> List<Stitch> {
  require 0 <= rounds < 500  // Any more would be past the range of a stitch's coordinates.
  claim never panics
  claim every stitch: Stitch { result.has(stitch) == (stitch.round() <= rounds) }
  claim result.all_distinct(stitch => stitch)
  claim result.size > 2 * rounds

  var stitches = List<Stitch>()
  for y in -rounds..=rounds {
    invariant stitches.all_distinct(it => it)

    reach = 2 * rounds - y.abs()
    for x in -reach..=reach by 2 {
      invariant every it: Stitch {
        stitches.has(it) == (it.round() <= rounds and (it.y < y or (it.y == y and it.x < x)))
      }

      stitches.push(Stitch { x, y })
    }
  }

  stitches
}

// The middle stitch is in round 0, the six that touch it are in round 1, and so on.
pub fn Stitch.round(self) -> Int { max(@y.abs(), (@x.abs() + @y.abs()) / 2) }

// These go clockwise from the top.
pub fn Stitch.corners(self) -> List<Corner> {
  offsets = [(0, 0), (1, 0), (1, 1), (0, 1), (-1, 1), (-1, 0)]
  offsets.map(((across, down)) => Corner { x: @x + across, y: @y + down })
}

// These go clockwise, so that each lies beyond the groove that starts at the same place in
// `corners`.
pub fn Stitch.neighbors(self) -> List<Stitch> {
  offsets = [(1, -1), (2, 0), (1, 1), (-1, 1), (-2, 0), (-1, -1)]
  offsets.map(((across, down)) => Stitch { x: @x + across, y: @y + down })
}

// Where an arrow key leads, on a chart of this many rounds. The rows are staggered, so going up or
// down zigzags to stay in one column.
pub fn Stitch.moved(self, across: Int, down: Int, rounds: Int) -> Stitch {
  claim result == self or result.round() <= rounds

  lean = if @x.floor_mod(2) == 0 { 1 } else { -1 }
  shifts = if down == 0 { [2 * across, 0] } else { [lean, -lean] }
  shifts
      .map(shift => Stitch { x: @x + shift, y: @y + down })
      .first_where(it => it.round() <= rounds)
    else self
}

// Whether the corner's upright groove leads up the page. If not, it leads down.
pub fn Corner.leads_up(self) -> Bool { @x.floor_mod(2) == @y.floor_mod(2) }

pub fn Corner.neighbors(self) -> List<Corner> {
  upright = Corner { x: @x, y: if @leads_up() { @y - 1 } else { @y + 1 } }
  [Corner { x: @x - 1, y: @y }, Corner { x: @x + 1, y: @y }, upright]
}

// Whether one groove joins the two corners.
pub fn are_joined(a: Corner, b: Corner) -> Bool {
  (across, down) = (b.x - a.x, b.y - a.y)
  if down == 0 { return across == 1 or across == -1 }
  across == 0 and down == if a.leads_up() { -1 } else { 1 }
}
