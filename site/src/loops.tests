import ./helpers { patch_from }

fn corners(places: [(Int, Int)]) -> List<Corner> { places.map(((x, y)) => Corner { x, y }) }

const middle = Stitch { x: 0, y: 0 }

test "a path that's empty, open, broken or only there and back is refused" {
  ring = Loop.round(middle).path
  expect Loop.along([]) fails Refusal.not_closed
  expect Loop.along(ring[..6]) fails Refusal.not_closed
  expect Loop.along(ring[..2] + ring[3..]) fails Refusal.not_closed
  expect Loop.along(corners([(0, 0), (1, 0), (0, 0)])) fails Refusal.not_closed
}

test "a figure of eight is refused, and so is going round twice" {
  clockwise = [(1, 0), (1, 1), (0, 1), (-1, 1), (-1, 0), (0, 0)]
  counterclockwise = [(1, 0), (1, 1), (2, 1), (3, 1), (3, 0), (2, 0), (1, 0)]
  expect Loop.along(corners(clockwise) + corners(counterclockwise)) fails Refusal.crosses_itself
  ring = Loop.round(middle).path
  expect Loop.along(ring + ring[1..]) fails Refusal.crosses_itself
}

test "every stitch can be enclosed by itself, in six steps" {
  stitches = stitches_within(5)
  for stitch in stitches {
    ring = Loop.along(Loop.round(stitch).path)
    expect ring.length() == 6 and ring.direction() == 1
    expect stitches.filter(other => ring.encloses(other)) == [stitch]
  }
}

test "stitches that are apart, or that have a hole, have no outline" {
  expect Loop.outlining([]) is none
  expect Loop.outlining([middle, Stitch { x: 4, y: 0 }]) is none
  expect Loop.outlining(middle.neighbors()) is none
  expect Loop.outlining(stitches_within(1))?.length() == 18
}

test "an outline encloses just its stitches, whichever way it's walked" (moves: List<(u8, u8)>) {
  patch = patch_from(middle, 4, moves)
  outline = Loop.outlining(patch) else return
  expect outline.direction() == 1 and outline.reversed().direction() == -1
  for stitch in stitches_within(5) {
    winding = if patch.has(stitch) { 1 } else { 0 }
    expect outline.winding(stitch) == winding and outline.reversed().winding(stitch) == -winding
  }
}
