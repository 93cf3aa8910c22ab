// An outline encloses just its stitches.
//
// It takes as many steps as the edge has grooves, and none twice, so it takes them all. Coming in
// from the east, the winding then changes just where the stitches begin and end.
part of loops

// Whether the square (x, y) is half of one of the stitches.
spec fn covers(stitches: [Stitch], x: Int, y: Int) -> Bool {
  any stitch in stitches { stitch.y == y and (stitch.x == x or stitch.x == x + 1) }
}

spec fn covers_right(stitches: [Stitch], from: Corner, to: Corner) -> Bool {
  x = if to.x < from.x or to.y > from.y { from.x - 1 } else { from.x }
  y = if to.x < from.x or to.y < from.y { from.y - 1 } else { from.y }
  covers(stitches, x, y)
}

// Whether the step has one of `part` on its right, and none of `whole` on its left.
spec fn is_on_edge(part: [Stitch], whole: [Stitch], from: Corner, to: Corner) -> Bool {
  is_unit_step(from, to) and covers_right(part, from, to) and not covers_right(whole, to, from)
}

spec fn is_edge_of(next: Map<Corner, Corner>, part: [Stitch], whole: [Stitch]) -> Bool {
  every from: Corner {
    every to: Corner { (next.get(from) == to) == is_on_edge(part, whole, from, to) }
  }
}

// Three stitches meet at a corner, so the edge can leave it by only one groove.
proof fn leaves_corner(
  stitches: [Stitch],
  i: Int,
  side: Int,
  from: Corner,
  to: Corner,
  neighbor: Stitch,
) {
  require 0 <= i < stitches.size and 0 <= side < 6
  require from == stitches[i].corners()[side] and to == stitches[i].corners()[(side + 1) % 6]
  require neighbor == stitches[i].neighbors()[side]
  claim every other: Corner {
    is_on_edge([stitches[i]], stitches, from, other) == (other == to and not stitches.has(neighbor))
  } by {
    cases side
  }

  claim every other: Corner {
    if is_on_edge(stitches[..i], stitches, from, other) { other == to or stitches.has(neighbor) }
  } by {
    cases side
  }
}

spec fn takes_step(path: [Corner], steps: Int, x: Int, y: Int, u: Int, v: Int) -> Bool {
  any i in 1..path.size {
    i <= steps and is_at(path[i - 1], x, y) and is_at(path[i], u, v)
  }
}

proof fn flows_once(path: [Corner], steps: Int, x: Int, y: Int, u: Int, v: Int) {
  require not meets_itself(path) and 0 <= steps < path.size
  claim flow(path, steps, x, y, u, v)
    == one_if(takes_step(path, steps, x, y, u, v)) - one_if(takes_step(path, steps, u, v, x, y))

  if steps > 0 { flows_once(path, steps - 1, x, y, u, v) }
}

spec fn follows_edge(path: [Corner], stitches: [Stitch]) -> Bool {
  every from: Corner {
    every to: Corner {
      takes_step(path, path.size - 1, from.x, from.y, to.x, to.y)
        == is_on_edge(stitches, stitches, from, to)
    }
  }
}

proof fn takes_every_groove(stitches: [Stitch], next: Map<Corner, Corner>, path: [Corner]) {
  require is_loop(path) and path.size == next.size + 1 and is_edge_of(next, stitches, stitches)
  require every step in 1..path.size { next.get(path[step - 1]) == path[step] }
  claim follows_edge(path, stitches)

  starts = path[..path.size - 1]
  pigeonhole(starts, it => it, next.keys())
  prove every corner, _ in next { starts.has(corner) }
}

proof fn flows_along_edge(path: [Corner], stitches: [Stitch], x: Int, y: Int) {
  require is_loop(path) and follows_edge(path, stitches)
  claim flow(path, path.size - 1, x, y, x, y + 1)
    == one_if(covers(stitches, x - 1, y)) - one_if(covers(stitches, x, y))

  flows_once(path, path.size - 1, x, y, x, y + 1)
}

proof fn winds_round_the_covered(path: [Corner], stitches: [Stitch], x: Int, y: Int) {
  require is_loop(path) and follows_edge(path, stitches)
  decreases max(1000, east_edge(path, path.size - 1)) - x
  claim winding_of(path, x, y) == one_if(covers(stitches, x, y))

  if x >= max(1000, east_edge(path, path.size - 1)) {
    // Out here there are no stitches, and no winding.
    none_in_the_east(path, path.size - 1, x, y)
  } else {
    winds_round_the_covered(path, stitches, x + 1, y)
    changes_by_flow(path, path.size - 1, x + 1, y)
    flows_along_edge(path, stitches, x + 1, y)
  }
}

proof fn goes_round_just_these(stitches: [Stitch], next: Map<Corner, Corner>, path: [Corner]) {
  require is_closed(path) and not meets_itself(path)
  require path.size == next.size + 1 and is_edge_of(next, stitches, stitches)
  require every step in 1..path.size { next.get(path[step - 1]) == path[step] }
  claim direction_of(path) == 1
  claim every stitch: Stitch { is_inside(path, stitch) == stitches.has(stitch) }

  takes_every_groove(stitches, next, path)
  prove is_on_edge(stitches, stitches, path[0], path[1])
  winds_round_the_covered(path, stitches, stitches[0].x, stitches[0].y)
  prove every stitch: Stitch { is_inside(path, stitch) == stitches.has(stitch) } by {
    winds_round_the_covered(path, stitches, stitch.x, stitch.y)
    winds_once_or_never(path, stitch.x, stitch.y)
  }
}
