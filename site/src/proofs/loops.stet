// The Jordan curve theorem, for the chart: a loop winds once round all that's inside it, always the
// same way, and not at all round what's outside.
//
// 1. From one square to the next, the winding changes only if the loop passes between them.
// 2. A loop never meets itself, so the winding on its right is the same all the way along.
// 3. Far to the east the winding is 0. Coming in from there, it can only change to the winding on
//    the loop's right or its left, so one of those is 0, and the other is 1 or -1.
part of loops

// The winding of the path's first steps round the square (x, y).
spec fn wound(path: [Corner], steps: Int, x: Int, y: Int) -> Int {
  if not 0 < steps < path.size { return 0 }
  wound(path, steps - 1, x, y) + wound_by_step(path[steps - 1], path[steps], x, y)
}

spec fn wound_by_step(from: Corner, to: Corner, x: Int, y: Int) -> Int {
  if from.x > x and min(from.y, to.y) == y { to.y - from.y } else { 0 }
}

spec fn winding_of(path: [Corner], x: Int, y: Int) -> Int { wound(path, path.size - 1, x, y) }

// How often the path's first steps go from (x, y) to (u, v), less how often they come back.
spec fn flow(path: [Corner], steps: Int, x: Int, y: Int, u: Int, v: Int) -> Int {
  if not 0 < steps < path.size { return 0 }
  (from, to) = (path[steps - 1], path[steps])
  there = one_if(is_at(from, x, y) and is_at(to, u, v))
  back = one_if(is_at(from, u, v) and is_at(to, x, y))
  flow(path, steps - 1, x, y, u, v) + there - back
}

spec fn is_at(corner: Corner, x: Int, y: Int) -> Bool { corner.x == x and corner.y == y }

spec fn one_if(condition: Bool) -> Int {
  if condition { 1 } else { 0 }
}

spec fn is_unit_step(from: Corner, to: Corner) -> Bool {
  (from.y == to.y and (to.x == from.x + 1 or to.x == from.x - 1))
    or (from.x == to.x and (to.y == from.y + 1 or to.y == from.y - 1))
}

spec fn is_walk(path: [Corner]) -> Bool {
  every i in 1..path.size { is_unit_step(path[i - 1], path[i]) }
}

spec fn is_loop(path: [Corner]) -> Bool {
  path.size > 3 and path[0] == path[path.size - 1] and is_walk(path) and not meets_itself(path)
}

// The winding just to the right of a step, and just to its left.
spec fn on_right(path: [Corner], from: Corner, to: Corner) -> Int {
  x = if to.x < from.x or to.y > from.y { from.x - 1 } else { from.x }
  y = if to.x < from.x or to.y < from.y { from.y - 1 } else { from.y }
  winding_of(path, x, y)
}

spec fn on_left(path: [Corner], from: Corner, to: Corner) -> Int { on_right(path, to, from) }

spec fn direction_of(path: [Corner]) -> Int {
  if path.size < 2 { return 0 }
  on_right(path, path[0], path[1]) + on_left(path, path[0], path[1])
}

// Part 1. The last two terms are for a path that hasn't closed yet.
proof fn changes_by_flow(path: [Corner], steps: Int, x: Int, y: Int) {
  require is_walk(path) and 0 <= steps < path.size
  claim wound(path, steps, x - 1, y) - wound(path, steps, x, y) == flow(path, steps, x, y, x, y + 1)
  claim wound(path, steps, x, y) - wound(path, steps, x, y - 1)
    == flow(path, steps, x, y, x + 1, y)
      + one_if(path[0].y == y and path[0].x > x)
      - one_if(path[steps].y == y and path[steps].x > x)

  if steps > 0 { changes_by_flow(path, steps - 1, x, y) }
}

proof fn flow_is_opposite(path: [Corner], steps: Int, x: Int, y: Int, u: Int, v: Int) {
  claim flow(path, steps, x, y, u, v) == -flow(path, steps, u, v, x, y)

  if 0 < steps < path.size { flow_is_opposite(path, steps - 1, x, y, u, v) }
}

// The index of the corner that comes after the one at `at`, going on round past the end.
spec fn after(path: [Corner], at: Int) -> Int {
  if at == path.size - 1 { 1 } else { at + 1 }
}

// A loop comes to each of its corners once, and leaves it once.
proof fn flow_from_corner(path: [Corner], steps: Int, at: Int, u: Int, v: Int) {
  require is_loop(path) and 0 <= steps < path.size and 0 < at < path.size
  claim flow(path, steps, path[at].x, path[at].y, u, v)
    == one_if(after(path, at) <= steps and is_at(path[after(path, at)], u, v))
      - one_if(at <= steps and is_at(path[at - 1], u, v))

  if steps > 0 { flow_from_corner(path, steps - 1, at, u, v) }
}

// Part 2, at one corner, by comparing the four squares that meet there.
proof fn sides_carry_on(path: [Corner], at: Int) {
  require is_loop(path) and 0 < at < path.size
  claim on_right(path, path[at - 1], path[at]) == on_left(path, path[at - 1], path[at]) + 1
  claim on_right(path, path[at - 1], path[at]) == on_right(path, path[at], path[after(path, at)])

  (x, y, steps) = (path[at].x, path[at].y, path.size - 1)

  // The loop can't leave by the groove that it came in by, so the two flows don't cancel.
  prove path[at - 1] != path[after(path, at)]
  changes_by_flow(path, steps, x, y)
  changes_by_flow(path, steps, x - 1, y)
  flow_is_opposite(path, steps, x, y, x - 1, y)
  flow_from_corner(path, steps, at, x + 1, y)
  flow_from_corner(path, steps, at, x - 1, y)
  flow_from_corner(path, steps, at, x, y + 1)
}

proof fn sides_never_change(path: [Corner], at: Int) {
  require is_loop(path) and 0 < at < path.size
  claim on_right(path, path[at - 1], path[at]) == on_right(path, path[0], path[1])
  claim on_left(path, path[at - 1], path[at]) == on_right(path, path[0], path[1]) - 1

  sides_carry_on(path, at)
  if at > 1 {
    sides_never_change(path, at - 1)
    sides_carry_on(path, at - 1)
  }
}

// Two squares that have the loop between them have the windings of its right and its left.
proof fn parted_squares(path: [Corner], steps: Int, x: Int, y: Int) {
  require is_loop(path) and 0 <= steps < path.size and flow(path, steps, x, y, x, y + 1) != 0
  claim max(winding_of(path, x - 1, y), winding_of(path, x, y)) == on_right(path, path[0], path[1])
  claim min(winding_of(path, x - 1, y), winding_of(path, x, y))
    == on_right(path, path[0], path[1]) - 1

  if flow(path, steps - 1, x, y, x, y + 1) != 0 {
    parted_squares(path, steps - 1, x, y)
  } else {
    sides_never_change(path, steps)
  }
}

spec fn east_edge(path: [Corner], steps: Int) -> Int {
  if not 0 < steps < path.size { return 0 }
  max(east_edge(path, steps - 1), path[steps - 1].x)
}

proof fn none_in_the_east(path: [Corner], steps: Int, x: Int, y: Int) {
  require x >= east_edge(path, steps)
  claim wound(path, steps, x, y) == 0

  if 0 < steps < path.size { none_in_the_east(path, steps - 1, x, y) }
}

// Part 3.
proof fn from_the_east(path: [Corner], x: Int, y: Int, distance: Int) {
  require is_loop(path) and x + distance >= east_edge(path, path.size - 1)
  claim winding_of(path, x, y) == 0
    or (winding_of(path, x, y) == 1 and on_right(path, path[0], path[1]) == 1)
    or (winding_of(path, x, y) == -1 and on_right(path, path[0], path[1]) == 0)

  steps = path.size - 1
  if distance <= 0 {
    none_in_the_east(path, steps, x, y)
  } else {
    from_the_east(path, x + 1, y, distance - 1)
    changes_by_flow(path, steps, x + 1, y)
    if flow(path, steps, x + 1, y, x + 1, y + 1) != 0 { parted_squares(path, steps, x + 1, y) }
  }
}

proof fn odd_together(path: [Corner], steps: Int, x: Int, y: Int) {
  require is_walk(path)
  claim cuts(path, steps, x, y) >= 0
  claim (cuts(path, steps, x, y) + wound(path, steps, x, y)) % 2 == 0

  if 0 < steps < path.size { odd_together(path, steps - 1, x, y) }
}

proof fn winds_once_or_never(path: [Corner], x: Int, y: Int) {
  require is_closed(path) and not meets_itself(path)
  claim winding_of(path, x, y)
    == if cuts(path, path.size - 1, x, y) % 2 == 1 { direction_of(path) } else { 0 }
  claim (winding_of(path, x, y) != 0) == (cuts(path, path.size - 1, x, y) % 2 == 1)

  from_the_east(path, x, y, east_edge(path, path.size - 1) - x)
  sides_never_change(path, 1)
  odd_together(path, path.size - 1, x, y)
}

proof fn goes_one_way(path: [Corner]) {
  require is_closed(path) and not meets_itself(path)
  claim direction_of(path) == 1 or direction_of(path) == -1

  (x, y) = (min(path[0].x, path[1].x), min(path[0].y, path[1].y))
  sides_never_change(path, 1)
  winds_once_or_never(path, x, y)
}

// The first steps of the way back undo the last steps of the way there.
proof fn unwinds(path: [Corner], back: [Corner], steps: Int, x: Int, y: Int) {
  require is_walk(path) and back == path.reversed() and 0 <= steps < path.size
  claim wound(back, steps, x, y)
    == wound(path, path.size - 1 - steps, x, y) - winding_of(path, x, y)

  if steps > 0 { unwinds(path, back, steps - 1, x, y) }
}

proof fn reversing_negates_a_side(path: [Corner], back: [Corner], from: Corner, to: Corner) {
  require is_walk(path) and back == path.reversed() and path.size > 0
  claim on_right(back, from, to) == -on_right(path, from, to)

  x = if to.x < from.x or to.y > from.y { from.x - 1 } else { from.x }
  y = if to.x < from.x or to.y < from.y { from.y - 1 } else { from.y }
  unwinds(path, back, path.size - 1, x, y)
}

proof fn reversing_keeps_the_inside(path: [Corner], back: [Corner]) {
  require is_closed(path) and not meets_itself(path) and back == path.reversed()
  claim is_closed(back) and not meets_itself(back)
  claim direction_of(back) == -direction_of(path)
  claim every stitch: Stitch { is_inside(back, stitch) == is_inside(path, stitch) }

  steps = path.size - 1
  prove is_loop(path)
  prove is_closed(back) and not meets_itself(back)
  prove back[0] == path[steps] and back[1] == path[steps - 1]
  sides_never_change(path, steps)
  sides_never_change(path, 1)
  reversing_negates_a_side(path, back, back[0], back[1])
  reversing_negates_a_side(path, back, back[1], back[0])
  prove every stitch: Stitch { is_inside(back, stitch) == is_inside(path, stitch) } by {
    unwinds(path, back, steps, stitch.x, stitch.y)
    winds_once_or_never(path, stitch.x, stitch.y)
    winds_once_or_never(back, stitch.x, stitch.y)
  }
}
