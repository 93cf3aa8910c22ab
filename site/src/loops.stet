import ./grid { Corner, Stitch, are_joined, stitches_within }

part proofs/loops
part proofs/outlines

// A walk along the grooves that ends where it began, and otherwise never meets itself.
pub type Loop { pub readonly path: List<Corner> }
  claim is_closed(@path) and not meets_itself(@path)

// No loop takes fewer steps than the one round a single stitch.
pub const shortest_loop = 6

pub type Refusal = not_closed | crosses_itself

// A path that only goes out along one groove and back again doesn't count.
pub spec fn is_closed(path: [Corner]) -> Bool {
  path.size > 3
    and path[0] == path[path.size - 1]
    and every i in 1..path.size { are_joined(path[i - 1], path[i]) }
}

// The first corner is left out, since a closed path has it again at the end.
pub spec fn meets_itself(path: [Corner]) -> Bool {
  any later in 1..path.size {
    any earlier in 1..later { path[earlier] == path[later] }
  }
}

pub fn Loop.along(path: [Corner]) -> Loop {
  claim succeeds == (is_closed(path) and not meets_itself(path))
  claim if succeeds { result.path == path }

  if path.size <= 3 or path[0] != path[path.size - 1] { fail Refusal.not_closed }
  for i in 1..path.size {
    if not are_joined(path[i - 1], path[i]) { fail Refusal.not_closed }
  }

  for i in 1..path.size {
    if path[1..i].has(path[i]) { fail Refusal.crosses_itself }
  }

  Loop { path }
}

// The shortest loop there is, which goes clockwise round a single stitch.
pub fn Loop.round(stitch: Stitch) -> Loop {
  claim result.length() == 6 and result.direction() == 1
  claim every other: Stitch { is_inside(result.path, other) == (other == stitch) }
  claim never panics

  corners = stitch.corners()
  Loop { path: corners + [corners[0]] }
}

// How many steps it takes to walk the loop.
pub fn Loop.length(self) -> Size { @path.size - 1 }

pub fn Loop.reversed(self) -> Loop {
  claim result.path == @path.reversed()
  claim result.direction() == -@direction()
  claim every stitch: Stitch { is_inside(result.path, stitch) == is_inside(@path, stitch) }

  proof reversing_keeps_the_inside(@path, @path.reversed())
  Loop { path: @path.reversed() }
}

// Whether the two follow the same grooves the same way round, wherever each begins.
pub fn Loop.goes_like(self, other: Loop) -> Bool {
  start = @path.find(other.path[0]) else return false
  @path[start..] + @path[1..=start] == other.path
}

// How many of the path's first steps cut the line that runs due east from the square (x, y).
pub spec fn cuts(path: [Corner], steps: Int, x: Int, y: Int) -> Int {
  if not 0 < steps < path.size { return 0 }
  (from, to) = (path[steps - 1], path[steps])
  is_cut = from.x > x and ((from.y == y and to.y == y + 1) or (from.y == y + 1 and to.y == y))
  cuts(path, steps - 1, x, y) + if is_cut { 1 } else { 0 }
}

// A stitch is inside a loop if getting away from it means crossing the loop an odd number of times.
pub spec fn is_inside(path: [Corner], stitch: Stitch) -> Bool {
  cuts(path, path.size - 1, stitch.x, stitch.y) % 2 == 1
}

// How many times the loop goes clockwise round the stitch, less the times that it goes the other
// way.
pub fn Loop.winding(self, stitch: Stitch) -> Int {
  claim result == if is_inside(@path, stitch) { @direction() } else { 0 }

  proof winds_once_or_never(@path, stitch.x, stitch.y)
  @winding_at(stitch.x, stitch.y)
}

pub fn Loop.encloses(self, stitch: Stitch) -> Bool {
  claim result == is_inside(@path, stitch)

  @winding(stitch) != 0
}

// The stitches that the loop encloses, on a chart of this many rounds.
pub fn Loop.inside(self, rounds: Int) -> List<Stitch> {
  stitches_within(rounds).filter(stitch => @encloses(stitch))
}

// 1 if the loop is walked clockwise, and -1 if it's walked counterclockwise.
pub fn Loop.direction(self) -> Int {
  claim result == 1 or result == -1
  claim result == direction_of(@path)
  claim never panics

  proof goes_one_way(@path)

  // The inside is on one side of the first step, and the outside, which adds nothing, on the other.
  (from, to) = (@path[0], @path[1])
  (x, y) = (min(from.x, to.x), min(from.y, to.y))
  beyond = if from.x == to.x { @winding_at(x - 1, y) } else { @winding_at(x, y - 1) }
  @winding_at(x, y) + beyond
}

// The winding round the square whose top left corner is (x, y), which is half a stitch. Due east of
// it, a clockwise walk heads down the page, so this counts the steps down there less the steps up.
fn Loop.winding_at(self, x: Int, y: Int) -> Int {
  claim result == wound(@path, @path.size - 1, x, y)

  var winding = 0
  for i in 1..@path.size {
    // `wound` is the same count, as the proofs see it.
    invariant winding == wound(@path, i - 1, x, y)

    (from, to) = (@path[i - 1], @path[i])
    if from.x > x and min(from.y, to.y) == y { winding += to.y - from.y }
  }

  winding
}

// The clockwise loop round just these stitches. There's none if they're in pieces or have a hole.
pub fn Loop.outlining(stitches: [Stitch]) -> Loop? {
  claim if result is some(outline) {
    outline.direction() == 1
      and every stitch: Stitch { is_inside(outline.path, stitch) == stitches.has(stitch) }
  }

  next_corner = edge_of(stitches)

  // If the edge is in several parts, this goes round one of them more than once, and is refused.
  var path: List<Corner> = [try next_corner.keys().first()]
  for i in 0..next_corner.size {
    invariant path.size == i + 1

    path.push(try next_corner.get(path[i]))
  }

  outline = Loop.along(path) catch _ { return none }
  proof goes_round_just_these(stitches, next_corner, path)
  outline
}

// Where each corner on the edge of these stitches leads, going clockwise.
fn edge_of(stitches: [Stitch]) -> Map<Corner, Corner> {
  claim is_edge_of(result, stitches, stitches)

  var next_corner = Map<Corner, Corner>()
  for i, stitch in stitches {
    invariant is_edge_of(next_corner, stitches[..i], stitches)

    corners = stitch.corners()
    for side, neighbor in stitch.neighbors() {
      invariant every from: Corner {
        every to: Corner {
          (next_corner.get(from) == to)
            == (is_on_edge(stitches[..i], stitches, from, to)
              or (is_on_edge([stitch], stitches, from, to) and corners[..side].has(from)))
        }
      }

      proof leaves_corner(stitches, i, side, corners[side], corners[(side + 1) % 6], neighbor)
      if not stitches.has(neighbor) { next_corner[corners[side]] = corners[(side + 1) % 6] }
    }
  }

  next_corner
}
