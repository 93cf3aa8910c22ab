import ./grid { Corner, Stitch, are_joined }

// A walk along the grooves that ends where it began, and otherwise never meets itself.
pub type Loop { pub readonly path: List<Corner> }
  claim is_closed(@path) and not meets_itself(@path)

pub type Refusal = not_closed | crosses_itself | too_long | already_walked | survey_over

// A path that only goes out along one groove and back again doesn't count.
pub spec fn is_closed(path: [Corner]) -> Bool {
  path.size > 3
    and path[0] == path[path.size - 1]
    and every i in 1..path.size { are_joined(path[i - 1], path[i]) }
}

// The first corner is left out, since a closed path has it again at the end.
pub spec fn meets_itself(path: [Corner]) -> Bool {
  any later in 1..path.size {
    any earlier in 1..later { path[earlier] == path[later] }
  }
}

pub fn Loop.along(path: [Corner]) -> Loop {
  claim succeeds == (is_closed(path) and not meets_itself(path))
  claim if succeeds { result.path == path }

  if path.size <= 3 or path[0] != path[path.size - 1] { fail Refusal.not_closed }
  for i in 1..path.size {
    if not are_joined(path[i - 1], path[i]) { fail Refusal.not_closed }
  }

  for i in 1..path.size {
    if path[1..i].has(path[i]) { fail Refusal.crosses_itself }
  }

  Loop { path }
}

// The shortest loop there is, which goes clockwise round a single stitch.
pub fn Loop.round(stitch: Stitch) -> Loop {
  corners = stitch.corners()
  Loop { path: corners + [corners[0]] }
}

// How many steps it takes to walk the loop.
pub fn Loop.length(self) -> Size { @path.size - 1 }

pub fn Loop.reversed(self) -> Loop {
  claim result.path == @path.reversed()

  Loop { path: @path.reversed() }
}

// How many times the loop goes clockwise round the stitch, less the times that it goes the other
// way. Due east of the stitch, a clockwise walk heads down the page, so this counts the steps
// there.
pub fn Loop.winding(self, stitch: Stitch) -> Int {
  var winding = 0
  for i in 1..@path.size {
    (from, to) = (@path[i - 1], @path[i])
    if from.x > stitch.x and min(from.y, to.y) == stitch.y { winding += to.y - from.y }
  }

  winding
}

pub fn Loop.encloses(self, stitch: Stitch) -> Bool { @winding(stitch) != 0 }

// 1 if the loop is walked clockwise, and -1 if it's walked counterclockwise.
pub fn Loop.direction(self) -> Int {
  // The inside is on one side of the first step, and the outside, which adds nothing, on the other.
  (from, to) = (@path[0], @path[1])
  (x, y) = (min(from.x, to.x), min(from.y, to.y))
  beyond = if from.x == to.x { Stitch { x: x - 1, y } } else { Stitch { x, y: y - 1 } }
  @winding(Stitch { x, y }) + @winding(beyond)
}

// The clockwise loop round just these stitches. There's none if they're in pieces or have a hole.
pub fn Loop.outlining(stitches: [Stitch]) -> Loop? {
  var next_corner = Map<Corner, Corner>()
  for stitch in stitches {
    corners = stitch.corners()
    for side, neighbor in stitch.neighbors() {
      if not stitches.has(neighbor) { next_corner[corners[side]] = corners[(side + 1) % 6] }
    }
  }

  // If the edge is in several parts, this goes round one of them more than once, and is refused.
  var path: List<Corner> = [try next_corner.keys().first()]
  for i in 0..next_corner.size { path.push(try next_corner.get(path[i])) }
  Loop.along(path) catch _ { return none }
}
