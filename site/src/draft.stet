// A loop that the player is still thinking about. Nothing is spent until the beetle is sent.
import ./grid { Corner, Stitch, stitches_within }
import ./loops { Loop, Refusal, is_closed, is_inside, meets_itself }

// A line that crosses itself is shown in front of the loop that was waiting, which is kept.
pub type Draft = blank | ready(Loop) | tangled(path: List<Corner>, kept: Loop?) | empty_line

pub fn Draft.along(path: [Corner]) -> Draft {
  claim (result is :ready(_)) == (is_closed(path) and not meets_itself(path))
  claim (result is :tangled(_, _)) == (is_closed(path) and meets_itself(path))
  claim if result is :ready(route) { route.path == path }

  route = Loop.along(path) catch refusal {
    return if refusal == Refusal.crosses_itself { :tangled(path, none) } else { :empty_line }
  }

  :ready(route)
}

// The loop that's showing, and so can be changed or sent.
pub fn Draft.route(self) -> Loop? {
  if self is :ready(route) { route } else { none }
}

// The loop that the player has made and not yet sent, even if a refused line is in front of it.
pub fn Draft.waiting(self) -> Loop? {
  if self is :tangled(_, kept) { kept } else { @route() }
}

pub fn Draft.is_refused_line(self) -> Bool { self is :tangled(_, _) | :empty_line }

// Clears away any refused line, and nothing else.
pub fn Draft.tidied(self) -> Draft {
  claim result.route() == @waiting()

  if @waiting() is some(route) { :ready(route) } else { :blank }
}

// What's left when the player lets go of a new line. A tap that slips makes a short line, which
// isn't worth a warning if there's a loop to go back to.
pub fn Draft.redrawn(self, path: [Corner]) -> Draft {
  spec is_loop = is_closed(path) and not meets_itself(path)
  claim if is_loop { result.route()?.path == path } else { result.waiting() == @waiting() }
  claim (result is :tangled(_, _)) == (is_closed(path) and meets_itself(path))

  line = Draft.along(path)
  match line {
    :tangled(_, _) => :tangled(path, @waiting())
    :empty_line if @waiting() is not none => @tidied()
    else => line
  }
}

pub spec fn Draft.encloses(self, stitch: Stitch) -> Bool {
  self is :ready(route) and is_inside(route.path, stitch)
}

// Takes the stitch into the loop or leaves it out. It's none if that would split the loop or make a
// hole.
pub fn Draft.toggled(self, stitch: Stitch, rounds: Int) -> Draft? {
  claim if result is some(next) {
    every other: Stitch {
      if other.round() <= rounds {
        next.encloses(other) == (@encloses(other) != (other == stitch))
      }
    }
  }

  // A tap on the chart never takes in a stitch that's off it.
  claim if result is some(next) and stitch.round() <= rounds {
    every other: Stitch {
      if next.encloses(other) { other.round() <= rounds }
    }
  }

  claim if result is some(:ready(after)) { after.direction() == (@route()?.direction() else 1) }
  claim if @route() is none { result == Draft.ready(Loop.round(stitch)) }

  route = @route() else return Draft.ready(Loop.round(stitch))
  stitches = stitches_within(rounds).filter(it => route.encloses(it) != (it == stitch))
  if stitches.is_empty() { return Draft.blank }
  outline = try Loop.outlining(stitches)
  Draft.ready(if route.direction() == 1 { outline } else { outline.reversed() })
}

// The corners that the path comes to more than once.
pub fn knots_in(path: [Corner]) -> List<Corner> {
  path[1..].filter(corner => path[1..].count(other => other == corner) > 1)
}
