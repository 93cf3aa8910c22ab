import ./helpers { at, blob }

fn is_one_piece(stitches: [Stitch]) -> Bool {
  var reached: List<Stitch> = [stitches.first() else return true], done = 0
  while done < reached.size {
    for next in reached[done].neighbors() {
      if stitches.has(next) and not reached.has(next) { reached.push(next) }
    }

    done += 1
  }

  reached.size == stitches.size
}

// The claims say what a tap does if it's taken, and this says when it's turned down.
test "a tap is turned down only if it would split the loop or make a hole" (
  start: u8,
  moves: [(u8, u8); 24],
  is_reversed: Bool,
) {
  outline = blob(3, start, moves) else return
  route = if is_reversed { outline.reversed() } else { outline }
  for stitch in stitches_within(3) {
    wanted = stitches_within(3).filter(it => route.encloses(it) != (it == stitch))
    rest = stitches_within(4).filter(it => not wanted.has(it))
    toggled = Draft.ready(route).toggled(stitch, 3)
    expect (toggled is not none) == (is_one_piece(wanted) and is_one_piece(rest))
    if toggled?.route() is some(next) {
      expect next.inside(4) == wanted and next.direction() == route.direction()
    }
  }
}

test "taking out a loop's only stitch leaves a blank, and a tap then starts another" {
  expect Draft.ready(Loop.round(at(2, 0))).toggled(at(2, 0), 3) == Draft.blank
  expect Draft.blank.toggled(at(6, 0), 3) == Draft.ready(Loop.round(at(6, 0)))
}
