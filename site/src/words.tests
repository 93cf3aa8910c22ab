import ./fabric { Fabric }
import ./helpers { around, at, blob, fabric_with }

const three = [at(0, 0), at(2, 0), at(1, 1)]

fn clockwise(turn: Int) -> Reading { Reading { route: around(three), turn } }
fn backward(turn: Int) -> Reading { Reading { route: around(three).reversed(), turn } }

expect goal_words(:orchid) == "Find 1 cup and 2 ruffles"
expect kind_words(:orchid, :ruffle) == "2 stitches extra. It turns the arrow 2/6 against the walk."
expect [-6, 0, 2].map(turn_figure) == ["−6/6", "0", "+2/6"]

expect turn_words(clockwise(-1)) == "The arrow turned 1/6 counterclockwise, against the walk"
expect turn_words(backward(-6)) == "The arrow turned a full 6/6 counterclockwise, with the walk"

expect finding_words(:hat, backward(-4)) == "2 cups inside"
expect finding_words(:petal, backward(1)) == "1 ruffle inside"
expect finding_words(:petal, backward(0)) == "Nothing inside"
expect finding_words(:oyster, clockwise(0)) == "Nothing inside, or they cancel"
expect finding_words(:orchid, clockwise(2)) == "1 cup inside"
expect finding_words(:orchid, clockwise(-2)) == "1 more ruffle than cups"
expect finding_words(:reef, clockwise(-4)) == "2 ruffles inside"

// A loop round one stitch has no room for a pair to cancel.
expect finding_words(:reef, Reading { route: Loop.round(at(0, 0)), turn: 0 }) == "Nothing inside"
expect finding_words(:reef, Reading { route: Loop.round(at(0, 0)), turn: 2 }) == "1 cup inside"

expect extent_words(:oyster, around(three)) == "Row 4, stitches 4 to 5. Row 5, stitch 4"

expect lesson_words(Lesson { before: 1, after: 1, steps: 6 }) == "From 1 arrangement to 1"

const two_cups = fabric_with(:pod, [(at(0, 0), :cup), (at(2, 0), :cup)])

expect contents_words(two_cups, around(three).reversed()) == "2 cups were inside"
expect contents_words(two_cups, Loop.round(at(2, 0))) == "1 cup was inside"

expect dye_words(:orchid) == "A cup is blue, with 4 petals. A ruffle is red, with 8 petals."

// A player crosses stitches off on the strength of these words, so they mustn't overstate.
test "what the notebook says is inside a loop really is" (
  pattern: Pattern,
  seed: Int,
  start: u8,
  moves: [(u8, u8); 40],
) {
  fabric = Fabric.crocheted(pattern, seed)
  outline = blob(pattern.rounds, start, moves) else return
  inside = outline.inside(pattern.rounds).filter_map(stitch => fabric.irregular.get(stitch))
  (cups, ruffles) = (inside.count(kind => kind == :cup), inside.count(kind => kind == :ruffle))
  true_findings: List<Text> = match (cups, ruffles) {
    (0, 0) => ["Nothing inside", "Nothing inside, or they cancel"]
    (1, 1) | (2, 2) => ["Nothing inside, or they cancel"]
    (1, 0) => ["1 cup inside", "1 more cup than ruffles"]
    (0, 1) => ["1 ruffle inside", "1 more ruffle than cups"]
    (2, 1) => ["1 more cup than ruffles"]
    (1, 2) => ["1 more ruffle than cups"]
    (_, 0) => ["{cups} cups inside"]
    else => ["{ruffles} ruffles inside"]
  }

  for route in [outline, outline.reversed()] {
    expect true_findings.has(finding_words(pattern, Reading { route, turn: fabric.turn(route) }))
  }
}
