import ./fabric { Fabric }
import ./helpers { around, at, blob, fabric_with }
import ./loops { Loop }
import ./patterns { Kind }

fn readings_of(fabric: Fabric, routes: [Loop]) -> List<Reading> {
  routes.map(route => Reading { route, turn: fabric.turn(route) })
}

expect deduce(:acorn, []).arrangements == 19
expect deduce(:oyster, []).arrangements == 37 * 36
expect deduce(:reef, []).arrangements == (91 * 90 / 2) * (89 * 88 / 2)

test "no turn doesn't clear a loop that could hold both a cup and a ruffle" {
  fabric = fabric_with(:oyster, [(at(0, 0), :cup), (at(2, 0), :ruffle)])
  deduction = deduce(:oyster, readings_of(fabric, [around(stitches_within(1))]))
  expect deduction.arrangements == 7 * 6 + 30 * 29
  expect deduction.suspects.size == 37
  expect deduction.suspects.get(at(0, 0)) == 2 * 6 and deduction.suspects.get(at(4, 0)) == 2 * 29
  expect deduction.doubt(at(0, 0)).is_near(23.0 / 29.0, 1e-9) and deduction.doubt(at(4, 0)) == 0.0
}

// Tries every way of placing the kinds, one after another, and keeps those that fit.
fn fitting(fabric: Fabric, kinds: [Kind], readings: [Reading]) -> List<Fabric> {
  kind = kinds.first() else {
    return if readings.all(reading => fabric.turn(reading.route) == reading.turn) {
      [fabric]
    } else {
      []
    }
  }

  var found = List<Fabric>()
  for stitch in stitches_within(fabric.pattern.rounds) {
    if fabric.irregular.has(stitch) { continue }
    var next = fabric
    next.irregular[stitch] = kind
    found.append(fitting(next, kinds[1..], readings))
  }

  found
}

data Walk { start: u8, moves: [(u8, u8); 14], is_reversed: Bool }

fn routes_of(pattern: Pattern, walks: [Walk]) -> List<Loop> {
  walks.filter_map(walk => {
    route = try blob(pattern.rounds, walk.start, walk.moves)
    if walk.is_reversed { route.reversed() } else { route }
  })
}

fn agrees_with_trying_all(
  pattern: Pattern,
  kinds: [Kind],
  orders: Int,
  seed: Int,
  walks: [Walk],
) -> Bool {
  readings = readings_of(Fabric.crocheted(pattern, seed), routes_of(pattern, walks))
  all = fitting(fabric_with(pattern, []), kinds, readings)
  deduction = deduce(pattern, readings)
  deduction.arrangements * orders == all.size and stitches_within(pattern.rounds).all(stitch => {
    count = all.count(fabric => fabric.irregular.has(stitch))
    deduction.suspects.get(stitch) == if count == 0 { none } else { some(count / orders) }
  })
}

test "a cup and a ruffle are deduced as by trying every arrangement" (seed: Int, walks: [Walk; 5]) {
  expect agrees_with_trying_all(:oyster, [:cup, :ruffle], 1, seed, walks)
}

test "so are two cups, which can be placed in either order" (seed: Int, walks: [Walk; 4]) {
  expect agrees_with_trying_all(:pod, [:cup, :cup], 2, seed, walks)
}

test "an irregular stitch is never ruled out" (pattern: Pattern, seed: Int, walks: [Walk; 12]) {
  fabric = Fabric.crocheted(pattern, seed)
  deduction = deduce(pattern, readings_of(fabric, routes_of(pattern, walks)))
  expect deduction.arrangements >= 1
  expect fabric.irregular.all((stitch, _) => deduction.suspects.has(stitch))
}

test "a stitch that's certain casts no doubt on the others" {
  fabric = fabric_with(:pod, [(at(0, 0), :cup), (at(4, 0), :cup)])
  deduction = deduce(:pod, readings_of(fabric, [Loop.round(at(0, 0)), Loop.round(at(2, 0))]))
  expect [0, 2, 4, 6].map(x => deduction.doubt(at(x, 0))) == [0.0, 1.0, 0.0, 0.0]
}
