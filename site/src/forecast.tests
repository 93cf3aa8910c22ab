import ./fabric { Fabric }
import ./grid { stitches_within }
import ./helpers { Walk, around, at, fabric_with, routes_of }

fn figures(pattern: Pattern, readings: [Reading], route: Loop) -> List<(Int, Int)> {
  forecast(pattern, readings, route).map(it => (it.turn, it.arrangements))
}

const nineteen = around(stitches_within(2))

expect figures(:oyster, [], around(stitches_within(1))) == [(-1, 210), (0, 912), (1, 210)]
expect figures(:orchid, [], nineteen) == [(-4, 7_182), (-2, 35_625), (0, 48_804), (2, 16_359)]

expect figures(:orchid, [], nineteen.reversed())
  == [(-2, 16_359), (0, 48_804), (2, 35_625), (4, 7_182)]

expect figures(:hat, [], around(stitches_within(4))) == [(6, 35_990)]

test "a turn that no arrangement gives is left out, even between two that some do" {
  readings = [Reading { route: around([at(0, 0), at(2, 0)]), turn: 0 }]
    + stitches_within(3)
      .filter(it => it != at(0, 0) and it != at(2, 0))
      .map(stitch => { Reading { route: Loop.round(stitch), turn: 0 } })
  expect figures(:oyster, readings, Loop.round(at(0, 0))) == [(-1, 1), (1, 1)]
}

test "a forecast is what you'd get by walking the loop on each oyster shell that fits" (
  seed: Int,
  walks: [Walk; 3],
) {
  (routes, hidden) = (routes_of(:oyster, walks), Fabric.crocheted(:oyster, seed))
  route = routes.first() else return
  readings = routes[1..].map(it => Reading { route: it, turn: hidden.turn(it) })
  var turns = List<Int>()
  for cup in stitches_within(3) {
    for ruffle in stitches_within(3).filter(it => it != cup) {
      fabric = fabric_with(:oyster, [(cup, :cup), (ruffle, :ruffle)])
      if readings.all(it => fabric.turn(it.route) == it.turn) { turns.push(fabric.turn(route)) }
    }
  }

  expect figures(:oyster, readings, route)
    == [-1, 0, 1].map(turn => (turn, turns.count(it => it == turn))).filter(it => it.1 > 0)
}

test "on any pattern, the counts add up, and the walk leaves what was forecast" (
  pattern: Pattern,
  seed: Int,
  walks: [Walk; 5],
) {
  fabric = Fabric.crocheted(pattern, seed)
  var readings = List<Reading>()
  for route in routes_of(pattern, walks) {
    outcomes = figures(pattern, readings, route)
    expect outcomes.sum(it => it.1) == count_arrangements(pattern, readings)
    readings.push(Reading { route, turn: fabric.turn(route) })
    expect outcomes.has((fabric.turn(route), count_arrangements(pattern, readings)))
  }
}
