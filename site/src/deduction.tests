import ./fabric { Fabric }
import ./helpers { Walk, around, at, fabric_with, routes_of }
import ./loops { Loop }
import ./patterns { Kind }

fn readings_of(fabric: Fabric, routes: [Loop]) -> List<Reading> {
  routes.map(route => Reading { route, turn: fabric.turn(route) })
}

expect deduce(:acorn, []).arrangements == 19
expect deduce(:oyster, []).arrangements == 37 * 36
expect deduce(:hat, []).arrangements == 61 * 60 * 59 / 6
expect deduce(:lettuce, []).arrangements == 91 * 90 * 89 / 6
expect deduce(:orchid, []).arrangements == 61 * (60 * 59 / 2)
expect deduce(:reef, []).arrangements == (91 * 90 / 2) * (89 * 88 / 2)

test "no turn doesn't clear a loop that could hold both a cup and a ruffle" {
  fabric = fabric_with(:oyster, [(at(0, 0), :cup), (at(2, 0), :ruffle)])
  deduction = deduce(:oyster, readings_of(fabric, [around(stitches_within(1))]))
  expect deduction.arrangements == 7 * 6 + 30 * 29
  expect deduction.suspects.size == 37
  expect deduction.suspects.get(at(0, 0)) == 2 * 6 and deduction.suspects.get(at(4, 0)) == 2 * 29
  expect deduction.doubt(at(0, 0)).is_near(23.0 / 29.0, 1e-9) and deduction.doubt(at(4, 0)) == 0.0
}

// Tries every way of placing the kinds, one after another, and keeps those that fit.
fn fitting(fabric: Fabric, kinds: [Kind], readings: [Reading]) -> List<Fabric> {
  kind = kinds.first() else {
    return if readings.all(reading => fabric.turn(reading.route) == reading.turn) {
      [fabric]
    } else {
      []
    }
  }

  var found = List<Fabric>()
  for stitch in stitches_within(fabric.pattern.rounds) {
    if fabric.irregular.has(stitch) { continue }
    var next = fabric
    next.irregular[stitch] = kind
    found.append(fitting(next, kinds[1..], readings))
  }

  found
}

fn agrees_with_trying_all(
  pattern: Pattern,
  kinds: [Kind],
  orders: Int,
  seed: Int,
  walks: [Walk],
) -> Bool {
  readings = readings_of(Fabric.crocheted(pattern, seed), routes_of(pattern, walks))
  all = fitting(fabric_with(pattern, []), kinds, readings)
  deduction = deduce(pattern, readings)
  deduction.arrangements * orders == all.size and stitches_within(pattern.rounds).all(stitch => {
    count = all.count(fabric => fabric.irregular.has(stitch))
    deduction.suspects.get(stitch) == if count == 0 { none } else { some(count / orders) }
  })
}

test "a cup and a ruffle are deduced as by trying every arrangement" (seed: Int, walks: [Walk; 5]) {
  expect agrees_with_trying_all(:oyster, [:cup, :ruffle], 1, seed, walks)
}

test "so are two cups, which can be placed in either order" (seed: Int, walks: [Walk; 4]) {
  expect agrees_with_trying_all(:pod, [:cup, :cup], 2, seed, walks)
}

// Some stitches of one kind, by their places in the chart's list, and how they turn each walk.
data Choice { places: List<Int>, turns: List<Int> }

fn choices_of(pattern: Pattern, kind: Kind, routes: [Loop]) -> List<Choice> {
  alone = stitches_within(pattern.rounds)
    .map(stitch => routes.map(route => fabric_with(pattern, [(stitch, kind)]).turn(route)))
  var choices: List<Choice> = [Choice { places: [], turns: routes.map(_ => 0) }]
  for _ in 0..pattern.count_of(kind) {
    var longer = List<Choice>()
    for choice in choices {
      for place in (choice.places.last() else -1) + 1..alone.size {
        turns = List.filled_by(routes.size, i => choice.turns[i] + alone[place][i])
        longer.push(Choice { places: choice.places + [place], turns })
      }
    }

    choices = longer
  }

  choices
}

// Lists every arrangement that fits, by pairing each choice of cups with the choices of ruffles
// that make up the rest of the turns. Unlike `fitting`, this is quick enough for the largest piece.
fn listed(pattern: Pattern, readings: [Reading]) -> Deduction {
  (chart, routes) = (stitches_within(pattern.rounds), readings.map(reading => reading.route))
  var by_turns = Map<List<Int>, List<List<Int>>>()
  for choice in choices_of(pattern, :ruffle, routes) {
    by_turns.get_or_insert(choice.turns, []).push(choice.places)
  }

  var arrangements = 0, counts = List.filled(chart.size, 0)
  for cups in choices_of(pattern, :cup, routes) {
    rest = List.filled_by(readings.size, i => readings[i].turn - cups.turns[i])
    matching = by_turns.get(rest) else continue
    for ruffles in matching {
      if ruffles.any(place => cups.places.has(place)) { continue }
      arrangements += 1
      for place in cups.places { counts[place] += 1 }
      for place in ruffles { counts[place] += 1 }
    }
  }

  var suspects = Map<Stitch, Int>()
  for place, count in counts {
    if count > 0 { suspects[chart[place]] = count }
  }

  Deduction { arrangements, suspects }
}

test "every pattern is deduced as by listing its arrangements, from first loop to last" {
  set_time_limit(120s)
  pattern = each(Pattern.all)
  fabric = Fabric.crocheted(pattern, 1)
  var readings = List<Reading>()
  closing_in = [around(stitches_within(1)).reversed(), around(stitches_within(pattern.rounds - 1))]
  for route in closing_in + fabric.irregular.keys().map(Loop.round) {
    readings.push(Reading { route, turn: fabric.turn(route) })
    expect deduce(pattern, readings) == listed(pattern, readings)
  }

  expect deduce(pattern, readings).arrangements == 1
}

test "and so it is after any walks" (pattern: Pattern, seed: Int, walks: [Walk; 8]) {
  set_time_limit(120s)
  readings = readings_of(Fabric.crocheted(pattern, seed), routes_of(pattern, walks))
  expect deduce(pattern, readings) == listed(pattern, readings)
}

test "an irregular stitch is never ruled out" (pattern: Pattern, seed: Int, walks: [Walk; 12]) {
  fabric = Fabric.crocheted(pattern, seed)
  deduction = deduce(pattern, readings_of(fabric, routes_of(pattern, walks)))
  expect deduction.arrangements >= 1
  expect fabric.irregular.all((stitch, _) => deduction.suspects.has(stitch))
}

test "a stitch that's certain casts no doubt on the others" {
  fabric = fabric_with(:pod, [(at(0, 0), :cup), (at(4, 0), :cup)])
  deduction = deduce(:pod, readings_of(fabric, [Loop.round(at(0, 0)), Loop.round(at(2, 0))]))
  expect [0, 2, 4, 6].map(x => deduction.doubt(at(x, 0))) == [0.0, 1.0, 0.0, 0.0]
}

test "a sampled fabric follows its pattern, and fits the readings" (
  pattern: Pattern,
  seed: Int,
  walks: [Walk; 6],
) {
  routes = routes_of(pattern, walks)
  readings = readings_of(Fabric.crocheted(pattern, seed), routes)
  for fabric in sample_fabrics(pattern, readings, 10) {
    expect readings_of(fabric, routes) == readings
    for kind in Kind.all {
      expect fabric.irregular.count((_, it) => it == kind) == pattern.count_of(kind)
    }
  }
}

test "each arrangement is sampled about as often" {
  hidden = fabric_with(:oyster, [(at(0, 0), :cup), (at(2, 0), :ruffle)])
  readings = readings_of(hidden, [around(stitches_within(1)), around(stitches_within(2))])
  all = fitting(fabric_with(:oyster, []), [:cup, :ruffle], readings)
  expect all.size == 7 * 6 + 12 * 11 + 18 * 17

  var counts = Map<List<Stitch>, Int>()
  for fabric in sample_fabrics(:oyster, readings, 200 * all.size) {
    counts.get_or_insert(fabric.irregular.keys().sorted_by(it => Int(fabric.irregular[it])), 0) += 1
  }

  expect counts.size == all.size and counts.all((_, count) => 140 < count < 260)
}
