// A fabric that fits the readings is one of the ways that `ways_to_place` counts.
part of deduction

spec fn cups_at(fabric: Fabric, stitch: Stitch) -> Int {
  Int(fabric.irregular.get(stitch) == some(:cup))
}

spec fn ruffles_at(fabric: Fabric, stitch: Stitch) -> Int {
  Int(fabric.irregular.get(stitch) == some(:ruffle))
}

spec fn surplus_at(fabric: Fabric, stitch: Stitch, reading: Reading) -> Int {
  if loops.is_inside(reading.route.path, stitch) {
    cups_at(fabric, stitch) - ruffles_at(fabric, stitch)
  } else {
    0
  }
}

// What a fabric has among some stitches, in all and inside each reading's loop.
spec data Tally { cups: Int, ruffles: Int, owed: [Int] }

spec fn tally(fabric: Fabric, stitches: [Stitch], readings: [Reading]) -> Tally {
  Tally {
    cups: stitches.sum(stitch => cups_at(fabric, stitch)),
    ruffles: stitches.sum(stitch => ruffles_at(fabric, stitch)),
    owed: readings.map(reading => stitches.sum(stitch => surplus_at(fabric, stitch, reading))),
  }
}

spec fn Tally.ways(self, stitches: [Stitch], readings: [Reading]) -> Int {
  ways_to_place(stitches.map(stitch => row_of(stitch, readings)), @cups, @ruffles, @owed)
}

proof fn tally_of_the_rest(fabric: Fabric, stitches: [Stitch], readings: [Reading]) {
  require stitches.size > 0

  spec (whole, rest) = (tally(fabric, stitches, readings), tally(fabric, stitches[1..], readings))
  spec (cups, ruffles) = (cups_at(fabric, stitches[0]), ruffles_at(fabric, stitches[0]))
  claim rest.cups == whole.cups - cups and rest.ruffles == whole.ruffles - ruffles
  claim rest.owed == paid(whole.owed, row_of(stitches[0], readings), cups - ruffles)
  claim if cups == ruffles { rest.owed == whole.owed }

  prove every reading in readings {
    stitches.sum(stitch => surplus_at(fabric, stitch, reading))
      == surplus_at(fabric, stitches[0], reading)
        + stitches[1..].sum(stitch => surplus_at(fabric, stitch, reading))
  }
}

// Two fabrics are counted apart from the first stitch at which they differ.
proof fn are_counted(a: Fabric, b: Fabric, stitches: [Stitch], readings: [Reading]) {
  require tally(a, stitches, readings) == tally(b, stitches, readings)
  decreases stitches.size

  spec differ = any stitch in stitches { a.irregular.get(stitch) != b.irregular.get(stitch) }
  claim tally(a, stitches, readings).ways(stitches, readings) >= if differ { 2 } else { 1 }

  if stitches.size > 0 {
    rows = stitches.map(stitch => row_of(stitch, readings))
    prove rows[1..] == stitches[1..].map(stitch => row_of(stitch, readings))
    tally_of_the_rest(a, stitches, readings)
    tally_of_the_rest(b, stitches, readings)
    if a.irregular.get(stitches[0]) == b.irregular.get(stitches[0]) {
      are_counted(a, b, stitches[1..], readings)
    } else {
      are_counted(a, a, stitches[1..], readings)
      are_counted(b, b, stitches[1..], readings)
    }
  }
}

// A sum over the chart is a sum over the irregular stitches, if the others add nothing.
proof fn sums_alike(chart: [Stitch], irregular: [Stitch], term: fn(Stitch) -> Int) {
  require chart.all_distinct(it => it) and irregular.all_distinct(it => it)
  require every stitch in irregular { chart.has(stitch) }
  require every stitch in chart { irregular.has(stitch) or term(stitch) == 0 }
  decreases irregular.size
  claim chart.sum(term) == irregular.sum(term)

  if irregular.size > 0 {
    at = chart.find(irregular[0]) else 0
    sums_alike(chart.without(at), irregular[1..], term)
  }
}

proof fn surplus_as_read(fabric: Fabric, chart: [Stitch], reading: Reading) {
  require chart.all_distinct(it => it) and every stitch, _ in fabric.irregular { chart.has(stitch) }
  require reading.turn == reading.route.direction() * fabric.distortion_inside(reading.route)
  claim chart.sum(stitch => surplus_at(fabric, stitch, reading))
    == reading.turn * reading.route.direction() / fabric.pattern.depth
  claim fabric.distortion_inside(reading.route)
    == fabric.pattern.depth * chart.sum(stitch => surplus_at(fabric, stitch, reading))

  keys = fabric.irregular.keys()
  sums_alike(chart, keys, stitch => surplus_at(fabric, stitch, reading))
  prove every stitch in keys {
    fabric.share(reading.route, stitch)
      == fabric.pattern.depth * surplus_at(fabric, stitch, reading)
  }

  prove fabric.distortion_inside(reading.route)
    == fabric.pattern.depth * keys.sum(stitch => surplus_at(fabric, stitch, reading))
}

proof fn counts_of_kind(irregular: Map<Stitch, Kind>, kind: Kind) {
  claim irregular.keys().sum(stitch => Int(irregular.get(stitch) == some(kind)))
    == irregular.values().count(it => it == kind)
}

proof fn tallies_as_read(fabric: Fabric, chart: [Stitch], readings: [Reading]) {
  require fits(fabric, readings)
  require chart.all_distinct(it => it) and every stitch, _ in fabric.irregular { chart.has(stitch) }

  spec pattern = fabric.pattern
  claim tally(fabric, chart, readings)
    == Tally { cups: pattern.cups, ruffles: pattern.ruffles, owed: owed_by(pattern, readings) }

  keys = fabric.irregular.keys()
  sums_alike(chart, keys, stitch => cups_at(fabric, stitch))
  sums_alike(chart, keys, stitch => ruffles_at(fabric, stitch))
  counts_of_kind(fabric.irregular, :cup)
  counts_of_kind(fabric.irregular, :ruffle)
  prove keys.sum(stitch => cups_at(fabric, stitch)) == pattern.cups
  prove keys.sum(stitch => ruffles_at(fabric, stitch)) == pattern.ruffles
  prove every reading in readings {
    chart.sum(stitch => surplus_at(fabric, stitch, reading))
      == reading.turn * reading.route.direction() / pattern.depth
  } by {
    surplus_as_read(fabric, chart, reading)
  }
}
