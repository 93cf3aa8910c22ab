// One more loop splits the arrangements by what it would read, and loses none of them.
part of deduction

// The ways in which the last loop has from `low` up to `high` more cups than ruffles inside.
spec fn ways_between(
  rows: [[Bool]],
  cups: Int,
  ruffles: Int,
  owed: [Int],
  low: Int,
  high: Int,
) -> Int {
  decreases high - low

  if high <= low { return 0 }
  ways_between(rows, cups, ruffles, owed, low, high - 1)
    + ways_to_place(rows, cups, ruffles, owed + [high - 1])
}

proof fn between_splits(rows: [[Bool]], cups: Int, ruffles: Int, owed: [Int], low: Int, high: Int) {
  require rows.size > 0
  decreases high - low

  spec (rest, shift) = (rows[1..], Int(rows[0].get(owed.size) == true))
  claim ways_between(rows, cups, ruffles, owed, low, high)
    == ways_between(rest, cups, ruffles, owed, low, high)
      + ways_between(rest, cups - 1, ruffles, paid(owed, rows[0], 1), low - shift, high - shift)
      + ways_between(rest, cups, ruffles - 1, paid(owed, rows[0], -1), low + shift, high + shift)

  if low < high { between_splits(rows, cups, ruffles, owed, low, high - 1) }
}

proof fn between_ends(rows: [[Bool]], cups: Int, ruffles: Int, owed: [Int], low: Int, high: Int) {
  require rows.size == 0
  decreases high - low
  claim ways_between(rows, cups, ruffles, owed, low, high)
    == if low <= 0 < high { ways_to_place(rows, cups, ruffles, owed) } else { 0 }

  if low < high { between_ends(rows, cups, ruffles, owed, low, high - 1) }
}

proof fn every_way_is_between(
  rows: [[Bool]],
  cups: Int,
  ruffles: Int,
  owed: [Int],
  low: Int,
  high: Int,
) {
  require low <= -ruffles and cups < high
  decreases rows.size
  claim ways_between(rows, cups, ruffles, owed, low, high)
    == ways_to_place(rows, cups, ruffles, owed)

  if rows.size == 0 {
    between_ends(rows, cups, ruffles, owed, low, high)
  } else {
    (rest, shift) = (rows[1..], Int(rows[0].get(owed.size) == true))
    between_splits(rows, cups, ruffles, owed, low, high)
    every_way_is_between(rest, cups, ruffles, owed, low, high)
    every_way_is_between(rest, cups - 1, ruffles, paid(owed, rows[0], 1), low - shift, high - shift)
    every_way_is_between(
      rest,
      cups,
      ruffles - 1,
      paid(owed, rows[0], -1),
      low + shift,
      high + shift,
    )
  }
}

// A loop that has no reading yet makes no difference to the count.
proof fn spare_loops_are_ignored(a: [[Bool]], b: [[Bool]], cups: Int, ruffles: Int, owed: [Int]) {
  require a.size == b.size
  require every at in 0..a.size {
    every i in 0..owed.size { a[at].get(i) == b[at].get(i) }
  }

  decreases a.size
  claim ways_to_place(a, cups, ruffles, owed) == ways_to_place(b, cups, ruffles, owed)

  if a.size > 0 {
    // A cup or a ruffle in the first stitch pays the same in both.
    prove paid(owed, a[0], 1) == paid(owed, b[0], 1)
    prove paid(owed, a[0], -1) == paid(owed, b[0], -1)
    spare_loops_are_ignored(a[1..], b[1..], cups, ruffles, owed)
    spare_loops_are_ignored(a[1..], b[1..], cups - 1, ruffles, paid(owed, a[0], 1))
    spare_loops_are_ignored(a[1..], b[1..], cups, ruffles - 1, paid(owed, a[0], -1))
  }
}

spec fn rows_with(pattern: Pattern, readings: [Reading], route: Loop) -> [[Bool]] {
  stitches_within(pattern.rounds)
    .map(stitch => row_of(stitch, readings) + [loops.is_inside(route.path, stitch)])
}

// How many arrangements fit, and have this many more cups than ruffles inside the loop.
pub spec fn arrangements_at(
  pattern: Pattern,
  readings: [Reading],
  route: Loop,
  surplus: Int,
) -> Int {
  owed = owed_by(pattern, readings) + [surplus]
  ways_to_place(rows_with(pattern, readings, route), pattern.cups, pattern.ruffles, owed)
}

// How many have fewer than that.
pub spec fn arrangements_below(
  pattern: Pattern,
  readings: [Reading],
  route: Loop,
  surplus: Int,
) -> Int {
  (rows, owed) = (rows_with(pattern, readings, route), owed_by(pattern, readings))
  ways_between(rows, pattern.cups, pattern.ruffles, owed, -pattern.ruffles, surplus)
}

pub proof fn a_reading_keeps_its_share(
  pattern: Pattern,
  readings: [Reading],
  reading: Reading,
  surplus: Int,
) {
  require reading.turn == reading.route.direction() * surplus * pattern.depth
  claim arrangements_of(pattern, readings + [reading])
    == arrangements_at(pattern, readings, reading.route, surplus)

  prove owed_by(pattern, readings + [reading]) == owed_by(pattern, readings) + [surplus]
  prove every stitch: Stitch {
    row_of(stitch, readings + [reading])
      == row_of(stitch, readings) + [loops.is_inside(reading.route.path, stitch)]
  }
}

pub proof fn shares_add_up(pattern: Pattern, readings: [Reading], route: Loop) {
  claim arrangements_below(pattern, readings, route, pattern.cups + 1)
    == arrangements_of(pattern, readings)

  (cups, ruffles, owed) = (pattern.cups, pattern.ruffles, owed_by(pattern, readings))
  rows = stitches_within(pattern.rounds).map(stitch => row_of(stitch, readings))
  every_way_is_between(rows_with(pattern, readings, route), cups, ruffles, owed, -ruffles, cups + 1)
  spare_loops_are_ignored(rows_with(pattern, readings, route), rows, cups, ruffles, owed)
}

// A true reading is one of those shares, and not an empty one.
pub proof fn a_true_reading_has_a_share(fabric: Fabric, readings: [Reading], reading: Reading) {
  require fits(fabric, readings)
    and reading.turn == reading.route.direction() * fabric.distortion_inside(reading.route)

  spec pattern = fabric.pattern
  spec surplus = reading.turn * reading.route.direction() / pattern.depth
  claim reading.turn == reading.route.direction() * surplus * pattern.depth
  claim -pattern.ruffles <= surplus <= pattern.cups
  claim arrangements_at(pattern, readings, reading.route, surplus) > 0

  surplus_as_read(fabric, stitches_within(pattern.rounds), reading)
  fabrics_that_fit_are_counted(fabric, fabric, readings + [reading])
  a_reading_keeps_its_share(pattern, readings, reading, surplus)
  owed = owed_by(pattern, readings) + [surplus]
  rows = rows_with(pattern, readings, reading.route)
  stays_within_reach(rows, pattern.cups, pattern.ruffles, owed, readings.size)
}
