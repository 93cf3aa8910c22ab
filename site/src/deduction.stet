// Works out what the readings say, without looking at the fabric.
//
// Stitches that are inside just the same loops can't be told apart, so they're taken as a group.
// The search deals the cups and ruffles out to one group after another, and remembers how many
// ways there are to deal what remains.
import random

import ./fabric { Fabric }
import ./grid { Stitch, stitches_within }
import ./loops { Loop }
import ./patterns { Kind, Pattern }
import ./survey { Reading }

part proofs/counting
part proofs/fitting
part proofs/splitting

pub data Deduction {
  arrangements: Int,           // How many ways of placing the cups and ruffles fit every reading.
  suspects: Map<Stitch, Int>,  // How many of those each stitch is irregular in, if it's any.
}

// Both lists have an item for each reading: whether the group is inside its loop, and how many
// stitches of later groups are.
data Group { stitches: List<Stitch>, is_inside: List<Bool>, room_after: List<Int> }

// What's still to be dealt, and for each reading, how many more cups than ruffles it still needs.
data Remainder { group: Int, cups: Int, ruffles: Int, owed: List<Int> }

data Deal { cups: Int, ruffles: Int, ways: Int, next: Remainder }

// A fabric that's being sampled, and which of the ways to finish from its remainder it will take.
data Draw { fabric: Int, rank: Int }

type Search { groups: List<Group>, start: Remainder, counted: Map<Remainder, Int> = Map() }
  claim know_their_room(@groups)
  claim every remainder, count in @counted { count == ways_from(@groups, remainder) }

// How many more cups than ruffles are inside the reading's loop.
pub fn surplus_of_cups(pattern: Pattern, reading: Reading) -> Int {
  reading.turn * reading.route.direction() / pattern.depth
}

// The plain way to count. Each stitch in turn is regular, a cup or a ruffle, and in the end none
// may be left over or owed. A stitch is given as a row, which says whether it's inside each loop.
pub spec fn ways_to_place(rows: [[Bool]], cups: Int, ruffles: Int, owed: [Int]) -> Int {
  decreases rows.size
  claim result >= 0
  claim if cups < 0 or ruffles < 0 { result == 0 }

  if rows.size == 0 {
    return Int(cups == 0 and ruffles == 0 and owed.all(it => it == 0))
  }

  ways_to_place(rows[1..], cups, ruffles, owed)
    + ways_to_place(rows[1..], cups - 1, ruffles, paid(owed, rows[0], 1))
    + ways_to_place(rows[1..], cups, ruffles - 1, paid(owed, rows[0], -1))
}

// What's still owed once this many more cups than ruffles have been put in a row's loops.
pub spec fn paid(owed: [Int], row: [Bool], surplus: Int) -> [Int] {
  range_list(0, owed.size).map(i => if row.get(i) == true { owed[i] - surplus } else { owed[i] })
}

pub spec fn row_of(stitch: Stitch, readings: [Reading]) -> [Bool] {
  readings.map(reading => loops.is_inside(reading.route.path, stitch))
}

pub spec fn arrangements_of(pattern: Pattern, readings: [Reading]) -> Int {
  rows = stitches_within(pattern.rounds).map(stitch => row_of(stitch, readings))
  ways_to_place(rows, pattern.cups, pattern.ruffles, owed_by(pattern, readings))
}

pub spec fn owed_by(pattern: Pattern, readings: [Reading]) -> [Int] {
  readings.map(reading => reading.turn * reading.route.direction() / pattern.depth)
}

pub fn deduce(pattern: Pattern, readings: [Reading]) -> Deduction {
  claim result.arrangements == arrangements_of(pattern, readings)

  var search = Search(pattern, readings)
  arrangements = search.count_from(copy search.start)
  Deduction { arrangements, suspects: search.suspects() }
}

// Just the count, which is quicker.
pub fn count_arrangements(pattern: Pattern, readings: [Reading]) -> Int {
  claim result == arrangements_of(pattern, readings)

  var search = Search(pattern, readings)
  search.count_from(copy search.start)
}

// Some fabrics that fit the readings, drawn so that every arrangement is as likely. The same
// readings always give the same ones.
pub fn sample_fabrics(pattern: Pattern, readings: [Reading], count: Size) -> List<Fabric> {
  var search = Search(pattern, readings), rng = random.new(0)
  arrangements = search.count_from(copy search.start)
  var fabrics = List.filled(count, Fabric { pattern, irregular: Map() })
  draws = List.filled_by(count, fabric => Draw { fabric, rank: rng.below(arrangements) })
  var reached = Map.of([search.start], remainder => (remainder, draws))
  for group in search.groups {
    var next = Map<Remainder, List<Draw>>()
    for remainder, waiting in reached {
      var first = 0
      for deal in search.deals_from(remainder) {
        finishes = search.counted_from(deal.next)
        dealt = waiting.filter(draw => first <= draw.rank < first + deal.ways * finishes)
        if not dealt.is_empty() {
          onward = dealt.map(draw => Draw { ..draw, rank: (draw.rank - first) % finishes })
          next.get_or_insert(deal.next, []).append(onward)
        }

        for draw in dealt { deal.place(group, edit fabrics[draw.fabric], edit rng) }
        first += deal.ways * finishes
      }
    }

    reached = next
  }

  fabrics
}

fn Deal.place(self, group: Group, edit fabric: Fabric, edit rng: random.Rng) {
  if @cups + @ruffles == 0 { return }
  for i, stitch in rng.sample(group.stitches, @cups + @ruffles) {
    fabric.irregular[stitch] = if i < @cups { :cup } else { :ruffle }
  }
}

// Whether the piece could be this fabric, for all that the readings say.
pub spec fn fits(fabric: Fabric, readings: [Reading]) -> Bool {
  fabric.follows_pattern() and every reading in readings {
    reading.turn == reading.route.direction() * fabric.distortion_inside(reading.route)
  }
}

// The count never leaves out a fabric that fits, or takes two of them for one.
pub proof fn fabrics_that_fit_are_counted(a: Fabric, b: Fabric, readings: [Reading]) {
  require a.pattern == b.pattern and fits(a, readings) and fits(b, readings)
  claim arrangements_of(a.pattern, readings) >= if a.irregular == b.irregular { 1 } else { 2 }

  chart = stitches_within(a.pattern.rounds)
  tallies_as_read(a, chart, readings)
  tallies_as_read(b, chart, readings)
  are_counted(a, b, chart, readings)
  prove arrangements_of(a.pattern, readings) == tally(a, chart, readings).ways(chart, readings)
  if every stitch in chart { a.irregular.get(stitch) == b.irregular.get(stitch) } {
    prove every stitch: Stitch { a.irregular.get(stitch) == b.irregular.get(stitch) }
    prove a.irregular == b.irregular
  }
}

// How doubtful a stitch is, from 0 for the likeliest to 1 for one that's ruled out. Those that are
// certain don't count as the likeliest, or finding one would make all the rest look hopeless.
pub fn Deduction.doubt(self, stitch: Stitch) -> F64 {
  count = @suspects.get(stitch) else return 1.0
  likeliest = @suspects.values().filter(it => it < @arrangements).max() else count
  max(1.0 - F64(count) / F64(likeliest), 0.0)
}

fn Search.new(pattern: Pattern, readings: [Reading]) -> Search {
  claim is_reachable(result.groups, result.start)
  claim ways_from(result.groups, result.start) == arrangements_of(pattern, readings)

  owed = readings.map(reading => surplus_of_cups(pattern, reading))
  start = Remainder { group: 0, cups: pattern.cups, ruffles: pattern.ruffles, owed }
  groups = groups_of(pattern, readings)
  spec rows = stitches_within(pattern.rounds).map(stitch => row_of(stitch, readings))
  prove start.owed == owed_by(pattern, readings)
  proof order_is_ignored(rows_of(groups), rows, pattern.cups, pattern.ruffles, start.owed)
  Search { groups, start }
}

fn groups_of(pattern: Pattern, readings: [Reading]) -> List<Group> {
  claim know_their_room(result)
  claim is_permutation(
    rows_of(result),
    stitches_within(pattern.rounds).map(stitch => row_of(stitch, readings)),
  )

  var members = Map<List<Bool>, List<Stitch>>()
  chart = stitches_within(pattern.rounds)
  spec rows = chart.map(stitch => row_of(stitch, readings))
  for i, stitch in chart {
    invariant every row: [Bool] {
      members_with(members.entry_list(), row) == rows[..i].count_of(row)
    }

    is_inside = readings.map(reading => reading.route.encloses(stitch))
    prove is_inside == rows[i]
    prove rows[..i + 1] == rows[..i] + [rows[i]]
    members.get_or_insert(is_inside, []).push(stitch)
  }

  var groups = List<Group>(), room = List.filled(readings.size, 0)
  for is_inside, stitches in members {
    invariant know_their_room(groups.reversed()) and is_room_in(room, groups.reversed())
    invariant every row: [Bool] {
      rows_of(groups.reversed()).count_of(row) + members_with(_rest.entry_list(), row)
        == rows.count_of(row)
    }

    spec (later, room_after) = (groups.reversed(), room)
    groups.push(Group { stitches, is_inside, room_after: room })
    prove groups.reversed() == [groups[groups.size - 1]] + later
    proof one_more_group(groups[groups.size - 1], later)
    for i in 0..room.size {
      invariant room.size == room_after.size
      invariant every at in 0..room.size {
        room[at]
          == room_after[at] + if at < i and is_inside.get(at) == true { stitches.size } else { 0 }
      }

      if is_inside[i] { room[i] += stitches.size }
    }
  }

  prove every row: [Bool] {
    rows_of(groups.reversed()).count_of(row) == rows.count_of(row)
  }

  groups.reversed()
}

// How many ways there are to finish from this remainder.
fn Search.count_from(edit self, remainder: Remainder) -> Int {
  proved require is_reachable(@groups, remainder)
  claim @groups == old @groups and result == ways_from(@groups, remainder)

  if remainder.group == @groups.size { return @counted_from(remainder) }
  if @counted.get(remainder) is some(count) { return count }

  var count = 0
  deals = @deals_from(remainder)
  for i, deal in deals {
    invariant @groups == old @groups and count == ways_by(@groups, deals[..i])

    count += deal.ways * @count_from(deal.next)
  }

  @counted[remainder] = count
  count
}

// The same, for a remainder that the search has already been through.
fn Search.counted_from(self, remainder: Remainder) -> Int {
  if remainder.group < @groups.size { return @counted.get(remainder) else panic("never reached") }
  if remainder.cups == 0 and remainder.ruffles == 0 { 1 } else { 0 }
}

// The shares that the next group could take, and still leave each reading within reach.
fn Search.deals_from(self, remainder: Remainder) -> List<Deal> {
  claim every deal in result { is_reachable(@groups, deal.next) }
  claim ways_by(@groups, result) == ways_from(@groups, remainder)

  group = @groups[remainder.group]
  spec hand = hand_at(@groups, remainder)
  proof ways_are_dealt(@groups, remainder)
  size = group.stitches.size
  var deals = List<Deal>()
  for cups in 0..min(remainder.cups, size) + 1 {
    invariant every deal in deals { is_reachable(@groups, deal.next) }
    invariant ways_by(@groups, deals) == hand.below(cups, hand.ruffles + 1)

    proof with_cups_stops(hand, cups, hand.ruffles + 1)
    for ruffles in 0..min(remainder.ruffles, size - cups) + 1 {
      invariant every deal in deals { is_reachable(@groups, deal.next) }
      invariant ways_by(@groups, deals)
        == hand.below(cups, hand.ruffles + 1) + hand.with_cups(cups, ruffles)

      next = remainder.after(group, cups, ruffles)
      proof only_reach_matters(@groups, next, group.room_after)
      prove ways_from(@groups, next) == hand.finishes(cups, ruffles)
      if next.is_within_reach(group.room_after) {
        deals.push(Deal {
          cups,
          ruffles,
          ways: choose(size, cups) * choose(size - cups, ruffles),
          next,
        })
      }
    }
  }

  deals
}

fn Remainder.after(self, group: Group, cups: Int, ruffles: Int) -> Remainder {
  claim result.group == @group + 1
    and result.cups == @cups - cups
    and result.ruffles == @ruffles - ruffles
  claim result.owed == paid(@owed, group.is_inside, cups - ruffles)

  var owed = @owed
  for i in 0..owed.size {
    if group.is_inside[i] { owed[i] -= cups - ruffles }
  }

  Remainder { group: @group + 1, cups: @cups - cups, ruffles: @ruffles - ruffles, owed }
}

fn Remainder.is_within_reach(self, room: [Int]) -> Bool {
  claim if result { @can_reach(room) } else { @cannot_reach(room) }

  for i, owed in @owed {
    if not -min(@ruffles, room[i]) <= owed <= min(@cups, room[i]) { return false }
  }

  true
}

// Goes through the remainders again from the start, this time counting the ways to get to each.
fn Search.suspects(self) -> Map<Stitch, Int> {
  var suspects = Map<Stitch, Int>(), reached = Map.of([@start], remainder => (remainder, 1))
  for group in @groups {
    var next = Map<Remainder, Int>(), dealt = 0
    for remainder, ways in reached {
      for deal in @deals_from(remainder).filter(deal => @counted_from(deal.next) > 0) {
        next.get_or_insert(deal.next, 0) += ways * deal.ways
        dealt += ways * deal.ways * @counted_from(deal.next) * (deal.cups + deal.ruffles)
      }
    }

    reached = next
    if dealt == 0 { continue }
    for stitch in group.stitches { suspects[stitch] = dealt / group.stitches.size }
  }

  suspects
}

fn choose(total: Int, count: Int) -> Int {
  proved require total >= 0 and count >= 0
  claim result == binomial(total, count)

  var ways = 1
  for i in 0..count {
    proof next_binomial(total, i)
    ways = ways * (total - i) / (i + 1)
  }

  ways
}
