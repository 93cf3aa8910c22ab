// Works out what the readings say, without looking at the fabric.
//
// Stitches that are inside just the same loops can't be told apart, so they're taken as a group.
// The search deals the cups and ruffles out to one group after another, and remembers each
// position.
import ./grid { Stitch, stitches_within }
import ./patterns { Pattern }
import ./survey { Reading }

pub data Deduction {
  arrangements: Int,           // How many ways of placing the cups and ruffles fit every reading.
  suspects: Map<Stitch, Int>,  // How many of those each stitch is irregular in, if it's any.
}

// Both lists have an item for each reading: whether the group is inside its loop, and how many
// stitches of later groups are.
data Group { stitches: List<Stitch>, is_inside: List<Bool>, room_after: List<Int> }

// What's still to be dealt, and for each reading, how many more cups than ruffles it still needs.
data Position { group: Int, cups: Int, ruffles: Int, owed: List<Int> }

data Deal { cups: Int, ruffles: Int, ways: Int, next: Position }

type Search { groups: List<Group>, start: Position, counted: Map<Position, Int> = Map() }

// How many more cups than ruffles are inside the reading's loop.
pub fn surplus_of_cups(pattern: Pattern, reading: Reading) -> Int {
  reading.turn * reading.route.direction() / pattern.depth
}

pub fn deduce(pattern: Pattern, readings: [Reading]) -> Deduction {
  var search = Search(pattern, readings)
  arrangements = search.count_from(copy search.start)
  Deduction { arrangements, suspects: search.suspects() }
}

// How doubtful a stitch is, from 0 for the likeliest to 1 for one that's ruled out. Those that are
// certain don't count as the likeliest, or finding one would make all the rest look hopeless.
pub fn Deduction.doubt(self, stitch: Stitch) -> F64 {
  count = @suspects.get(stitch) else return 1.0
  likeliest = @suspects.values().filter(it => it < @arrangements).max() else count
  max(1.0 - F64(count) / F64(likeliest), 0.0)
}

fn Search.new(pattern: Pattern, readings: [Reading]) -> Search {
  owed = readings.map(reading => surplus_of_cups(pattern, reading))
  start = Position { group: 0, cups: pattern.cups, ruffles: pattern.ruffles, owed }
  Search { groups: groups_of(pattern, readings), start }
}

fn groups_of(pattern: Pattern, readings: [Reading]) -> List<Group> {
  var members = Map<List<Bool>, List<Stitch>>()
  for stitch in stitches_within(pattern.rounds) {
    members.get_or_insert(readings.map(reading => reading.route.encloses(stitch)), []).push(stitch)
  }

  var groups = List<Group>(), room = List.filled(readings.size, 0)
  for is_inside, stitches in members {
    groups.push(Group { stitches, is_inside, room_after: room })
    for i in 0..room.size {
      if is_inside[i] { room[i] += stitches.size }
    }
  }

  groups.reversed()
}

// How many ways there are to finish from this position.
fn Search.count_from(edit self, position: Position) -> Int {
  if position.group == @groups.size { return @counted_from(position) }
  if @counted.get(position) is some(count) { return count }

  var count = 0
  for deal in @deals_from(position) { count += deal.ways * @count_from(deal.next) }
  @counted[position] = count
  count
}

// The same, for a position that the search has already been through.
fn Search.counted_from(self, position: Position) -> Int {
  if position.group < @groups.size { return @counted.get(position) else panic("never reached") }
  if position.cups == 0 and position.ruffles == 0 { 1 } else { 0 }
}

// The shares that the next group could take, and still leave each reading within reach.
fn Search.deals_from(self, position: Position) -> List<Deal> {
  group = @groups[position.group]
  size = group.stitches.size
  var deals = List<Deal>()
  for cups in 0..=min(position.cups, size) {
    for ruffles in 0..=min(position.ruffles, size - cups) {
      next = position.after(group, cups, ruffles)
      if next.is_within_reach(group.room_after) {
        deals.push(Deal {
          cups,
          ruffles,
          ways: choose(size, cups) * choose(size - cups, ruffles),
          next,
        })
      }
    }
  }

  deals
}

fn Position.after(self, group: Group, cups: Int, ruffles: Int) -> Position {
  var owed = @owed
  for i in 0..owed.size {
    if group.is_inside[i] { owed[i] -= cups - ruffles }
  }

  Position { group: @group + 1, cups: @cups - cups, ruffles: @ruffles - ruffles, owed }
}

fn Position.is_within_reach(self, room: [Int]) -> Bool {
  for i, owed in @owed {
    if not -min(@ruffles, room[i]) <= owed <= min(@cups, room[i]) { return false }
  }

  true
}

// Goes through the positions again from the start, this time counting the ways to get to each.
fn Search.suspects(self) -> Map<Stitch, Int> {
  var suspects = Map<Stitch, Int>(), reached = Map.of([@start], position => (position, 1))
  for group in @groups {
    var next = Map<Position, Int>(), dealt = 0
    for position, ways in reached {
      for deal in @deals_from(position).filter(deal => @counted_from(deal.next) > 0) {
        next.get_or_insert(deal.next, 0) += ways * deal.ways
        dealt += ways * deal.ways * @counted_from(deal.next) * (deal.cups + deal.ruffles)
      }
    }

    reached = next
    if dealt == 0 { continue }
    for stitch in group.stitches { suspects[stitch] = dealt / group.stitches.size }
  }

  suspects
}

fn choose(total: Int, count: Int) -> Int {
  var ways = 1
  for i in 0..count { ways = ways * (total - i) / (i + 1) }
  ways
}
