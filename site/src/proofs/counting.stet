// The search counts just as `ways_to_place` does.
//
// 1. The order of the stitches doesn't matter, so those that are alike can be put together.
// 2. Placing in such a group one stitch at a time comes to the same as dealing it a share at once.
// 3. A deal that leaves a reading out of reach has no way to finish, so it can be skipped.
part of deduction

proof fn pays_in_any_order(owed: [Int], a: [Bool], b: [Bool], x: Int, y: Int) {
  claim paid(paid(owed, a, x), b, y) == paid(paid(owed, b, y), a, x)
}

proof fn payments_add_up(owed: [Int], row: [Bool], x: Int, y: Int) {
  claim paid(paid(owed, row, x), row, y) == paid(owed, row, x + y)
}

// Part 1.
proof fn any_row_can_go_first(rows: [[Bool]], at: Int, cups: Int, ruffles: Int, owed: [Int]) {
  require 0 <= at < rows.size
  decreases at
  claim ways_to_place(rows, cups, ruffles, owed)
    == ways_to_place(rows.without(at), cups, ruffles, owed)
      + ways_to_place(rows.without(at), cups - 1, ruffles, paid(owed, rows[at], 1))
      + ways_to_place(rows.without(at), cups, ruffles - 1, paid(owed, rows[at], -1))

  if at > 0 {
    (first, row) = (rows[0], rows[at])
    prove rows.without(at)[1..] == rows[1..].without(at - 1) and rows.without(at)[0] == first
    any_row_can_go_first(rows[1..], at - 1, cups, ruffles, owed)
    any_row_can_go_first(rows[1..], at - 1, cups - 1, ruffles, paid(owed, first, 1))
    any_row_can_go_first(rows[1..], at - 1, cups, ruffles - 1, paid(owed, first, -1))

    // The two rows can swap places, whichever kind each of them takes.
    pays_in_any_order(owed, first, row, 1, 1)
    pays_in_any_order(owed, first, row, 1, -1)
    pays_in_any_order(owed, first, row, -1, 1)
    pays_in_any_order(owed, first, row, -1, -1)
  }
}

proof fn order_is_ignored(a: [[Bool]], b: [[Bool]], cups: Int, ruffles: Int, owed: [Int]) {
  require is_permutation(a, b)
  decreases a.size
  claim ways_to_place(a, cups, ruffles, owed) == ways_to_place(b, cups, ruffles, owed)

  if a.size > 0 {
    at = b.find_where(it => it == a[0]) else 0
    any_row_can_go_first(b, at, cups, ruffles, owed)
    order_is_ignored(a[1..], b.without(at), cups, ruffles, owed)
    order_is_ignored(a[1..], b.without(at), cups - 1, ruffles, paid(owed, a[0], 1))
    order_is_ignored(a[1..], b.without(at), cups, ruffles - 1, paid(owed, a[0], -1))
  }
}

spec fn binomial(total: Int, count: Int) -> Int {
  decreases total
  claim if count < 0 or count > max(total, 0) { result == 0 }
  claim if count == 0 { result == 1 }

  if total <= 0 { return Int(count == 0) }
  binomial(total - 1, count) + binomial(total - 1, count - 1)
}

proof fn next_binomial(total: Int, count: Int) {
  require total >= 0
  decreases total
  claim binomial(total, count) * (total - count) == binomial(total, count + 1) * (count + 1)

  if total > 0 {
    next_binomial(total - 1, count)
    next_binomial(total - 1, count - 1)
  }
}

// A remainder, seen from a group of `size` stitches that all have `row`, with `rest` after it.
spec data Hand { size: Int, row: [Bool], rest: [[Bool]], cups: Int, ruffles: Int, owed: [Int] }

// The hand once the group's first stitch has taken a cup, a ruffle or neither.
spec fn Hand.less(self, cups: Int, ruffles: Int) -> Hand {
  Hand {
    ..self,
    size: @size - 1,
    cups: @cups - cups,
    ruffles: @ruffles - ruffles,
    owed: paid(@owed, @row, cups - ruffles),
  }
}

spec fn shares(size: Int, cups: Int, ruffles: Int) -> Int {
  binomial(size, cups) * binomial(size - cups, ruffles)
}

spec fn Hand.finishes(self, cups: Int, ruffles: Int) -> Int {
  ways_to_place(@rest, @cups - cups, @ruffles - ruffles, paid(@owed, @row, cups - ruffles))
}

// The ways in which the group takes just these cups and ruffles.
spec fn Hand.exactly(self, cups: Int, ruffles: Int) -> Int {
  shares(@size, cups, ruffles) * @finishes(cups, ruffles)
}

// The ways in which it takes these cups, and fewer ruffles than that.
spec fn Hand.with_cups(self, cups: Int, ruffles: Int) -> Int {
  decreases ruffles

  if ruffles <= 0 { 0 } else { @with_cups(cups, ruffles - 1) + @exactly(cups, ruffles - 1) }
}

// The ways in which it takes fewer of both.
spec fn Hand.below(self, cups: Int, ruffles: Int) -> Int {
  decreases cups

  if cups <= 0 { 0 } else { @below(cups - 1, ruffles) + @with_cups(cups - 1, ruffles) }
}

proof fn shares_split(size: Int, cups: Int, ruffles: Int) {
  require size > 0
  claim shares(size, cups, ruffles)
    == shares(size - 1, cups, ruffles)
      + shares(size - 1, cups - 1, ruffles)
      + shares(size - 1, cups, ruffles - 1)
}

proof fn exactly_splits(hand: Hand, cups: Int, ruffles: Int) {
  require hand.size > 0
  claim hand.exactly(cups, ruffles)
    == hand.less(0, 0).exactly(cups, ruffles)
      + hand.less(1, 0).exactly(cups - 1, ruffles)
      + hand.less(0, 1).exactly(cups, ruffles - 1)

  shares_split(hand.size, cups, ruffles)
  payments_add_up(hand.owed, hand.row, 0, cups - ruffles)
  payments_add_up(hand.owed, hand.row, 1, cups - ruffles - 1)
  payments_add_up(hand.owed, hand.row, -1, cups - ruffles + 1)
}

proof fn with_cups_splits(hand: Hand, cups: Int, ruffles: Int) {
  require hand.size > 0
  decreases ruffles
  claim hand.with_cups(cups, ruffles)
    == hand.less(0, 0).with_cups(cups, ruffles)
      + hand.less(1, 0).with_cups(cups - 1, ruffles)
      + hand.less(0, 1).with_cups(cups, ruffles - 1)

  if ruffles > 0 {
    with_cups_splits(hand, cups, ruffles - 1)
    exactly_splits(hand, cups, ruffles - 1)
  }
}

// A group can't take fewer than no cups, or more cups and ruffles than it has stitches.
proof fn with_cups_stops(hand: Hand, cups: Int, ruffles: Int) {
  require hand.size >= 0
  decreases ruffles
  claim hand.with_cups(cups, ruffles)
    == if 0 <= cups <= hand.size {
      hand.with_cups(cups, min(ruffles, hand.size - cups + 1))
    } else {
      0
    }

  if ruffles > 0 { with_cups_stops(hand, cups, ruffles - 1) }
}

proof fn below_stops(hand: Hand, cups: Int, ruffles: Int) {
  require hand.size >= 0
  decreases cups
  claim hand.below(cups, ruffles) == hand.below(min(cups, hand.size + 1), ruffles)

  if cups > 0 {
    below_stops(hand, cups - 1, ruffles)
    with_cups_stops(hand, cups - 1, ruffles)
  }
}

proof fn below_splits(hand: Hand, cups: Int, ruffles: Int) {
  require hand.size > 0
  decreases cups
  claim hand.below(cups, ruffles)
    == hand.less(0, 0).below(cups, ruffles)
      + hand.less(1, 0).below(cups - 1, ruffles)
      + hand.less(0, 1).below(cups, ruffles - 1)

  if cups > 0 {
    below_splits(hand, cups - 1, ruffles)
    with_cups_splits(hand, cups - 1, ruffles)
    with_cups_stops(hand.less(1, 0), cups - 2, ruffles)
  }
}

spec fn copies(row: [Bool], count: Int) -> [[Bool]] { range_list(0, max(count, 0)).map(_ => row) }

// Part 2.
proof fn dealt_at_once(hand: Hand) {
  require hand.size >= 0
  decreases hand.size
  claim ways_to_place(copies(hand.row, hand.size) + hand.rest, hand.cups, hand.ruffles, hand.owed)
    == hand.below(hand.cups + 1, hand.ruffles + 1)

  prove paid(hand.owed, hand.row, 0) == hand.owed

  if hand.size == 0 {
    below_stops(hand, hand.cups + 1, hand.ruffles + 1)
    with_cups_stops(hand, 0, hand.ruffles + 1)
  } else {
    dealt_at_once(hand.less(0, 0))
    dealt_at_once(hand.less(1, 0))
    dealt_at_once(hand.less(0, 1))
    below_splits(hand, hand.cups + 1, hand.ruffles + 1)
  }
}

spec fn room_in(rows: [[Bool]], reading: Int) -> Int { rows.count(row => row.get(reading) == true) }

// Part 3.
proof fn stays_within_reach(rows: [[Bool]], cups: Int, ruffles: Int, owed: [Int], reading: Int) {
  require 0 <= reading < owed.size
  decreases rows.size
  claim ways_to_place(rows, cups, ruffles, owed) == 0
    or -min(ruffles, room_in(rows, reading)) <= owed[reading] <= min(cups, room_in(rows, reading))

  if rows.size > 0 {
    stays_within_reach(rows[1..], cups, ruffles, owed, reading)
    stays_within_reach(rows[1..], cups - 1, ruffles, paid(owed, rows[0], 1), reading)
    stays_within_reach(rows[1..], cups, ruffles - 1, paid(owed, rows[0], -1), reading)
  }
}

// The rest ties the search to those three parts.
spec fn rows_of(groups: [Group]) -> [[Bool]] {
  groups.flat_map(group => copies(group.is_inside, group.stitches.size))
}

spec fn is_room_in(room: [Int], groups: [Group]) -> Bool {
  every i in 0..room.size { room[i] == room_in(rows_of(groups), i) }
}

spec fn know_their_room(groups: [Group]) -> Bool {
  every at in 0..groups.size { is_room_in(groups[at].room_after, groups[at + 1..]) }
}

// The search never goes past the last group, and nothing is owed when it gets there.
spec fn is_reachable(groups: [Group], remainder: Remainder) -> Bool {
  remainder.cups >= 0
    and remainder.ruffles >= 0
    and 0 <= remainder.group <= groups.size
    and (remainder.group < groups.size or remainder.owed.all(it => it == 0))
}

spec fn ways_from(groups: [Group], remainder: Remainder) -> Int {
  if not 0 <= remainder.group <= groups.size { return 0 }
  ways_to_place(
    rows_of(groups[remainder.group..]),
    remainder.cups,
    remainder.ruffles,
    remainder.owed,
  )
}

spec fn ways_by(groups: [Group], deals: [Deal]) -> Int {
  deals.sum(deal => deal.ways * ways_from(groups, deal.next))
}

spec fn hand_at(groups: [Group], remainder: Remainder) -> Hand {
  require 0 <= remainder.group < groups.size

  group = groups[remainder.group]
  Hand {
    size: group.stitches.size,
    row: group.is_inside,
    rest: rows_of(groups[remainder.group + 1..]),
    cups: remainder.cups,
    ruffles: remainder.ruffles,
    owed: remainder.owed,
  }
}

proof fn ways_are_dealt(groups: [Group], remainder: Remainder) {
  require 0 <= remainder.group < groups.size

  spec hand = hand_at(groups, remainder)
  claim ways_from(groups, remainder) == hand.below(min(hand.cups, hand.size) + 1, hand.ruffles + 1)

  dealt_at_once(hand)
  below_stops(hand, hand.cups + 1, hand.ruffles + 1)
}

proof fn only_reach_matters(groups: [Group], next: Remainder, room: [Int]) {
  require 0 <= next.group <= groups.size and is_room_in(room, groups[next.group..])
  require next.cups >= 0 and next.ruffles >= 0
  claim if next.can_reach(room) { is_reachable(groups, next) }
  claim if next.cannot_reach(room) { ways_from(groups, next) == 0 }

  rows = rows_of(groups[next.group..])
  prove every i in 0..min(next.owed.size, room.size) {
    next.reaches(room, i) or ways_from(groups, next) == 0
  } by {
    stays_within_reach(rows, next.cups, next.ruffles, next.owed, i)
  }
}

spec fn Remainder.reaches(self, room: [Int], i: Int) -> Bool {
  0 <= i < min(@owed.size, room.size) and -min(@ruffles, room[i]) <= @owed[i] <= min(@cups, room[i])
}

spec fn Remainder.can_reach(self, room: [Int]) -> Bool {
  every i in 0..@owed.size { @reaches(room, i) }
}

spec fn Remainder.cannot_reach(self, room: [Int]) -> Bool {
  any i in 0..min(@owed.size, room.size) { not @reaches(room, i) }
}

spec fn members_with(members: [MapEntry<List<Bool>, List<Stitch>>], row: [Bool]) -> Int {
  members.sum(entry => if entry.key == row { entry.value.size } else { 0 })
}

proof fn one_more_group(group: Group, later: [Group]) {
  require know_their_room(later) and is_room_in(group.room_after, later)

  spec (rows, size) = (rows_of([group] + later), group.stitches.size)
  claim know_their_room([group] + later)
  claim every row: [Bool] {
    rows.count_of(row)
      == rows_of(later).count_of(row) + if group.is_inside == row { size } else { 0 }
  }

  claim every i in 0..group.room_after.size {
    room_in(rows, i) == group.room_after[i] + if group.is_inside.get(i) == true { size } else { 0 }
  }
}
