// One game, from the first loop to the moment when the fabric is let go.
import json { Json }

import ./fabric { Fabric }
import ./grid { Stitch }
import ./hidden { Hidden }
import ./loops { Loop, shortest_loop }
import ./patterns { Kind, Pattern }

part proofs/survey

pub type Objection = too_long | survey_over

pub data Reading { route: Loop, turn: Int }

// What the player has put on a stitch. A cross is only a note to themselves that it's regular.
pub type Mark = pin(Kind) | cross
Mark is Json

// The page learns about the fabric only from readings, until the survey is over.
pub type Survey {
  hidden: Hidden,
  pub readonly readings: List<Reading> = [],
  pub readonly marks: Map<Stitch, Mark> = Map(),
  pub readonly is_over: Bool = false,
  pub readonly is_helped: Bool = false,  // Whether a loop has been suggested.
}
  // What's hidden is what the pattern says, and is on the chart, where the player can reach it.
  claim @secret().follows_pattern()
  // The beetle never walks further than the pattern allows.
  claim @readings.sum(reading => reading.route.length()) <= @secret().pattern.steps
  // Every reading in the notebook is true of the fabric.
  claim every reading in @readings {
    reading.turn == reading.route.direction() * @secret().distortion_inside(reading.route)
  }
  claim every stitch, _ in @marks { stitch.round() <= @secret().pattern.rounds }
  // No move shifts the hidden stitches, and there's no second try.
  claim every method {
    identical(@hidden, old @hidden) and if old @is_over { identical(self, old self) }
  }
  // Nothing but a walk spends steps, or gives them back.
  claim every method except [walk] { @readings == old @readings }
  // Help is never forgotten, and no other move counts as help.
  claim every method { @is_helped or not old @is_helped }
  claim every method except [accept_help] { @is_helped == old @is_helped }

// What's hidden. Only a claim can call this.
pub spec fn Survey.secret(self) -> Fabric { @hidden.secret() }

pub fn Survey.of(fabric: Fabric) -> Survey {
  proved require fabric.follows_pattern()

  Survey { hidden: Hidden.of(fabric) }
}

pub fn Survey.pattern(self) -> Pattern { @hidden.pattern() }

pub fn Survey.steps_walked(self) -> Int { @readings.sum(reading => reading.route.length()) }

pub fn Survey.steps_left(self) -> Int {
  claim result >= 0
  claim result == @secret().pattern.steps - @readings.sum(reading => reading.route.path.size - 1)

  @pattern().steps - @steps_walked()
}

// The steps that are left, if there are any, are too few for any loop.
pub fn Survey.is_out_of_steps(self) -> Bool { @steps_left() < shortest_loop }

// Sends the beetle round the loop, and writes down how far its arrow turned.
pub fn Survey.walk(edit self, route: Loop) {
  claim succeeds == (not old @is_over and route.length() <= old @steps_left())
  claim if fails { identical(self, old self) }
  claim if succeeds { @steps_left() == old @steps_left() - route.length() }
  claim if succeeds {
    @readings == old @readings + [Reading { route, turn: @secret().turn(route) }]
  }

  claim identical(self, Survey { ..old self, readings: @readings })

  if @is_over { fail Objection.survey_over }
  if route.length() > @steps_left() { fail Objection.too_long }
  @readings.push(Reading { route, turn: @hidden.turn(route) })
}

// Marks are free, but they're fixed once the answer has been seen.
pub fn Survey.set_mark(edit self, stitch: Stitch, mark: Mark?) {
  require stitch.round() <= @pattern().rounds
  claim if old @is_over { identical(self, old self) } else { @marks.get(stitch) == mark }
  claim every other: Stitch {
    other == stitch or @marks.get(other) == old @marks.get(other)
  }

  claim identical(self, Survey { ..old self, marks: @marks })

  if @is_over { return }
  if mark is some(chosen) { @marks[stitch] = chosen } else { _ = @marks.swap_remove(stitch) }
}

pub fn Survey.set_marks(edit self, marks: Map<Stitch, Mark>) {
  require marks.all((stitch, _) => stitch.round() <= @pattern().rounds)
  claim identical(self, if old @is_over { old self } else { Survey { ..old self, marks } })

  if not @is_over { @marks = marks }
}

// The mark that a tap would put on the stitch: each pin that the pattern needs, a cross, and
// nothing.
pub fn Survey.next_mark(self, stitch: Stitch) -> Mark? {
  order = @pattern().kinds().map(kind => Mark.pin(kind)) + [Mark.cross]
  current = @marks.get(stitch) else return order[0]
  order.get(try order.find(current) + 1)
}

pub fn Survey.pin_at(self, stitch: Stitch) -> Kind? {
  claim every kind: Kind { (result == kind) == (@marks.get(stitch) == Mark.pin(kind)) }

  if @marks.get(stitch) is some(:pin(kind)) { kind } else { none }
}

pub fn Survey.pins_of(self, kind: Kind) -> Int { @marks.count((_, mark) => mark == :pin(kind)) }

// Too many pins are no better than too few, and a cup's pin doesn't stand in for a ruffle's.
pub fn Survey.is_fully_pinned(self) -> Bool {
  spec cups = @marks.values().count(mark => mark == :pin(:cup))
  spec ruffles = @marks.values().count(mark => mark == :pin(:ruffle))
  claim result == (cups == @secret().pattern.cups and ruffles == @secret().pattern.ruffles)

  Kind.all.all(kind => @pins_of(kind) == @pattern().count_of(kind))
}

// The fabric as it would be if the pins were right.
pub fn Survey.as_pinned(self) -> Fabric {
  claim result.pattern == @pattern()
  claim every stitch: Stitch { result.irregular.get(stitch) == @pin_at(stitch) }

  var supposed = Fabric { pattern: @pattern(), irregular: Map() }
  for stitch, mark in @marks {
    if mark is :pin(kind) { supposed.irregular[stitch] = kind }
  }

  supposed
}

// Whether the arrow would have turned as it did, if the pins were right.
pub fn Survey.pins_explain(self, reading: Reading) -> Bool {
  @as_pinned().turn(reading.route) == reading.turn
}

pub fn Survey.accept_help(edit self) {
  claim identical(self, Survey { ..old self, is_helped: old @is_helped or not old @is_over })

  if not @is_over { @is_helped = true }
}

pub fn Survey.finish(edit self) {
  claim identical(self, Survey { ..old self, is_over: true })

  @is_over = true
}

pub fn Survey.revealed(self) -> Fabric? {
  claim result == if @is_over { some(@secret()) } else { none }

  if @is_over { @hidden.uncovered() } else { none }
}

// Pinning every stitch mustn't win, so a pin on a regular one counts against the player too.
pub fn Survey.is_won(self) -> Bool {
  claim result
    == (@is_over and every stitch: Stitch { @pin_at(stitch) == @secret().irregular.get(stitch) })

  fabric = @revealed() else return false
  fabric.irregular.all((stitch, kind) => @pin_at(stitch) == kind)
    and @marks.all((stitch, _) => @pin_at(stitch) == fabric.irregular.get(stitch))
}

// Until it's over, two surveys with the same notebook and marks answer every question alike,
// wherever their stitches are hidden.
pub proof fn gives_nothing_away(
  a: Survey,
  b: Survey,
  stitch: Stitch,
  kind: Kind,
  reading: Reading,
) {
  require not a.is_over and not b.is_over and a.pattern() == b.pattern()
  require a.readings == b.readings and identical(a.marks, b.marks)
  claim a.revealed() is none and not a.is_won()
  claim a.steps_walked() == b.steps_walked() and a.steps_left() == b.steps_left()
  claim a.next_mark(stitch) == b.next_mark(stitch) and a.pin_at(stitch) == b.pin_at(stitch)
  claim a.pins_of(kind) == b.pins_of(kind) and a.is_fully_pinned() == b.is_fully_pinned()
  claim a.as_pinned() == b.as_pinned() and a.pins_explain(reading) == b.pins_explain(reading)
}

// A player without the right number of pins is told that they can't win, and that's never a lie.
pub proof fn a_winner_is_fully_pinned(survey: Survey) {
  claim if survey.is_won() { survey.is_fully_pinned() }

  if survey.is_won() {
    as_many_pins(survey.marks, survey.secret().irregular, :cup)
    as_many_pins(survey.marks, survey.secret().irregular, :ruffle)
  }
}

// With the right number of pins, they're one of the ways that the stitches could be hidden.
pub proof fn full_pins_follow_the_pattern(survey: Survey) {
  claim if survey.is_fully_pinned() { survey.as_pinned().follows_pattern() }

  as_many_pins(survey.marks, survey.as_pinned().irregular, :cup)
  as_many_pins(survey.marks, survey.as_pinned().irregular, :ruffle)
}
