// How the page puts things into words.
import ./deduction { surplus_of_cups }
import ./fabric { Fabric }
import ./grid { Stitch }
import ./lessons { Lesson }
import ./loops { Loop }
import ./patterns { Kind, Pattern, regular_petals }
import ./risk { Risk }
import ./suggestion { Obstacle }
import ./survey { Reading, Survey }
import ./verdict { Verdict }

fn count_words(count: Int, kind: Kind) -> Text { count.with_noun(kind.name, "{kind.name}s") }

pub fn goal_words(pattern: Pattern) -> Text {
  "Find {pattern.kinds().map(kind => count_words(pattern.count_of(kind), kind)).join(" and ")}"
}

// What one such stitch is, and what it does to the arrow.
pub fn kind_words(pattern: Pattern, kind: Kind) -> Text {
  stitches = pattern.depth.with_noun("stitch", "stitches")
  match kind {
    :cup => "{stitches} missing. It turns the arrow {pattern.depth}/6 with the walk."
    :ruffle => "{stitches} extra. It turns the arrow {pattern.depth}/6 against the walk."
  }
}

// A positive number is clockwise.
fn way_words(sign: Int) -> Str {
  if sign > 0 { "clockwise" } else { "counterclockwise" }
}

pub fn route_words(pattern: Pattern, route: Loop) -> Text {
  stitches = route.inside(pattern.rounds).size.with_noun("stitch", "stitches")
  "{route.length()} steps {way_words(route.direction())} around {stitches}"
}

// Where the stitches from one to another of the same row are, counting from the top left.
pub fn run_words(pattern: Pattern, first: Stitch, last: Stitch) -> Text {
  from = (first.x + 2 * pattern.rounds - first.y.abs()) / 2 + 1
  to = from + (last.x - first.x) / 2
  row = "Row {first.y + pattern.rounds + 1}"
  if from == to { "{row}, stitch {from}" } else { "{row}, stitches {from} to {to}" }
}

// This is for a loop that has no gap in any row, as a suggestion hasn't.
pub fn extent_words(pattern: Pattern, route: Loop) -> Text {
  var rows = Map<Int, List<Stitch>>()
  for stitch in route.inside(pattern.rounds) { rows.get_or_insert(stitch.y, []).push(stitch) }
  rows.map((_, row) => run_words(pattern, row[0], row[row.size - 1])).join(". ")
}

// Clockwise is positive. The fraction is never reduced, so that the sixths can be counted.
pub fn turn_figure(turn: Int) -> Text {
  if turn == 0 { "0" } else { "{if turn > 0 { "+" } else { "−" }}{turn.abs()}/6" }
}

pub fn turn_words(reading: Reading) -> Text {
  if reading.turn == 0 { return "The arrow came back unturned" }
  amount = if reading.turn.abs() == 6 { "a full 6/6" } else { "{reading.turn.abs()}/6" }
  way = if reading.turn * reading.route.direction() > 0 { "with" } else { "against" }
  "The arrow turned {amount} {way_words(reading.turn)}, {way} the walk"
}

// What the reading says is inside its loop. Where a pair could be canceling, that's only a
// balance.
pub fn finding_words(pattern: Pattern, reading: Reading) -> Text {
  surplus = surplus_of_cups(pattern, reading)
  (more, fewer) = if surplus > 0 { (Kind.cup, Kind.ruffle) } else { (Kind.ruffle, Kind.cup) }
  count = surplus.abs()
  has_spare_pair = pattern.count_of(more) > count and pattern.count_of(fewer) > 0
  could_cancel = has_spare_pair and reading.route.inside(pattern.rounds).size >= count + 2
  match (count, could_cancel) {
    (0, false) => "Nothing inside"
    (0, true) => "Nothing inside, or they cancel"
    (_, false) => "{count_words(count, more)} inside"
    (_, true) => "{count.with_noun("more {more.name}", "more {more.name}s")} than {fewer.name}s"
  }
}

pub fn lesson_words(lesson: Lesson) -> Text {
  noun = if lesson.before == 1 { "arrangement" } else { "arrangements" }
  "From {lesson.before.with_commas()} {noun} to {lesson.after.with_commas()}"
}

// What was really inside a loop.
pub fn contents_words(fabric: Fabric, route: Loop) -> Text {
  counts = fabric.pattern.kinds().map(kind => (fabric.count_inside(route, kind), kind))
  verb = if counts is [(1, _)] { "was" } else { "were" }
  "{counts.map(((count, kind)) => count_words(count, kind)).join(" and ")} {verb} inside"
}

pub fn certainty_words(turn: Int, route: Loop) -> Text {
  "The arrow is sure to come back with a turn of {turn_figure(turn)}. "
    + "The walk would cost {route.length()} steps."
}

pub table obstacle_words(obstacle: Obstacle) -> Str {
  :already_sure  => "Only one arrangement fits, so there's no loop to suggest"
  :too_few_steps => "Too few steps are left to suggest a loop"
}

pub fn risk_words(risk: Risk) -> Text {
  match risk {
    :miscounted =>
      "Your pins don't match the number of hidden stitches, so you can't win this piece."
    :unexplained(count) =>
      "Your pins don't explain {count.with_noun("reading", "readings")}, so they can't win."
    :guess(count, steps) =>
      "{count.with_commas()} arrangements still fit, so a right guess earns only one star. "
        + "You have {steps} steps left."
  }
}

pub fn verdict_words(survey: Survey, verdict: Verdict) -> Text {
  if verdict.is_won {
    return if verdict.was_sure {
      "Pinned down, beyond all doubt!"
    } else {
      "A lucky guess, but right!"
    }
  }

  hidden = survey.revealed()?.irregular else Map()
  found = hidden.count((stitch, kind) => survey.pin_at(stitch) == kind)
  if found == hidden.size {
    "Not this time: you had pins to spare"
  } else {
    "Not this time: you found {found} of {hidden.size}"
  }
}

// How to spot the irregular stitches in the relaxed fabric.
pub fn dye_words(pattern: Pattern) -> Text {
  sentences = pattern.kinds().map(kind => {
    petals = regular_petals - pattern.distortion_of(kind)
    "A {kind.name} is {if kind == :cup { "blue" } else { "red" }}, with {petals} petals."
  })

  sentences.join(" ")
}
