import ./grid { stitches_within }
import ./helpers { around, at, fabric_with }

fn oyster() -> Survey {
  Survey.of(fabric_with(:oyster, [(at(0, 0), :cup), (at(2, 0), :ruffle)]))
}

test "a walk costs its length, and is written down" {
  var survey = oyster()
  survey.walk(around([at(0, 0), at(-2, 0)]))
  survey.walk(around([at(0, 0)]).reversed())
  expect survey.steps_walked() == 16 and survey.steps_left() == Pattern.oyster.steps - 16
  expect survey.readings.map(reading => reading.turn) == [1, -1]
}

test "the last step can be used, but no more" {
  var survey = oyster()
  while survey.steps_left() > 6 { survey.walk(Loop.round(at(0, 0))) }
  expect survey.walk(around(stitches_within(1))) fails Objection.too_long
  survey.walk(Loop.round(at(0, 0)))
  expect survey.steps_left() == 0
}

fn marks_in_turn(pattern: Pattern) -> List<Mark?> {
  var survey = Survey.of(Fabric.crocheted(pattern, 1)), marks = List<Mark?>()
  for _ in 0..4 {
    marks.push(survey.next_mark(at(0, 0)))
    survey.set_mark(at(0, 0), survey.next_mark(at(0, 0)))
  }

  marks
}

test "tapping offers only the pins that the pattern has" {
  expect marks_in_turn(:oyster) == [Mark.pin(:cup), Mark.pin(:ruffle), Mark.cross, none]
  expect marks_in_turn(:petal) == [Mark.pin(:ruffle), Mark.cross, none, Mark.pin(:ruffle)]
}

fn wins_with(marks: [(Stitch, Mark)]) -> Bool {
  var survey = oyster()
  for (stitch, mark) in marks { survey.set_mark(stitch, mark) }
  survey.finish()
  survey.is_won()
}

test "only the right pins, and no others, win" {
  (cup, ruffle) = (Mark.pin(:cup), Mark.pin(:ruffle))
  expect wins_with([(at(0, 0), cup), (at(2, 0), ruffle), (at(4, 0), Mark.cross)])
  expect not wins_with([(at(0, 0), ruffle), (at(2, 0), cup)])
  expect not wins_with([(at(0, 0), cup)])
  expect not wins_with([(at(0, 0), cup), (at(2, 0), ruffle), (at(4, 0), cup)])
}

test "the pins are in only when there are just as many of each kind as the pattern hides" {
  (cups, ruffles) = (each(0..4), each(0..4))
  var survey = Survey.of(Fabric.crocheted(:orchid, 1))
  survey.set_mark(at(0, 0), Mark.cross)
  for i in 0..cups { survey.set_mark(at(2 * i - 3, 1), Mark.pin(:cup)) }
  for i in 0..ruffles { survey.set_mark(at(2 * i - 3, -1), Mark.pin(:ruffle)) }
  expect survey.is_fully_pinned() == (cups == 1 and ruffles == 2)
}

test "nothing changes once the fabric has been seen" {
  var survey = oyster()
  expect survey.revealed() is none
  survey.finish()
  survey.set_mark(at(0, 0), Mark.pin(:cup))
  expect survey.walk(Loop.round(at(0, 0))) fails Objection.survey_over
  expect survey.marks.is_empty() and survey.revealed()?.irregular.size == 2
}
