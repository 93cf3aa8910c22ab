import ./grid { Stitch, stitches_within }
import ./helpers { around, at, fabric_with }
import ./loops { Loop }
import ./survey { Mark }

const cup = at(0, 0)

// The verdict on an acorn cap, which has a par of 70.
fn verdict_after(routes: [Loop], pinned: Stitch) -> Verdict {
  var survey = Survey.of(fabric_with(:acorn, [(cup, :cup)]))
  for route in routes { survey.walk(route) }
  survey.set_mark(pinned, Mark.pin(:cup))
  survey.finish()
  Verdict.on(survey)
}

test "a coin toss earns one star, and settling it earns the rest" {
  pair = around([cup, at(2, 0)])
  expect verdict_after([pair], cup).stars() == 1
  expect verdict_after([pair, Loop.round(at(2, 0))], cup).stars() == 3
}

test "being sure earns nothing without the right pin" {
  verdict = verdict_after([Loop.round(cup)], at(2, 0))
  expect verdict.was_sure and verdict.stars() == 0
}

test "the third star is lost by the least that a walk can go over par" {
  rings = List.filled(9, Loop.round(cup))
  pair = around([cup, at(2, 0)])
  expect verdict_after(rings + [Loop.round(cup), pair], cup).stars() == 3
  expect verdict_after(rings + [around(stitches_within(1))], cup).stars() == 2
}

test "help costs the third star, and no other" {
  var survey = Survey.of(fabric_with(:acorn, [(cup, :cup)]))
  survey.accept_help()
  is_sure = each(true, false)
  if is_sure { survey.walk(Loop.round(cup)) }
  survey.set_mark(cup, Mark.pin(:cup))
  survey.finish()
  expect Verdict.on(survey).stars() == if is_sure { 2 } else { 1 }
}
