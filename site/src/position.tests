import ./fabric { Fabric }
import ./grid { stitches_within }
import ./helpers { around, at }

fn oyster() -> Survey { Survey.of(Fabric.crocheted(:oyster, 3)) }

type Move = mark(u8) | toggle(u8) | reverse | clear | undo

// The marks, the stitches inside the loop and its direction, which are all that a player can see.
fn picture(survey: Survey, draft: Draft) -> (List<(Mark?, Bool)>, Int?) {
  route = draft.route()
  stitches = stitches_within(3).map(it => (survey.marks.get(it), route?.encloses(it) == true))
  (stitches, route?.direction())
}

test "Undo goes back through a plain list of all that the player has seen" (moves: List<Move>) {
  chart = stitches_within(1)
  var survey = oyster(), draft = Draft.blank, past = Past()
  var seen: List<(List<(Mark?, Bool)>, Int?)> = [picture(survey, draft)]
  for move in moves + List.filled(moves.size, Move.undo) {
    before = Position.of(survey, draft)
    match move {
      :mark(i) => survey.set_mark(chart[i % 7], survey.next_mark(chart[i % 7]))
      :toggle(i) => draft = draft.toggled(chart[i % 7], 3) else draft
      :reverse => if draft.route() is some(route) { draft = :ready(route.reversed()) }
      :clear => draft = :blank
      :undo => draft = past.take_back(edit survey, draft)
    }

    if move == :undo {
      if seen.size > 1 { _ = seen.pop() }
    } else {
      past.note(before, Position.of(survey, draft))
      if seen.last() != picture(survey, draft) { seen.push(picture(survey, draft)) }
    }

    expect seen.last() == picture(survey, draft) and past.has_move() == (seen.size > 1)
  }
}

test "the same loop from another corner isn't a move, but the other way round it is" {
  (route, start, is_reversed) = (around(stitches_within(1)), each(0..18), each(false, true))
  again = Loop.along(route.path[start..18] + route.path[..=start])
  var past = Past()
  past.note(
    Position.of(oyster(), :ready(route)),
    Position.of(oyster(), :ready(if is_reversed { again.reversed() } else { again })),
  )
  expect past.has_move() == is_reversed
}

test "the first of thousands of moves can still be taken back" {
  var survey = oyster(), past = Past(), count = 0
  for _ in 0..5001 {
    before = Position.of(survey, :blank)
    survey.set_mark(at(0, 0), survey.next_mark(at(0, 0)))
    past.note(before, Position.of(survey, :blank))
  }

  while past.has_move() {
    _ = past.take_back(edit survey, :blank)
    count += 1
  }

  expect count == 5001 and survey.marks.is_empty()
}
