import test_tabs { css, wait }

import ../grid { Stitch }
import ../helpers { at }
import ../patterns { Kind }
import ../playing {
  another_tab, dropped_words, figure_of_eight, known_oyster, line_through, ring, seven_words,
  the_seven, untouched_words,
}
import ../saves { SavedGame }
import ../survey { Mark }

with test_tabs

fn cups_at(stitches: [Stitch]) -> List<(Stitch, Mark)> { stitches.map(it => (it, Mark.pin(:cup))) }

test "each tap on a stitch is taken back in turn, and saved" {
  player = known_oyster()
  expect player.tab.is_disabled("Undo")
  for _ in 0..4 { player.tap(at(0, 0)) }
  for mark in [Mark.cross, :pin(:ruffle), :pin(:cup)] {
    player.tab.click("Undo")
    expect player.saved_game().marks == [(at(0, 0), mark)]
    expect player.pin_counts() == Kind.all.map(kind => "{Int(mark == :pin(kind))} of 1")
  }

  player.tab.click("Undo")
  expect player.saved_game() == SavedGame { seed: 3 } and player.headline() == untouched_words
  expect player.tab.is_disabled("Undo")
}

test "a loop comes back from being cleared, reversed and reshaped, with its forecast" {
  player = known_oyster()
  player.draw(the_seven())
  player.tap(at(4, 0))
  player.tab.click("Reverse")
  player.tab.click("Clear")
  for words in [
    "22 steps counterclockwise around 8 stitches",
    "22 steps clockwise around 8 stitches",
    seven_words,
  ] {
    player.tab.click("Undo")
    expect player.headline() == words
  }

  expect player.forecast() == ["−1/6 in 210", "0 in 912", "+1/6 in 210"]
}

test "a refused line is cleared first, and neither it, a refused tap nor a switch is a move" {
  player = known_oyster()
  player.tap(at(1, 1))
  player.draw(the_seven())
  player.tap(at(0, 0))
  player.tab.click("Forecast the arrow's turn")
  wait(1s)
  player.draw(figure_of_eight())
  player.tab.click("Undo")
  expect player.headline() == seven_words
  player.tab.click("Undo")
  expect player.saved_game() == SavedGame { seed: 3, marks: cups_at([at(1, 1)]) }
  expect player.headline() == "Find 1 cup and 1 ruffle"
  player.tab.click("Undo")
  expect player.headline() == untouched_words and player.tab.is_disabled("Undo")
  expect not player.tab.is_checked("Forecast the arrow's turn")
}

test "a refused line can be cleared with no move before it" {
  player = known_oyster()
  player.draw(
    if each(true, false) { figure_of_eight() } else { line_through([(-3.0, 0.4), (3.0, 0.9)]) }
  )
  expect player.headline() != untouched_words
  player.tab.click("Undo")
  expect player.headline() == untouched_words and player.tab.is_disabled("Undo")
}

test "Undo waits for a drag, and what leaves the game as it was isn't a move" {
  set_time_limit(120s)
  player = known_oyster()
  player.walk(ring(at(4, 0), 1.0))
  player.draw(the_seven())
  player.drag(ring(at(4, 0), 1.0))
  expect player.tab.is_disabled("Undo")
  player.tab.press("escape")
  expect player.tab.is_disabled("Undo")
  player.tab.pointer_up()
  player.draw(line_through([(3.3, 0.2), (3.8, 0.3)]))
  player.draw(the_seven()[3..] + the_seven()[..3])
  for control in [css(".notebook button"), "Dim the unlikely stitches", "Start afresh", "Cancel"] {
    player.tab.click(control)
  }

  expect player.headline() == seven_words
  player.tab.click("Undo")
  expect player.saved_game().waiting is none and player.tab.is_disabled("Undo")
}

test "a pin too many is taken back after a walk, but the walk isn't" {
  player = known_oyster()
  player.walk(the_seven())
  expect player.tab.is_disabled("Undo")
  for stitch in [at(1, 1), at(4, 0)] { player.tap(stitch) }
  expect player.pin_counts() == ["2 of 1", "0 of 1"]
  player.tab.click("Undo")
  expect player.saved_game().marks == cups_at([at(1, 1)])
  expect player.pin_counts() == ["1 of 1", "0 of 1"]
  player.tab.click("Undo")
  expect player.tab.is_disabled("Undo") and player.pin_counts() == ["0 of 1", "0 of 1"]
  expect player.steps_left() == "192" and player.tab.texts(css(".turn")) == ["0"]
}

test "a suggested loop is taken back, and so are the moves before it, but the help isn't" {
  player = known_oyster()
  player.type_keys("p s")
  player.tab.click("Show a loop")
  player.tab.click("Undo")
  expect player.saved_game() == SavedGame { seed: 3, marks: cups_at([at(0, 0)]), is_helped: true }
  player.tab.click("Undo")
  expect player.saved_game() == SavedGame { seed: 3, is_helped: true }
  expect player.tab.is_disabled("Undo")
}

test "nothing can be taken back once the fabric is relaxed" {
  player = known_oyster()
  player.tap(at(0, 0))
  player.give_up()
  wait(1s)
  player.tap(at(2, 0))
  expect player.tab.is_disabled("Undo")
}

test "each opening of a game forgets its moves, and another pattern's game is left alone" {
  player = known_oyster()
  player.tap(at(0, 0))
  player.open(:petal)
  expect player.tab.is_disabled("Undo")
  wait(1s)
  player.tap(at(2, 0))
  expect player.pin_counts() == ["1 of 1"]
  player.tab.click("Undo")
  expect player.pin_counts() == ["0 of 1"] and player.saved_game(pattern: :petal).marks.is_empty()
  player.open(:oyster)
  expect player.saved_game().marks == cups_at([at(0, 0)]) and player.tab.is_disabled("Undo")
  expect player.pin_counts() == ["1 of 1", "0 of 1"]
}

test "starting afresh forgets the moves" {
  player = known_oyster()
  player.tap(at(0, 0))
  player.tab.click("Start afresh")
  player.tab.click("Unravel")
  expect player.tab.is_disabled("Undo")
}

test "an undo is dropped if another tab has played on unheard" {
  player = known_oyster()
  player.tap(at(0, 0))
  player.miss_save(SavedGame { seed: 3, marks: cups_at([at(0, 0), at(1, 1)]) })
  player.tab.click("Undo")
  expect player.headline() == dropped_words and player.pin_counts() == ["2 of 1", "0 of 1"]
  expect player.saved_game().marks == cups_at([at(0, 0), at(1, 1)])
  expect player.tab.is_disabled("Undo")
}

test "another tab's move in this game forgets the moves, but one in another game doesn't" {
  set_time_limit(120s)
  player = known_oyster()
  other = another_tab()
  player.type_keys("p")
  other.type_keys("right p")
  expect player.tab.is_disabled("Undo")
  other.tab.click("Undo")
  expect player.pin_counts() == ["1 of 1", "0 of 1"] and player.tab.is_disabled("Undo")
  player.type_keys("p")
  other.open(:petal)
  other.type_keys("p")
  petal = other.saved_game(pattern: :petal)
  player.tab.click("Undo")
  expect player.pin_counts() == ["1 of 1", "0 of 1"] and other.pin_counts() == ["1 of 1"]
  expect player.saved_game(pattern: :petal) == petal
}

// Each of these has other buttons, and the last two have the longest messages.
type State = pinned | loop_waiting | refused_line | dropped_move

test "the button stays put, and covers and shifts nothing, in a window of any shape" {
  set_time_limit(180s)
  (width, height) = each((1280, 800), (1160, 700), (740, 900), (390, 800), (340, 700))
  player = known_oyster()
  player.tab.resize(width, height)
  places = player.tab.bounding_boxes(css("canvas, .undo"))
  for state in State.all {
    match state {
      :pinned => player.tap(at(0, 0))
      :loop_waiting => player.draw(the_seven())
      :refused_line => player.draw(figure_of_eight())
      :dropped_move => {
        player.miss_save(SavedGame { seed: 3, waiting: player.saved_game().waiting })
        player.tab.click("Undo")
      }
    }

    expect player.tab.bounding_boxes(css("canvas, .undo")) == places
    expect not player.tab.overflows_horizontally(css("html, .strip"))
    boxes = player.tab.bounding_boxes(css("canvas, .strip :is(p, button)"))
    for i, box in boxes { expect not boxes[..i].any(other => other.overlaps(box)) }
  }

  expect places[1].width >= 44.0 and places[1].height >= 44.0
}

test "the key brings back a loop that was drawn over, and a reload forgets the rest" {
  player = known_oyster()
  player.draw(the_seven())
  player.draw(ring(at(4, 0), 1.0))
  player.tab.click("How to play")
  expect player.tab.has_text(css("dialog"), "Undo")
  expect player.tab.texts(css("dialog p kbd kbd")) == ["Ctrl", "Z"]
  player.tab.press("ctrl+z")
  player.tab.click("Close")
  for key in ["z", "ctrl+shift+z", "ctrl+y"] { player.tab.press(key) }
  expect player.headline() == "6 steps clockwise around 1 stitch"
  player.tab.press(each("ctrl+z", "meta+z"))
  expect player.headline() == seven_words
  player.tab.reload()
  expect player.headline() == seven_words and player.tab.is_disabled("Undo")
}

test "the key does nothing behind a dialog, even after a press on it or outside it" {
  set_time_limit(120s)
  player = known_oyster()
  player.tap(at(0, 0))
  saved = player.saved_text()
  for opener in ["How to play", "Patterns", "Start afresh", "Relax the fabric", "Suggest a loop"] {
    player.tab.click(opener)
    wait(1s)
    player.tab.press("ctrl+z")
    player.tab.click(css("dialog h2"))
    player.tab.press("ctrl+z")
    if player.tab.count(css("dialog.confirm")) == 1 {
      player.tab.point_at(css("dialog"), -20.0, -20.0)
      player.tab.pointer_down()
      player.tab.pointer_up()
      player.tab.press("ctrl+z")
    }

    for _ in 0..3 {
      player.tab.press("tab")
      player.tab.press("ctrl+z")
    }

    expect player.tab.count(css("dialog")) == 1 and player.saved_text() == saved
    player.tab.press("escape")
  }

  player.tab.press("ctrl+z")
  expect player.headline() == untouched_words
}

test "the key takes back one move wherever the focus is, but none during a drag" {
  player = known_oyster()
  player.type_keys("p p p space")
  player.drag(the_seven())
  player.tab.press("ctrl+z")
  expect player.headline() == seven_words
  player.tab.pointer_up()
  player.tab.press("ctrl+z")
  expect player.headline() == "6 steps clockwise around 1 stitch"
  player.tab.press_in("Reverse", "ctrl+z")  // This takes the button away.
  expect player.saved_game() == SavedGame { seed: 3, marks: [(at(0, 0), :cross)] }
  player.tab.press("ctrl+z")
  expect player.pin_counts() == ["0 of 1", "1 of 1"]
  player.tab.press_in("Dim the unlikely stitches", "ctrl+z")
  expect player.pin_counts() == ["1 of 1", "0 of 1"]

  // A finger's drag leaves the focus where it was, on a button that has been disabled.
  player.tab.click("Undo")
  player.touch(the_seven(), 1)
  player.tab.finger_up()
  expect player.headline() == seven_words
  player.tab.press("ctrl+z")
  expect player.headline() == untouched_words
}

test "the key gives back neither a walk that's under way nor the one try" {
  player = known_oyster()
  player.type_keys("p space enter ctrl+z ctrl+z")
  wait(4s)
  expect player.steps_left() == "204" and player.pin_counts() == ["1 of 1", "0 of 1"]
  player.type_keys("p")
  player.give_up()
  saved = player.saved_text()
  player.type_keys("ctrl+z")
  expect player.saved_text() == saved and player.saved_game().is_over
}

test "a screen reader hears of each move that's taken back, and not of a cleared line or a dropped undo" {
  player = known_oyster()
  for _ in 0..4 { player.tap(at(0, 0)) }
  for words in ["1 move taken back.", "2 moves taken back."] {
    player.tab.click("Undo")
    expect player.announcements() == [words]
  }

  player.tap(at(2, 0))
  expect player.announcements().is_empty()
  player.tab.press("ctrl+z")
  expect player.announcements() == ["1 move taken back."]
  player.draw(figure_of_eight())
  player.tab.click("Undo")
  expect player.announcements().is_empty()
  player.miss_save(SavedGame { seed: 3, marks: cups_at([at(1, 1)]) })
  player.tab.click("Undo")
  expect player.announcements().is_empty() and player.headline() == dropped_words
}

test "the moves are forgotten even if the other tab's unheard move left just what this one would" {
  player = known_oyster()
  for stitch in [at(0, 0), at(1, 1)] { player.tap(stitch) }
  player.miss_save(SavedGame { seed: 3, marks: cups_at([at(0, 0)]) })
  player.tab.click("Undo")
  expect player.pin_counts() == ["1 of 1", "0 of 1"] and player.tab.is_disabled("Undo")
}
