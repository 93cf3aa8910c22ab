import test_tabs { TestColor, css, wait }

import ../helpers { at }
import ../patterns { Pattern }
import ../plane { Point }
import ../playing {
  Player, figure_of_eight, first_visit, known_oyster, line_through, ring, seven_words, the_seven,
}

with test_tabs

const thread_white = TestColor { r: 255, g: 250, b: 240, a: 255 }
const crossing_words = "The beetle won't walk a groove twice. No steps were spent, so draw another."

test "a drag lays a thread in the grooves, and says what it would cost" {
  player = first_visit()
  groove = Point { x: 2.598, y: 0.0 }
  expect player.color_at(groove) != thread_white
  player.draw(the_seven())
  expect player.headline() == seven_words
  expect player.color_at(groove) == thread_white
  player.tab.click("Reverse")
  expect player.headline() == "18 steps counterclockwise around 7 stitches"
  player.tab.click("Clear")
  expect player.color_at(groove) != thread_white
  expect player.steps_left() == "120"
}

test "a loop that crosses itself is refused without charge, and so is a plain stroke" {
  player = first_visit()
  player.draw(figure_of_eight())
  expect player.headline() == "That loop crosses itself"
  expect player.detail() == crossing_words
  expect player.tab.count(css(".strip button.primary")) == 0
  player.draw(line_through([(-3.0, 0.4), (3.0, 0.9)]))
  expect player.headline() == "Go all the way around"
  expect player.steps_left() == "120"
}

test "tapping reshapes a loop and keeps its direction, but can't make a hole or an island" {
  player = first_visit()
  player.draw(the_seven().reversed())
  player.tap(at(0, 0))
  expect player.detail() == "A loop has to stay in one piece, with no holes."
  player.tap(at(4, 0))
  expect player.headline() == "22 steps counterclockwise around 8 stitches"
  player.tap(at(2, 0))
  expect player.headline() == "22 steps counterclockwise around 8 stitches"
  player.tap(at(-2, 0))
  expect player.headline() == "22 steps counterclockwise around 7 stitches"
}

type Interruption = canceled | second_finger | escape

test "a touch that's interrupted leaves the loop that was there before" {
  set_time_limit(120s)
  player = first_visit(has_touch_screen: true)
  player.touch(ring(at(0, 0), 1.0), 1)
  player.tab.finger_up()
  player.touch(the_seven(), 1)
  expect player.headline() == seven_words
  match each(Interruption.all) {
    :canceled => player.tab.cancel_touch()
    :second_finger => {
      player.touch(ring(at(2, 0), 2.6), 2)
      player.tab.finger_up(finger: 2)
      player.tab.finger_up()
    }
    :escape => {
      player.tab.press_in("Reverse", "escape")  // The chart needn't have the focus.
      player.tab.finger_up()
    }
  }

  expect player.headline() == "6 steps clockwise around 1 stitch"
}

test "a tap that slips doesn't wipe out the loop" {
  player = first_visit()
  player.draw(the_seven())
  player.draw(line_through([(3.3, 0.2), (3.8, 0.3)]))
  expect player.headline() == seven_words
}

test "nor does one that slips across the middle of its stitch" {
  player = first_visit()
  player.draw(the_seven())
  player.draw(line_through([(3.25, -0.03), (3.46, 0.05), (3.7, -0.03)]))
  expect player.headline() == seven_words
}

const shaped_words = "22 steps counterclockwise around 8 stitches"

fn with_a_shaped_loop() -> Player {
  player = known_oyster()
  player.draw(the_seven().reversed())
  player.tap(at(4, 0))
  expect player.headline() == shaped_words
  player
}

type WayBack = tap | escape | reload

test "a line that crosses itself doesn't wipe out the waiting loop" {
  set_time_limit(120s)
  player = with_a_shaped_loop()
  for _ in 0..2 { player.draw(figure_of_eight()) }
  player.tab.press("enter")
  expect player.headline() == "That loop crosses itself"
  expect player.detail() == "{crossing_words} Your earlier loop is kept: tap to get it back."
  match each(WayBack.all) {
    :tap => player.tap(at(0, 0))
    :escape => player.tab.press("escape")
    :reload => player.tab.reload()
  }

  expect player.headline() == shaped_words and player.steps_left() == "210"
  expect player.pin_counts() == ["0 of 1", "0 of 1"]
}

fn Player.abandon(self, line: [Point]) {
  @drag(line)
  @tab.press("escape")
  @tab.pointer_up()
}

type Sequel =
  | tap_in_loop
  | tap_on_border
  | space
  | slipped_tap
  | look_elsewhere
  | escape_and_abandon_tangle
  | abandon_tangle
  | abandon_loop

test "whatever follows a refused line, the loop and the steps are as they were" {
  set_time_limit(300s)
  player = with_a_shaped_loop()
  for sequel in Sequel.all {
    player.draw(figure_of_eight())
    player.type_keys("enter r")
    expect player.headline() == "That loop crosses itself"
    expect not player.tab.is_visible("Send the beetle")
    match sequel {
      :tap_in_loop => player.tap(at(4, 0))  // This would have taken the stitch out of the loop.
      :tap_on_border => player.tap(at(8, 0))
      :space => player.type_keys("space")
      :slipped_tap => player.draw(line_through([(3.3, 0.2), (3.8, 0.3)]))
      :look_elsewhere => for pattern in [Pattern.acorn, :oyster] { player.open(pattern) }
      :escape_and_abandon_tangle => {
        player.tab.press("escape")
        player.abandon(figure_of_eight())
      }
      :abandon_tangle => player.abandon(figure_of_eight())
      :abandon_loop => player.abandon(ring(at(0, 0), 1.0))
    }

    wait(1s)
    expect player.headline() == shaped_words and player.tab.is_enabled("Send the beetle")
    expect player.steps_left() == "210" and player.pin_counts() == ["0 of 1", "0 of 1"]
  }
}

test "a good loop replaces the one that was kept behind a refused line" {
  player = with_a_shaped_loop()
  player.draw(figure_of_eight())
  player.draw(ring(at(0, 0), 1.0))
  player.tab.reload()
  expect player.headline() == "6 steps clockwise around 1 stitch"
}
