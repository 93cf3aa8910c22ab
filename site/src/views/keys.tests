import test_tabs { css, wait }

import ../helpers { at }
import ../playing { known_oyster, ring, seven_words, the_seven, untouched_words }

with test_tabs

test "a whole game can be won by keyboard" {
  player = known_oyster()
  player.type_keys("down space right space r")
  expect player.headline() == "10 steps counterclockwise around 2 stitches"
  expect player.cursor_report() == "Row 5, stitch 5, in the loop"
  player.type_keys("escape left space enter p left space enter p p")
  expect player.cursor_report() == "Row 5, stitch 3, pinned as a ruffle"
  wait(2s)
  expect player.tab.texts(css(".turn")) == ["−1/6", "+1/6"]
  player.tab.press_in("Relax the fabric", "enter")
  expect player.headline() == "Pinned down, beyond all doubt!"
  player.type_keys("space p enter")
  expect player.steps_left() == "198" and player.headline() == "Pinned down, beyond all doubt!"
}

test "the cursor stops at the edges" {
  player = known_oyster()
  player.type_keys("left left left left up up up up")
  expect player.cursor_report() == "Row 1, stitch 1"
}

test "Escape abandons a line that's being drawn, and Enter sends nothing meanwhile" {
  player = known_oyster()
  player.draw(ring(at(0, 0), 1.0))
  player.drag(the_seven())
  player.tab.press("enter")
  player.tab.press("escape")
  player.point_at(the_seven()[0])
  player.tab.pointer_up()
  expect player.headline() == "6 steps clockwise around 1 stitch" and player.steps_left() == "210"
}

test "the waiting loop outlasts any number of Escapes during a drag, but not one after it" {
  player = known_oyster()
  player.draw(the_seven())
  player.drag(ring(at(4, 0), 1.0))
  expect player.headline() == "6 steps clockwise around 1 stitch"
  for _ in 0..2 {
    player.tab.press("escape")
    expect player.headline() == seven_words
  }

  player.tab.pointer_up()
  player.tab.reload()
  expect player.headline() == seven_words
  player.type_keys("escape")
  expect player.headline() == untouched_words
}

test "no key but Enter sends the beetle" {
  set_time_limit(120s)
  expect commands.filter(command => command.id == :send).map(command => command.keys) == ["enter"]
  player = known_oyster()
  player.draw(ring(at(0, 0), 1.0))
  for command in commands.filter(command => command.id != :send) {
    if not player.tab.is_visible("Send the beetle") { player.draw(ring(at(0, 0), 1.0)) }
    player.type_keys(command.keys)
    expect player.steps_left() == "210"
  }
}

test "the cursor's report follows the dimming, and ends on a chart that's too small for it" {
  player = known_oyster()
  player.walk(ring(at(0, 0), 1.0))
  player.type_keys("p p p")
  expect player.cursor_report() == "Row 4, stitch 4, ruled out, crossed off"
  player.tab.click("Dim the unlikely stitches")
  expect player.cursor_report() == "Row 4, stitch 4, crossed off"
  player.type_keys("right right right")
  expect player.cursor_report() == "Row 4, stitch 7"
  player.open(:acorn)
  expect player.cursor_report() == ""
  player.type_keys("right")
  expect player.cursor_report() == "Row 3, stitch 4"
}
