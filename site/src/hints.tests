import test_tabs { css }

import ./helpers { at }
import ./loops { Loop }
import ./plane { Point, middle_of }
import ./playing { brightness, cup, known_oyster, resuming, ring, the_seven }
import ./saves { SavedGame }

with test_tabs

test "a cup and a ruffle cancel, and are then found one at a time" {
  player = known_oyster()
  expect player.tab.texts(css(".hints p")) == ["1,332 arrangements still fit"]
  player.walk(the_seven())
  expect player.headline() == "The arrow came back unturned"
  expect player.tab.texts(css("#arrangements")) == ["912"]
  player.walk(ring(at(1, 1), 1.0))
  expect player.tab.texts(css("#arrangements")) == ["6"]
  expect player.detail() == "1 cup inside. Drag another loop, or tap a stitch to pin it."
  player.walk(ring(at(-1, 1), 1.0))
  expect player.tab.texts(css(".hints p")) == ["1 arrangement fits your readings"]
  expect player.detail() == "1 ruffle inside. You know enough now: tap the stitches to pin them."
  expect player.tab.texts(css(".turn")) == ["−1/6", "+1/6", "0"]
  expect player.tab.texts(css(".finding b"))
    == ["1 ruffle inside", "1 cup inside", "Nothing inside, or they cancel"]
}

test "stitches are dimmed as they grow unlikely, unless that's switched off" {
  player = known_oyster()
  (near, far) = (middle_of(at(-2, 0)) + Point { x: 0.5 }, middle_of(at(-4, 0)) + Point { x: 0.5 })
  (near_color, far_color) = (player.color_at(near), player.color_at(far))
  player.walk(the_seven())
  expect brightness(player.color_at(near)) < brightness(near_color)
  expect player.color_at(far) == far_color
  player.walk(ring(at(1, 1), 1.0))
  expect player.color_at(near) == near_color
  expect brightness(player.color_at(far)) < brightness(far_color) * 2 / 3
  player.tab.click("Dim the unlikely stitches")
  player.tab.reload()
  expect player.color_at(far) == far_color
}

test "a reading that the pins don't explain is pointed out" {
  player = known_oyster()
  player.walk(the_seven())
  player.walk(ring(at(1, 1), 1.0))
  player.pin(cup, at(4, 0))
  expect player.tab.count(css(".at-odds")) == 1
  expect player.tab.count(css(".notebook li:last-child .at-odds")) == 1
  expect player.detail() == "1 cup inside. Your pins don't explain every reading."
}

test "the last six steps can be walked, and then it's time to guess" {
  player =
    resuming(:acorn, SavedGame { seed: 1, paths: List.filled(19, Loop.round(at(0, 0)).path) })
  expect player.detail() == "Drag another loop, or tap a stitch to pin it."
  player.walk(ring(at(2, 0), 1.0))
  expect player.steps_left() == "0"
  expect player.detail()
    == "Nothing inside. The beetle can walk no further, so tap to pin your best guess."
}
