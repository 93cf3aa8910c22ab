import test_tabs { css, wait }

import ./helpers { at }
import ./plane { Point, middle_of }
import ./playing { Player, cup, known_oyster, line_through, resuming, ruffle, the_seven }
import ./saves { SavedGame }

with test_tabs

fn Player.colors_across(self) -> List<Int> {
  [-4.0, -2.0, 0.5, 2.0, 4.0].map(x => @color_at(Point { x, y: 0.5 }).g)
}

test "relaxing without the right number of pins asks first" {
  player = known_oyster()
  player.tab.click("Relax the fabric")
  player.tab.click("Keep surveying")
  expect player.tab.name_of(css("canvas")) == "The crochet chart"
  player.give_up()
  expect player.tab.name_of(css("canvas")) == "The fabric in its real shape"
}

test "a pin too many isn't called enough, and is warned of before the one try" {
  set_time_limit(120s)
  player = known_oyster()
  player.pin(cup, ruffle)
  expect player.detail() == "Your pins are in. Relax the fabric when you're sure."
  player.tap(at(4, 0))
  expect player.tab.texts(css(".pin-count.over b")) == ["2 of 1"]
  expect player.detail() == "Drag another loop, or tap a stitch to pin it."
  player.tab.click("Relax the fabric")
  expect player.tab.name_of(css("canvas")) == "The crochet chart"
  player.tab.click("Give up")
  expect player.headline() == "Not this time: you had pins to spare"
}

test "the relaxed fabric can be turned over, but not drawn on or pinned" {
  player = known_oyster()
  player.tab.set_reduced_motion(true)
  player.give_up()
  before = player.colors_across()
  expect player.colors_across() == before
  player.draw(line_through([(0.0, 0.0), (2.0, 1.0), (4.0, 0.0)]))
  expect player.colors_across() != before
  player.draw(the_seven())
  player.tap(at(0, 0))
  expect not player.tab.is_visible("Send the beetle")
  expect player.pin_counts() == ["0 of 1", "0 of 1"]
}

test "the chart is the same wherever the stitches are hidden" {
  colors = [3, 4].map(seed => {
    player = resuming(:oyster, SavedGame { seed })
    [at(1, 1), at(-1, 1)].map(stitch => player.color_at(middle_of(stitch) + Point { x: 0.4 }))
  })

  expect colors[0] == colors[1]
}

test "the fabric rises, so that it has a height when it's seen from the side" {
  player = resuming(:acorn, SavedGame { seed: 1, is_over: true })
  wait(5s)
  for _ in 0..4 { player.tab.press_in(css("canvas"), "up") }
  expect [-0.6, 0.0, 0.6].all(y => player.color_at(Point { y }).a == 255)
  expect player.color_at(Point { y: 4.0 }).a == 0
}
