import test_tabs { css, wait }

import ./helpers { at }
import ./plane { Point, middle_of }
import ./playing { Player, known_oyster, line_through, resuming, the_seven }
import ./saves { SavedGame }

with test_tabs

fn Player.colors_across(self) -> List<Int> {
  [-4.0, -2.0, 0.5, 2.0, 4.0].map(x => @color_at(Point { x, y: 0.5 }).g)
}

test "the relaxed fabric can be turned over, but not drawn on or pinned" {
  player = known_oyster()
  player.tab.set_reduced_motion(true)
  player.give_up()
  before = player.colors_across()
  expect player.colors_across() == before
  player.draw(line_through([(0.0, 0.0), (2.0, 1.0), (4.0, 0.0)]))
  expect player.colors_across() != before
  player.draw(the_seven())
  player.tap(at(0, 0))
  expect not player.tab.is_visible("Send the beetle")
  expect player.pin_counts() == ["0 of 1", "0 of 1"]
}

test "the chart is the same wherever the stitches are hidden" {
  colors = [3, 4].map(seed => {
    player = resuming(:oyster, SavedGame { seed })
    [at(1, 1), at(-1, 1)].map(stitch => player.color_at(middle_of(stitch) + Point { x: 0.4 }))
  })

  expect colors[0] == colors[1]
}

test "the fabric rises, so that it has a height when it's seen from the side" {
  player = resuming(:acorn, SavedGame { seed: 1, is_over: true })
  wait(5s)
  for _ in 0..4 { player.tab.press_in(css("canvas"), "up") }
  expect [-0.6, 0.0, 0.6].all(y => player.color_at(Point { y }).a == 255)
  expect player.color_at(Point { y: 4.0 }).a == 0
}
