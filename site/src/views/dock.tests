import test_tabs { css, wait }

import ../grid { Stitch }
import ../helpers { at }
import ../playing { Player, known_oyster, ring }

with test_tabs

const cup = at(1, 1)

fn pinned(cup_at: Stitch, ruffle_at: Stitch) -> Player {
  player = known_oyster()
  for stitch in [cup_at, ruffle_at, ruffle_at] { player.tap(stitch) }
  player
}

fn wrongly_pinned() -> Player { pinned(at(0, 0), at(2, 0)) }

fn Player.question(self) -> List<Text> { @tab.texts(css("dialog :is(h2, p)")) }
fn Player.is_over(self) -> Bool { @tab.count(css(".scorecard")) == 1 }

test "a second click where the beetle was sent doesn't end the game" {
  set_time_limit(120s)
  is_still = each(false, true)
  player = wrongly_pinned()
  player.tab.set_reduced_motion(is_still)
  player.draw(ring(cup, 1.0))
  place = player.place_in_window("Send the beetle")
  player.press_at(place, false)
  wait(700ms)
  player.press_at(place, false)
  wait(4s)
  expect not player.is_over()

  // With reduced motion there's no walk to wait for.
  expect player.question().is_empty() != is_still
  expect player.tab.texts(css(".turn")) == ["+1/6"] and player.steps_left() == "204"
}
