import test_tabs { css, wait }

import ../helpers { at }
import ../loops { Loop }
import ../plane { Point, middle_of }
import ../playing { Player, cup, known_oyster, oyster_after, resuming, ring, ruffle }
import ../saves { SavedGame }

with test_tabs

// The survey has gone round the cup this many times, and once round the ruffle.
fn after_walks(count: Int) -> Player { oyster_after(List.filled(count, cup) + [ruffle]) }

test "being sure in exactly par earns three stars, which a worse game doesn't take away" {
  player = after_walks(24)
  player.pin_and_relax()
  expect player.headline() == "Pinned down, beyond all doubt!" and player.stars() == 3
  expect player.tab.texts(css(".scorecard li"))[2] == "…in 150 steps or fewer (you took 150)"
  wait(1s)
  player.tab.click("Play again")
  expect player.steps_left() == "210"
  player.give_up()
  player.tab.reload()
  expect player.headline() == "Not this time: you found 0 of 2"
  player.tab.click("Patterns")
  expect player.tab.name_of(css(".book li:nth-child(3) .stars")) == "3 of 3 stars"
  expect player.tab.name_of(css(".book li:nth-child(2) .stars")) == "0 of 3 stars"
}

test "one walk over par earns two stars, and the next pattern follows" {
  player = after_walks(25)
  player.pin_and_relax()
  expect player.stars() == 2
  wait(1s)
  player.tab.click("Next pattern")
  expect player.tab.texts(css("h2")) == ["Find 2 cups"] and player.steps_left() == "300"
  expect player.tab.name_of(css("canvas")) == "The crochet chart"
}

test "a guess earns one star if it's right" {
  player = known_oyster()
  player.walk(ring(cup, 1.0))
  player.pin_and_relax()
  player.tab.click("Take the guess")
  expect player.headline() == "A lucky guess, but right!" and player.stars() == 1
}

test "a wrong pin loses, and the flattened fabric shows where the stitches were" {
  player = after_walks(1)
  player.pin_and_relax(ruffle_at: at(4, 0))
  player.tab.click("Give up")
  expect player.headline() == "Not this time: you found 1 of 2" and player.stars() == 0
  player.tab.type("How relaxed the fabric is", "0")
  wait(2s)
  blue = player.color_at(middle_of(cup) + Point { x: 0.65 })
  red = player.color_at(middle_of(ruffle) + Point { x: 0.65 })
  expect blue.b > 2 * blue.r and red.r > 2 * red.b
  wrong_pin = player.color_at(middle_of(at(4, 0)) + Point { y: -0.26 })
  expect wrong_pin.r > 2 * wrong_pin.b
}

// The seed is all that decides where a pattern's stitches are hidden.
test "a fabric that has been seen is never dealt again" {
  set_time_limit(120s)
  player = known_oyster()
  var seen: List<Int> = [player.saved_game().seed]
  for way_on in ["Play again", "Start afresh", "Next pattern", "Play again"] {
    for control in ["Relax the fabric", "Give up", way_on] {
      wait(1s)
      player.tab.click(control)
    }

    expect player.tab.is_visible("Relax the fabric") and not seen.has(player.saved_game().seed)
    seen.push(player.saved_game().seed)
  }
}

test "the next pattern is taken up where it was left, unless it's over" {
  set_time_limit(120s)
  is_over = each(false, true)
  player = resuming(:pod, SavedGame { seed: 5, paths: [Loop.round(cup).path], is_over })
  player.open(:oyster)
  for control in ["Relax the fabric", "Give up", "Next pattern"] {
    wait(1s)
    player.tab.click(control)
  }

  expect player.tab.texts(css("h2")) == ["Find 2 cups"]
    and (player.saved_game().seed != 5) == is_over
  expect player.steps_left() == if is_over { "300" } else { "294" }
}

test "after the last pattern, the only way on is to play it again" {
  set_time_limit(120s)
  player = resuming(:reef, SavedGame { seed: 7 })
  player.give_up()
  expect player.headline() == "Not this time: you found 0 of 4"
  expect player.tab.texts(css(".strip .actions button")) == ["Play again"]
  wait(900ms)
  expect player.tab.is_disabled("Play again")
  wait(100ms)
  player.tab.click("Play again")
  expect player.tab.texts(css("hgroup p")) == ["Piece 8 of 8 · Coral reef"]
  expect player.steps_left() == "520" and player.tab.texts(css("#arrangements")) == ["16,036,020"]
}
