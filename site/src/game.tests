import test_tabs { css, wait }

import ./helpers { at }
import ./plane { Point, middle_of }
import ./playing { figure_of_eight, first_visit, known_oyster, ring, the_seven }

with test_tabs

test "with a loop waiting, nothing spends steps but sending it, and that's paid for once" {
  set_time_limit(120s)
  player = known_oyster()
  player.walk(ring(at(0, 0), 1.0))
  player.type_keys("space right space r left up down p p")
  player.tap(at(1, 1))
  for control in ["Reverse", css(".notebook button"), "Dim the unlikely stitches", "How to play"] {
    player.tab.click(control)
  }

  player.tab.click("Close")
  wait(10s)
  expect player.steps_left() == "204"
    and player.headline() == "12 steps clockwise around 3 stitches"
  player.type_keys("enter enter")
  wait(4s)
  expect player.steps_left() == "192"
  player.draw(figure_of_eight())
  player.type_keys("enter escape space escape enter space")
  player.tab.click("Clear")
  expect player.steps_left() == "192" and player.tab.count(css(".notebook li")) == 2
}

test "taps put in a cup's pin, a ruffle's and a cross, and then take it out" {
  player = known_oyster()
  head = middle_of(at(2, 0)) + Point { y: -0.38 }
  bare = player.color_at(head)
  player.tap(at(2, 0))
  expect player.pin_counts() == ["1 of 1", "0 of 1"]
  expect player.color_at(head).b > 200 and player.color_at(head).r < 60
  player.tap(at(2, 0))
  player.tab.reload()
  expect player.pin_counts() == ["0 of 1", "1 of 1"]
  expect player.color_at(head).r > 200 and player.color_at(head).b < 60
  player.tap(at(2, 0))
  expect player.pin_counts() == ["0 of 1", "0 of 1"]
  player.tap(at(2, 0))
  player.tap(at(8, 0))
  expect player.color_at(head) == bare and player.steps_left() == "210"
  expect player.pin_counts() == ["0 of 1", "0 of 1"]
}

test "a loop that's longer than the steps that are left can't be sent" {
  set_time_limit(120s)
  player = first_visit()
  for _ in 0..3 { player.walk_anyway(ring(at(0, 0), 4.9)) }
  player.walk(the_seven())
  player.draw(the_seven())
  expect player.detail() == "That's too far, with 12 steps left."
  expect player.tab.is_disabled("Send the beetle")
}
