import test_tabs { css, wait }

import ./helpers { at }
import ./plane { Point }
import ./playing {
  brightness, cup, first_visit, known_oyster, oyster_after, ring, ruffle, seven_words, sure_words,
  the_seven, untouched_words,
}

with test_tabs

// A loop round the whole chart is sure to have the first pattern's one cup in it.
test "a walk is paid for, and its turn is noted once the beetle is back" {
  player = first_visit()
  player.draw(ring(at(0, 0), 4.9))
  player.tab.click("Send the beetle")
  player.tab.click("Walk anyway")
  wait(1s)
  expect player.steps_left() == "90" and player.tab.count(css(".notebook li")) == 0
  expect player.headline() == "The beetle is walking…"
  wait(3s)
  expect player.headline() == "The arrow turned 1/6 clockwise, with the walk"
  expect player.tab.texts(css(".finding > *")) == [
    "1 cup inside",
    "30 steps clockwise around 19 stitches",
    "From 19 arrangements to 19 Taught nothing",
  ]
  expect player.tab.attribute(css(".gauge .arrow"), "transform") == "rotate(60)"
}

test "a reversed walk reverses the sign, and an earlier reading can be shown again" {
  player = first_visit()
  player.walk_anyway(ring(at(0, 0), 4.9))
  player.walk_anyway(ring(at(0, 0), 4.9).reversed())
  expect player.tab.texts(css(".turn")) == ["−1/6", "+1/6"]
  expect player.tab.attribute(css("li:first-child .arrow"), "transform") == "rotate(-60)"
  expect player.tab.texts(css(".finding b")) == ["1 cup inside", "1 cup inside"]
  expect player.tab.texts(css(".gauge b")) == ["−1/6"]
  player.tab.click(css(".notebook li:last-child button"))
  expect player.tab.texts(css(".gauge b")) == ["+1/6"]
}

test "drawing the next loop doesn't lose a walk that's under way" {
  player = first_visit()
  player.draw(ring(at(0, 0), 4.9))
  player.tab.click("Send the beetle")
  player.tab.click("Walk anyway")
  player.walk(the_seven())
  expect player.tab.count(css(".notebook li")) == 2 and player.steps_left() == "72"
}

test "looking at a reading doesn't throw away the loop that's being planned" {
  player = first_visit()
  player.walk_anyway(ring(at(0, 0), 4.9))
  player.draw(the_seven())
  expect player.tab.count(css(".gauge")) == 0
  player.tab.click(css(".notebook button"))
  expect player.tab.texts(css(".gauge b")) == ["+1/6"]
  expect player.headline() == seven_words
  expect player.tab.texts(css(".allowance small")) == ["30 walked, par 70"]
  expect player.tab.attribute(css(".skein div"), "style") == "width: 75%;"
}

test "the arrow on the beetle's back ends up a sixth of a turn clockwise from straight up" {
  player = oyster_after([cup])
  player.tab.click(css(".notebook button"))
  beetle = Point { x: 1.3, y: 0.75 }
  is_white = [-30.0, -90.0, -150.0].map(degrees => {
    brightness(player.color_at(beetle + Point.at_angle(degrees.to_radians()) * 0.9))
      == 255 + 250 + 240
  })

  expect is_white == [true, false, false]
}

test "choosing a reading ends the words about a suggestion, and choosing it again puts it away" {
  player = known_oyster()
  for stitch in [cup, ruffle] { player.walk(ring(stitch, 1.0)) }
  player.type_keys("s")
  expect player.headline() == sure_words
  player.tab.click(css(".notebook li:last-child button"))
  expect player.headline() == "The arrow turned 1/6 clockwise, with the walk"
  expect player.tab.texts(css(".gauge b")) == ["+1/6"]
  player.tab.click(css(".notebook li:last-child button"))
  expect player.tab.count(css(".gauge")) == 0 and player.headline() == "Find 1 cup and 1 ruffle"
}

test "choosing a reading ends a walk at once" {
  player = known_oyster()
  player.walk(the_seven())
  player.draw(ring(cup, 1.0))
  player.tab.click("Send the beetle")
  wait(250ms)
  expect player.tab.count(css(".notebook li")) == 1
  expect player.tab.texts(css("#arrangements")) == ["912"]
  player.tab.click(css(".notebook button"))
  expect player.tab.texts(css(".turn")) == ["+1/6", "0"] and player.steps_left() == "186"
  expect player.tab.texts(css("#arrangements")) == ["6"]
  expect player.headline() == "The arrow came back unturned"
  expect player.tab.is_enabled("Relax the fabric")
}

test "leaving while the beetle walks keeps that reading with its own pattern" {
  player = first_visit()
  player.draw(ring(at(0, 0), 4.9))
  player.tab.click("Send the beetle")
  player.tab.click("Walk anyway")
  player.tab.click("Patterns")
  player.tab.click(css(".book button", showing: "Rose petal"))
  expect player.headline() == untouched_words and player.steps_left() == "150"
  player.tab.click("Patterns")
  player.tab.click(css(".book button", showing: "Acorn cap"))
  expect player.tab.texts(css(".turn")) == ["+1/6"]
}
