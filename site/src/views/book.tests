import test_tabs { css }

import ../helpers { at }
import ../patterns { Pattern }
import ../playing { first_visit, ring, seven_words, the_seven }

with test_tabs

test "a game outlasts a reload and a look at another pattern" {
  player = first_visit()
  player.walk(the_seven())
  notebook = player.tab.texts(css(".notebook li"))
  player.tab.click("Patterns")
  player.tab.click(css(".book button", showing: "Coral reef"))
  player.tab.reload()
  expect player.tab.texts(css("h2")) == ["Find 2 cups and 2 ruffles"]
  expect player.steps_left() == "520" and player.tab.count(css(".notebook li")) == 0
  player.tab.click("Patterns")
  expect player.tab.count(css(".book .badge")) == 1
  player.tab.click(css(".book button", showing: "Under way"))
  expect player.steps_left() == "102" and player.tab.texts(css(".notebook li")) == notebook
}

test "starting afresh asks before it throws work away" {
  player = first_visit()
  player.walk(the_seven())
  player.tab.click("Start afresh")
  player.tab.click("Cancel")
  expect player.steps_left() == "102"
  player.tab.click("Start afresh")
  player.tab.click("Unravel")
  expect player.steps_left() == "120" and player.tab.count(css(".notebook li")) == 0
}

test "two tabs share one allowance" {
  (first, second) = (first_visit(), first_visit())
  first.walk(the_seven())
  second.walk_anyway(the_seven())  // It knows the reading from the first tab.
  expect first.steps_left() == "84" and second.steps_left() == "84"
  expect first.tab.texts(css(".notebook li")) == second.tab.texts(css(".notebook li"))
}

test "saved text that can't be read gives a new game" {
  player = first_visit()
  player.tab.store(:local, "workbasket", "a ball of wool")
  player.tab.reload()
  player.walk(ring(at(0, 0), 1.0))
  expect player.steps_left() == "114"
}

test "a double click on a pattern opens it, and pins nothing" {
  player = first_visit()
  player.tab.click("Patterns")
  player.tab.double_click(css(".book button", showing: "Rose petal"))
  expect player.tab.texts(css("h2")) == ["Find 1 ruffle"]
  expect player.pin_counts() == ["0 of 1"]
}

test "a loop that's waiting to be sent outlasts a look at another pattern" {
  player = first_visit()
  player.draw(the_seven())
  for pattern in [Pattern.petal, :acorn] { player.open(pattern) }
  expect player.headline() == seven_words
}
