import test_tabs { css }

import ../patterns { Pattern }
import ../playing { first_visit, seven_words, the_seven }

with test_tabs

test "a game outlasts a reload and a look at another pattern" {
  player = first_visit()
  player.walk(the_seven())
  notebook = player.tab.texts(css(".notebook li"))
  player.tab.click("Patterns")
  player.tab.click(css(".book button", showing: "Coral reef"))
  player.tab.reload()
  expect player.tab.texts(css("h2")) == ["Find 2 cups and 2 ruffles"]
  expect player.steps_left() == "520" and player.tab.count(css(".notebook li")) == 0
  player.tab.click("Patterns")
  expect player.tab.count(css(".book .badge")) == 1
  player.tab.click(css(".book button", showing: "Under way"))
  expect player.steps_left() == "102" and player.tab.texts(css(".notebook li")) == notebook
}

test "a loop that's waiting to be sent outlasts a look at another pattern" {
  player = first_visit()
  player.draw(the_seven())
  for pattern in [Pattern.petal, :acorn] { player.open(pattern) }
  expect player.headline() == seven_words
}
