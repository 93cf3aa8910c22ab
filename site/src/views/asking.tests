import test_tabs { css, open_tab, wait }

import ../grid { stitches_within }
import ../helpers { around, at }
import ../loops { Loop }
import ../playing { Player, dropped_words, known_oyster, resuming, ring }
import ../saves { SavedGame }

with test_tabs

fn certain_question(turn: Str, steps: Int) -> List<Text> {
  [
    "Walk a loop that can teach nothing?",
    "The arrow is sure to come back with a turn of {turn}. The walk would cost {steps} steps.",
  ]
}

test "a loop that can teach nothing is asked about, even with the forecast off" {
  set_time_limit(120s)
  player = known_oyster()
  player.walk(ring(at(0, 0), 2.6))
  player.walk(ring(at(1, 1), 1.0))
  player.tab.click("Forecast the arrow's turn")
  wait(1s)
  player.draw(ring(at(4, 0), 1.0))
  saved = player.saved_text()
  player.tab.press("enter")
  expect player.question() == certain_question("0", 6)
  if each(true, false) { player.tab.press("escape") } else { player.tab.click("Not now") }
  expect player.question().is_empty() and player.saved_text() == saved
  expect player.headline() == "6 steps clockwise around 1 stitch" and player.steps_left() == "186"
  player.tab.click("Send the beetle")
  expect player.question() == certain_question("0", 6)
  player.tab.click("Walk anyway")
  wait(4s)
  expect player.steps_left() == "180" and player.tab.texts(css("#arrangements")) == ["6"]
  player.tab.reload()
  expect not player.tab.is_checked("Forecast the arrow's turn")
}

test "the question gives the turn for the way that the loop goes, and Enter alone isn't a yes" {
  player = resuming(:hat, SavedGame { seed: 2 })
  player.draw(ring(at(0, 0), 9.0).reversed())
  player.tab.press("enter")
  expect player.question() == certain_question("−6/6", 54)
  for _ in 0..4 { player.tab.press("enter") }
  expect player.steps_left() == "320"
}

test "a loop that can't be sent isn't asked about" {
  paths = List.filled(34, Loop.round(at(0, 0)).path)
  player = resuming(:oyster, SavedGame { seed: 3, paths, waiting: around(stitches_within(3)).path })
  player.type_keys("enter")
  expect player.question().is_empty() and player.detail() == "That's too far, with 6 steps left."
}

test "a yes to that walk does nothing if another tab has played meanwhile" {
  game = SavedGame { seed: 3, waiting: around(stitches_within(3)).path }
  (player, is_heard) = (resuming(:oyster, game), each(true, false))
  player.tab.click("Send the beetle")
  if is_heard {
    Player { tab: open_tab("/"), rounds: 3 }.type_keys("p")
  } else {
    player.miss_save(SavedGame { ..game, marks: [(at(0, 0), :pin(:cup))] })
  }

  player.tab.click("Walk anyway")
  wait(4s)
  expect player.steps_left() == "210" and (player.headline() == dropped_words) != is_heard
  expect player.tab.texts(css(".pin-count b")) == ["1 of 1", "0 of 1"]
}
