// Asking the page for a suggestion, and what that costs.
import test_tabs { css, wait }

import ../helpers { at }
import ../loops { Loop }
import ../playing {
  Player, another_tab, cup, dropped_words, figure_of_eight, known_oyster, oyster_after, resuming,
  ring, ruffle, seven_words, sure_words, the_seven, untouched_words,
}
import ../saves { SavedGame }

with test_tabs

const star_question: List<Text> = [
  "Give up the third star?",
  "A game in which a suggestion has been shown earns two stars at most.",
]

const helped_words = "A suggestion was shown, so this game earns two stars at most."

fn Player.take_first_suggestion(self) {
  @tab.click("Suggest a loop")
  expect @question() == star_question
  @tab.click("Show a loop")
  wait(1s)
}

fn Player.win_in_twelve_steps(self) {
  for stitch in [at(1, 1), at(-1, 1)] { @walk(ring(stitch, 1.0)) }
  @pin_and_relax()
}

test "a suggestion waits like any loop, is the same on another piece, and costs the third star" {
  set_time_limit(180s)
  other = resuming(:oyster, SavedGame { seed: 4 })
  other.take_first_suggestion()
  path = other.saved_game().waiting else panic("no loop is waiting")
  other.tab.close()

  player = known_oyster()
  player.take_first_suggestion()
  expect player.saved_game().waiting == path and Loop.along(path).direction() == 1
  expect player.headline().starts_with("{path.size - 1} steps clockwise")
  expect player.steps_left() == "210" and player.forecast().size >= 2
  expect player.tab.texts(css(".stage [aria-live]"))[1]
    .starts_with("The suggested loop takes in: Row")
  player.tab.click("Clear")
  player.tab.reload()
  player.type_keys("s")
  expect player.question().is_empty() and player.saved_game().waiting == path
  player.type_keys("escape")
  player.win_in_twelve_steps()
  expect player.stars() == 2 and player.steps_left() == "198"
  expect player.tab.is_visible(helped_words)
  expect player.tab.stored(:local, "stars") == `[["oyster",2]]`

  wait(1s)
  player.tab.click("Play again")
  player.type_keys("s")
  expect player.question() == star_question
}

test "declining a suggestion keeps the third star, and a helped game doesn't take it away" {
  set_time_limit(180s)
  player = known_oyster()
  player.type_keys("s")
  if each(true, false) { player.tab.press("escape") } else { player.tab.click("Not now") }
  expect player.headline() == untouched_words
  wait(1s)
  player.win_in_twelve_steps()
  expect player.stars() == 3 and not player.tab.is_visible(helped_words)
  player.tab.close()

  helped = resuming(:oyster, SavedGame { seed: 3, is_helped: true })
  helped.win_in_twelve_steps()
  expect helped.stars() == 2 and helped.tab.stored(:local, "stars") == `[["oyster",3]]`
}

test "there's no suggestion over a waiting loop, in a drag, during a walk or after the game" {
  set_time_limit(120s)
  player = resuming(:oyster, SavedGame { seed: 3, is_helped: true })
  player.drag(the_seven())
  player.tab.press("s")
  player.tab.pointer_up()
  player.type_keys("s")
  player.draw(figure_of_eight())
  player.type_keys("s")
  expect player.tab.is_disabled("Suggest a loop")
  player.type_keys("escape")
  expect player.headline() == seven_words
  player.type_keys("enter s")
  expect player.headline() == "The beetle is walking…" and player.tab.is_disabled("Suggest a loop")
  wait(4s)

  // A refused line with nothing behind it is no obstacle.
  player.draw(figure_of_eight())
  player.type_keys("s")
  expect player.saved_game().waiting is not none
  player.type_keys("escape")
  player.give_up()
  player.type_keys("s")
  expect player.saved_game().waiting is none and not player.tab.is_visible("Suggest a loop")
}

test "when one arrangement fits, the page says so, and that costs no star" {
  player = oyster_after([cup, ruffle])
  player.tab.click("Suggest a loop")
  expect player.headline() == sure_words
  expect player.question().is_empty() and player.saved_game().waiting is none
  wait(1s)
  player.tap(at(4, 0))
  expect player.headline() == "Find 1 cup and 1 ruffle"
  for _ in 0..2 { player.tap(at(4, 0)) }
  player.pin_and_relax()
  expect player.stars() == 3
}

test "the last six steps get a loop around one stitch, and after them there are too few" {
  set_time_limit(120s)
  player = oyster_after(List.filled(34, at(0, 0)))
  expect player.steps_left() == "6" and player.tab.texts(css("#arrangements")) == ["1,260"]
  expect not player.tab.screen().contains("Too few steps")
  if each(true, false) {
    player.take_first_suggestion()
    expect player.headline() == "6 steps clockwise around 1 stitch"
    expect player.forecast() == ["−1/6 in 35", "0 in 1,190", "+1/6 in 35"]
    return
  }

  player.walk_anyway(ring(at(0, 0), 1.0))
  expect player.tab.is_visible("Too few steps are left to suggest a loop.")
  player.tab.click("Suggest a loop")
  expect player.headline() == "Too few steps are left to suggest a loop"
  expect player.question().is_empty() and player.saved_text().contains(`"is_helped":false`)
}

test "a yes to a suggestion does nothing if another tab has played meanwhile" {
  set_time_limit(120s)
  player = known_oyster()
  player.tab.click("Suggest a loop")
  if each(true, false) {
    another_tab().type_keys("down space enter")
  } else {
    player.miss_save(SavedGame { seed: 3, paths: [Loop.round(at(1, 1)).path] })
  }

  always(() => not player.tab.is_visible("Send the beetle"), () => player.tab.click("Show a loop"))
  wait(1s)
  expect player.steps_left() == "204" and player.saved_game().waiting is none
  player.walk(ring(at(-1, 1), 1.0))
  player.pin_and_relax()
  expect player.stars() == 3
}

test "once another tab has shown a suggestion, this one can't earn three stars, heard or not" {
  set_time_limit(120s)
  game = SavedGame {
    seed: 3,
    paths: [Loop.round(at(1, 1)).path],
    marks: [(at(1, 1), :pin(:cup)), (at(-1, 1), :pin(:ruffle))],
  }

  player = resuming(:oyster, game)
  if each(true, false) {
    other = another_tab()
    other.take_first_suggestion()
    other.tab.click("Clear")
    player.walk(ring(at(-1, 1), 1.0))
  } else {
    // It has missed the suggestion, and thinks that it's one click from three stars.
    player.walk(ring(at(-1, 1), 1.0))
    paths = game.paths + [Loop.round(at(-1, 1)).path]
    player.miss_save(SavedGame { ..game, paths, is_helped: true })
    player.tab.click("Relax the fabric")
    expect player.headline() == dropped_words
  }

  player.tab.click("Relax the fabric")
  expect player.stars() == 2 and player.tab.stored(:local, "stars") == `[["oyster",2]]`
}
