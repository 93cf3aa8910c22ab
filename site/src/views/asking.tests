// These are about the question before a walk, then before relaxing, and then before starting
// afresh. The one before a suggestion is in suggesting.tests.
import test_tabs { css, wait }

import ../grid { stitches_within }
import ../helpers { around, at }
import ../loops { Loop }
import ../playing {
  another_tab, cup, dropped_words, first_visit, known_oyster, resuming, ring, ruffle, the_seven,
}
import ../saves { SavedGame }
import ../survey { Mark }

with test_tabs

fn certain_question(turn: Str, steps: Int) -> List<Text> {
  [
    "Walk a loop that can teach nothing?",
    "The arrow is sure to come back with a turn of {turn}. The walk would cost {steps} steps.",
  ]
}

test "a loop that can teach nothing is asked about, even with the forecast off" {
  set_time_limit(120s)
  player = known_oyster()
  player.walk(the_seven())
  player.walk(ring(at(1, 1), 1.0))
  player.tab.click("Forecast the arrow's turn")
  wait(1s)
  player.draw(ring(at(4, 0), 1.0))
  saved = player.saved_text()
  player.tab.press("enter")
  expect player.question() == certain_question("0", 6)
  if each(true, false) { player.tab.press("escape") } else { player.tab.click("Not now") }
  expect player.question().is_empty() and player.saved_text() == saved
  expect player.headline() == "6 steps clockwise around 1 stitch" and player.steps_left() == "186"
  player.tab.click("Send the beetle")
  expect player.question() == certain_question("0", 6)
  player.tab.click("Walk anyway")
  wait(4s)
  expect player.steps_left() == "180" and player.tab.texts(css("#arrangements")) == ["6"]
  player.tab.reload()
  expect not player.tab.is_checked("Forecast the arrow's turn")
}

test "the question gives the turn for the way that the loop goes, and Enter alone isn't a yes" {
  player = resuming(:hat, SavedGame { seed: 2 })
  player.draw(ring(at(0, 0), 9.0).reversed())
  player.tab.press("enter")
  expect player.question() == certain_question("−6/6", 54)
  for _ in 0..4 { player.tab.press("enter") }
  expect player.steps_left() == "320"
}

test "a loop that can't be sent isn't asked about" {
  paths = List.filled(34, Loop.round(at(0, 0)).path)
  player = resuming(:oyster, SavedGame { seed: 3, paths, waiting: around(stitches_within(3)).path })
  player.type_keys("enter")
  expect player.question().is_empty() and player.detail() == "That's too far, with 6 steps left."
}

test "a yes to that walk does nothing if another tab has played meanwhile" {
  game = SavedGame { seed: 3, waiting: around(stitches_within(3)).path }
  (player, is_heard) = (resuming(:oyster, game), each(true, false))
  player.tab.click("Send the beetle")
  if is_heard {
    another_tab().type_keys("p")
  } else {
    player.miss_save(SavedGame { ..game, marks: [(at(0, 0), :pin(:cup))] })
  }

  player.tab.click("Walk anyway")
  wait(4s)
  expect player.steps_left() == "210" and (player.headline() == dropped_words) != is_heard
  expect player.pin_counts() == ["1 of 1", "0 of 1"]
}

fn guess_question(arrangements: Str, steps: Int) -> List<Text> {
  [
    "Relax on a guess?",
    "{arrangements} arrangements still fit, so a right guess earns only one star. You have {steps} steps left.",
  ]
}

test "the fabric can't be relaxed while the beetle walks, even with pins that it will prove right" {
  player = known_oyster()
  player.pin(cup, ruffle)
  player.walk(ring(cup, 1.0))
  player.draw(ring(ruffle, 1.0))
  player.tab.click("Send the beetle")
  wait(700ms)
  expect player.tab.is_disabled("Relax the fabric")
  player.tab.press("enter")
  wait(4s)
  expect not player.is_over() and player.tab.is_enabled("Relax the fabric")
}

test "relaxing without the right number of pins asks first" {
  player = known_oyster()
  player.tab.click("Relax the fabric")
  player.tab.click("Keep surveying")
  expect player.tab.name_of(css("canvas")) == "The crochet chart"
  player.give_up()
  expect player.tab.name_of(css("canvas")) == "The fabric in its real shape"
}

test "a pin too many isn't called enough, and is warned of before the one try" {
  set_time_limit(120s)
  player = known_oyster()
  player.pin(cup, ruffle)
  expect player.detail() == "Your pins are in. Relax the fabric when you're sure."
  player.tap(at(4, 0))
  expect player.tab.texts(css(".pin-count.over b")) == ["2 of 1"]
  expect player.detail() == "Drag another loop, or tap a stitch to pin it."
  player.tab.click("Relax the fabric")
  expect player.tab.name_of(css("canvas")) == "The crochet chart"
  player.tab.click("Give up")
  expect player.headline() == "Not this time: you had pins to spare"
}

test "the wrong number of pins is warned of before the readings that they don't explain" {
  paths = [cup, ruffle, at(4, 0)].map(stitch => Loop.round(stitch).path)
  player = resuming(:oyster, SavedGame { seed: 3, paths, marks: [(at(0, 0), Mark.pin(:cup))] })
  player.tab.click("Relax the fabric")
  expect player.question() == [
    "Give up and look?",
    "Your pins don't match the number of hidden stitches, so you can't win this piece.",
  ]
  player.tab.press("escape")
  wait(1s)
  for _ in 0..2 { player.tap(at(2, 0)) }
  player.tab.click("Relax the fabric")
  expect player.question()[1] == "Your pins don't explain 2 readings, so they can't win."
}

test "pins that don't explain a reading are warned of, and declining changes nothing" {
  set_time_limit(120s)
  player = known_oyster()
  player.pin_wrongly()
  if each(false, true) { player.tab.click("Dim the unlikely stitches") }
  player.walk(ring(cup, 1.0))
  before = (player.tab.screen(), player.saved_text())
  for is_escape in [true, false] {
    player.tab.click("Relax the fabric")
    expect player.question()
      == ["Give up and look?", "Your pins don't explain 1 reading, so they can't win."]
    if is_escape { player.tab.press("escape") } else { player.tab.click("Keep surveying") }
    wait(1s)
    expect (player.tab.screen(), player.saved_text()) == before and player.steps_left() == "204"
  }

  player.give_up()
  expect player.is_over() and player.stars() == 0
}

test "with nothing walked, right pins and wrong ones are asked the same question" {
  player = known_oyster()
  if each(true, false) { player.pin(cup, ruffle) } else { player.pin_wrongly() }
  player.tab.click("Relax the fabric")
  expect player.question() == guess_question("1,332", 210)
}

test "a guess is asked about, and pins that the notebook proves right aren't" {
  set_time_limit(180s)
  player = known_oyster()
  player.pin(cup, ruffle)
  if each(false, true) { player.tab.click("Dim the unlikely stitches") }
  player.walk(ring(cup, 1.0))
  player.tab.click("Relax the fabric")
  expect player.question() == guess_question("36", 204)
  if each(true, false) {
    player.tab.click("Take the guess")
    expect player.stars() == 1
    return
  }

  player.tab.click("Keep surveying")
  wait(1s)
  player.walk(ring(ruffle, 1.0))
  player.tab.click("Relax the fabric")
  expect player.question().is_empty() and player.stars() == 3 and player.steps_left() == "198"
}

test "a yes to a guess does nothing if another tab has played meanwhile" {
  player = known_oyster()
  player.pin(cup, ruffle)
  player.tab.click("Relax the fabric")
  another_tab().type_keys("space enter")
  player.tab.click("Take the guess")
  expect not player.is_over() and player.steps_left() == "204"
}

test "starting afresh asks nothing in an untouched game" {
  player = known_oyster()
  player.tab.click("Start afresh")
  expect player.question().is_empty() and player.saved_game().seed != 3
}

test "starting afresh asks before it throws work away" {
  player = first_visit()
  player.walk(the_seven())
  player.tab.click("Start afresh")
  player.tab.click("Cancel")
  expect player.steps_left() == "102"
  player.tab.click("Start afresh")
  player.tab.click("Unravel")
  expect player.steps_left() == "120" and player.tab.count(css(".notebook li")) == 0
}

test "a yes to unraveling is dropped if another tab has walked unheard" {
  player = known_oyster()
  player.tap(at(0, 0))
  player.tab.click("Start afresh")
  expect player.question()[0] == "Unravel this piece?"
  player.miss_save(SavedGame { ..player.saved_game(), paths: [Loop.round(cup).path] })
  player.tab.click("Unravel")
  expect player.headline() == dropped_words and player.pin_counts() == ["1 of 1", "0 of 1"]
  expect player.tab.texts(css(".turn")) == ["+1/6"] and player.steps_left() == "204"
}

test "a yes doesn't end or unravel a game that another tab began while the question was up" {
  set_time_limit(120s)
  (question, answer) = each(("Relax the fabric", "Give up"), ("Start afresh", "Unravel"))
  (first, second) = (known_oyster(), known_oyster())
  first.type_keys("p")
  first.tab.click(question)
  second.tab.click("Start afresh")
  second.tab.click("Unravel")
  second.type_keys("space enter")
  first.tab.click(answer)
  for player in [first, second] {
    expect player.steps_left() == "204" and player.tab.is_visible("Relax the fabric")
  }
}

test "the buttons that end a game are busy while they ask" {
  player = known_oyster()
  player.tap(at(0, 0))
  player.tab.click(each("Relax the fabric", "Start afresh"))
  expect player.tab.count(css("button[aria-busy=true]")) == 1
  player.tab.press("escape")
  expect player.tab.count(css("button[aria-busy=true]")) == 0
}
