import test_tabs { css, wait }

import ../helpers { at }
import ../loops { Loop }
import ../playing {
  Player, another_tab, cup, dropped_words, known_oyster, oyster_after, resuming, ring, ruffle,
  seven_words, sure_words, the_seven,
}
import ../saves { SavedGame }
import ../survey { Mark }

with test_tabs

fn guess_question(arrangements: Str, steps: Int) -> List<Text> {
  [
    "Relax on a guess?",
    "{arrangements} arrangements still fit, so a right guess earns only one star. You have {steps} steps left.",
  ]
}

test "the fabric can't be relaxed while the beetle walks, even with pins that it will prove right" {
  player = known_oyster()
  player.pin(cup, ruffle)
  player.walk(ring(cup, 1.0))
  player.draw(ring(ruffle, 1.0))
  player.tab.click("Send the beetle")
  wait(700ms)
  expect player.tab.is_disabled("Relax the fabric")
  player.tab.press("enter")
  wait(4s)
  expect not player.is_over() and player.tab.is_enabled("Relax the fabric")
}

test "pins that don't explain a reading are warned of, and declining changes nothing" {
  set_time_limit(120s)
  player = known_oyster()
  player.pin_wrongly()
  if each(false, true) { player.tab.click("Dim the unlikely stitches") }
  player.walk(ring(cup, 1.0))
  before = (player.tab.screen(), player.saved_text())
  for is_escape in [true, false] {
    player.tab.click("Relax the fabric")
    expect player.question()
      == ["Give up and look?", "Your pins don't explain 1 reading, so they can't win."]
    if is_escape { player.tab.press("escape") } else { player.tab.click("Keep surveying") }
    wait(1s)
    expect (player.tab.screen(), player.saved_text()) == before and player.steps_left() == "204"
  }

  player.give_up()
  expect player.is_over() and player.stars() == 0
}

test "with nothing walked, right pins and wrong ones are asked the same question" {
  player = known_oyster()
  if each(true, false) { player.pin(cup, ruffle) } else { player.pin_wrongly() }
  player.tab.click("Relax the fabric")
  expect player.question() == guess_question("1,332", 210)
}

test "a guess is asked about, and pins that the notebook proves right aren't" {
  set_time_limit(180s)
  player = known_oyster()
  player.pin(cup, ruffle)
  if each(false, true) { player.tab.click("Dim the unlikely stitches") }
  player.walk(ring(cup, 1.0))
  player.tab.click("Relax the fabric")
  expect player.question() == guess_question("36", 204)
  if each(true, false) {
    player.tab.click("Take the guess")
    expect player.stars() == 1
    return
  }

  player.tab.click("Keep surveying")
  wait(1s)
  player.walk(ring(ruffle, 1.0))
  player.tab.click("Relax the fabric")
  expect player.question().is_empty() and player.stars() == 3 and player.steps_left() == "198"
}

test "the wrong number of pins is warned of before the readings that they don't explain" {
  paths = [cup, ruffle, at(4, 0)].map(stitch => Loop.round(stitch).path)
  player = resuming(:oyster, SavedGame { seed: 3, paths, marks: [(at(0, 0), Mark.pin(:cup))] })
  player.tab.click("Relax the fabric")
  expect player.question() == [
    "Give up and look?",
    "Your pins don't match the number of hidden stitches, so you can't win this piece.",
  ]
  player.tab.press("escape")
  wait(1s)
  for _ in 0..2 { player.tap(at(2, 0)) }
  player.tab.click("Relax the fabric")
  expect player.question()[1] == "Your pins don't explain 2 readings, so they can't win."
}

test "a yes to a guess does nothing if another tab has played meanwhile" {
  player = known_oyster()
  player.pin(cup, ruffle)
  player.tab.click("Relax the fabric")
  another_tab().type_keys("space enter")
  player.tab.click("Take the guess")
  expect not player.is_over() and player.steps_left() == "204"
}

fn Player.expect_buttons_to_fit(self) {
  strip = @tab.bounding_box(css(".dock"))
  for box in @tab.bounding_boxes(css(".dock button")) {
    expect strip.x <= box.x and box.x + box.width <= strip.x + strip.width
    expect strip.y <= box.y and box.y + box.height <= strip.y + strip.height and box.height >= 44.0
  }

  expect not @tab.overflows_horizontally(css("html, .dock button"))
}

test "the buttons fit in their strip on a small touch screen, and the chart stays put" {
  set_time_limit(120s)
  (width, height) = each((320, 568), (360, 640), (740, 360))
  player = resuming(:oyster, SavedGame { seed: 3 }, has_touch_screen: true)
  player.tab.resize(width, height)
  chart = player.chart_box()
  player.expect_buttons_to_fit()
  player.touch(the_seven(), 1)
  player.tab.finger_up()
  player.expect_buttons_to_fit()
  expect player.chart_box() == chart
  player.tab.tap("Send the beetle")
  expect player.headline() == "The beetle is walking…" and player.chart_box() == chart
  player.expect_buttons_to_fit()
  wait(4s)
  player.tab.tap("Relax the fabric")
  player.tab.tap("Give up")
  expect player.is_over()
  player.expect_buttons_to_fit()
}

const split_words = "A loop has to stay in one piece, with no holes."

test "the words for a refused tap outlast a pin, but not an undo" {
  player = known_oyster()
  player.draw(the_seven())
  player.tap(at(0, 0))
  expect player.detail() == split_words
  player.type_keys("p")
  expect player.pin_counts() == ["1 of 1", "0 of 1"] and player.detail() == split_words
  player.tab.click("Undo")
  expect player.pin_counts() == ["0 of 1", "0 of 1"] and player.headline() == seven_words
  expect player.detail() == "Tap a stitch to take it in or leave it out."
}

test "a refused tap doesn't break a run of undos, but choosing a reading does" {
  player = oyster_after([cup])
  player.draw(the_seven())
  for _ in 0..3 { player.tab.click("Reverse") }
  player.tab.click("Undo")
  player.tap(at(0, 0))
  expect player.detail() == split_words and player.announcements() == ["1 move taken back."]
  player.tab.click("Undo")
  expect player.detail() != split_words and player.announcements() == ["2 moves taken back."]
  player.tap(at(0, 0))
  player.tab.click(css(".notebook button"))
  expect player.detail() == split_words and player.announcements().is_empty()
}

test "the words for a dropped move give way to why there's no suggestion" {
  player = oyster_after([cup, ruffle])
  player.miss_save(SavedGame { ..player.saved_game(), marks: [(cup, :pin(:cup))] })
  player.tap(at(0, 0))
  expect player.headline() == dropped_words
  player.type_keys("s")
  expect player.headline() == sure_words and player.pin_counts() == ["1 of 1", "0 of 1"]
}

test "a move that's heard from another tab ends the words for a refused tap, and not a dropped move's" {
  player = known_oyster()
  other = another_tab()
  player.draw(the_seven())
  player.tap(at(0, 0))
  expect player.detail() == split_words
  other.type_keys("p")
  expect player.headline() == seven_words and player.detail() != split_words
  player.miss_save(SavedGame { seed: 3 })
  player.tab.click("Reverse")
  other.tab.reload()
  other.type_keys("p")
  expect player.headline() == dropped_words and player.pin_counts() == ["1 of 1", "0 of 1"]
}
