import test_tabs { css, wait }

import ../helpers { at }
import ../playing {
  Player, another_tab, cup, dropped_words, known_oyster, oyster_after, resuming, ruffle,
  seven_words, sure_words, the_seven,
}
import ../saves { SavedGame }

with test_tabs

fn Player.expect_buttons_to_fit(self) {
  strip = @tab.bounding_box(css(".dock"))
  for box in @tab.bounding_boxes(css(".dock button")) {
    expect strip.x <= box.x and box.x + box.width <= strip.x + strip.width
    expect strip.y <= box.y and box.y + box.height <= strip.y + strip.height and box.height >= 44.0
  }

  expect not @tab.overflows_horizontally(css("html, .dock button"))
}

test "the buttons fit in their strip on a small touch screen, and the chart stays put" {
  set_time_limit(120s)
  (width, height) = each((320, 568), (360, 640), (740, 360))
  player = resuming(:oyster, SavedGame { seed: 3 }, has_touch_screen: true)
  player.tab.resize(width, height)
  chart = player.chart_box()
  player.expect_buttons_to_fit()
  player.touch(the_seven(), 1)
  player.tab.finger_up()
  player.expect_buttons_to_fit()
  expect player.chart_box() == chart
  player.tab.tap("Send the beetle")
  expect player.headline() == "The beetle is walking…" and player.chart_box() == chart
  player.expect_buttons_to_fit()
  wait(4s)
  player.tab.tap("Relax the fabric")
  player.tab.tap("Give up")
  expect player.is_over()
  player.expect_buttons_to_fit()
}

const split_words = "A loop has to stay in one piece, with no holes."

test "the words for a refused tap outlast a pin, but not an undo" {
  player = known_oyster()
  player.draw(the_seven())
  player.tap(at(0, 0))
  expect player.detail() == split_words
  player.type_keys("p")
  expect player.pin_counts() == ["1 of 1", "0 of 1"] and player.detail() == split_words
  player.tab.click("Undo")
  expect player.pin_counts() == ["0 of 1", "0 of 1"] and player.headline() == seven_words
  expect player.detail() == "Tap a stitch to take it in or leave it out."
}

test "a refused tap doesn't break a run of undos, but choosing a reading does" {
  player = oyster_after([cup])
  player.draw(the_seven())
  for _ in 0..3 { player.tab.click("Reverse") }
  player.tab.click("Undo")
  player.tap(at(0, 0))
  expect player.detail() == split_words and player.announcements() == ["1 move taken back."]
  player.tab.click("Undo")
  expect player.detail() != split_words and player.announcements() == ["2 moves taken back."]
  player.tap(at(0, 0))
  player.tab.click(css(".notebook button"))
  expect player.detail() == split_words and player.announcements().is_empty()
}

test "the words for a dropped move give way to why there's no suggestion" {
  player = oyster_after([cup, ruffle])
  player.miss_save(SavedGame { ..player.saved_game(), marks: [(cup, :pin(:cup))] })
  player.tap(at(0, 0))
  expect player.headline() == dropped_words
  player.type_keys("s")
  expect player.headline() == sure_words and player.pin_counts() == ["1 of 1", "0 of 1"]
}

test "a move that's heard from another tab ends the words for a refused tap, and not a dropped move's" {
  player = known_oyster()
  other = another_tab()
  player.draw(the_seven())
  player.tap(at(0, 0))
  expect player.detail() == split_words
  other.type_keys("p")
  expect player.headline() == seven_words and player.detail() != split_words
  player.miss_save(SavedGame { seed: 3 })
  player.tab.click("Reverse")
  other.tab.reload()
  other.type_keys("p")
  expect player.headline() == dropped_words and player.pin_counts() == ["1 of 1", "0 of 1"]
}
