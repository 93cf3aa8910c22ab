// Which moves put each message away, as the page shows it.
import test_tabs { css, wait }

import ./helpers { at }
import ./loops { Loop }
import ./playing {
  another_tab, cup, dropped_words, first_visit, known_oyster, oyster_after, ring, ruffle,
  seven_words, sure_words, the_seven,
}
import ./saves { SavedGame }
import ./survey { Mark }

with test_tabs

const split_words = "A loop has to stay in one piece, with no holes."

test "the words for a refused tap outlast a pin, but not an undo" {
  player = known_oyster()
  player.draw(the_seven())
  player.tap(at(0, 0))
  expect player.detail() == split_words
  player.type_keys("p")
  expect player.pin_counts() == ["1 of 1", "0 of 1"] and player.detail() == split_words
  player.tab.click("Undo")
  expect player.pin_counts() == ["0 of 1", "0 of 1"] and player.headline() == seven_words
  expect player.detail() == "Tap a stitch to take it in or leave it out."
}

test "a refused tap doesn't break a run of undos, but choosing a reading does" {
  player = oyster_after([cup])
  player.draw(the_seven())
  for _ in 0..3 { player.tab.click("Reverse") }
  player.tab.click("Undo")
  player.tap(at(0, 0))
  expect player.detail() == split_words and player.announcements() == ["1 move taken back."]
  player.tab.click("Undo")
  expect player.detail() != split_words and player.announcements() == ["2 moves taken back."]
  player.tap(at(0, 0))
  player.tab.click(css(".notebook button"))
  expect player.detail() == split_words and player.announcements().is_empty()
}

test "a new line isn't blamed for a tap that was turned down" {
  player = first_visit()
  player.draw(the_seven())
  player.tap(at(0, 0))
  player.drag(ring(at(2, 0), 1.0))
  expect player.detail() == "Let go to close the loop."
}

type Change = reshape | reverse | clear_and_remake | draw | begin_to_draw

test "once the loop has changed in any way, a refused tap has left no trace" {
  set_time_limit(240s)
  change = each(Change.all)
  screens = [false, true].map(is_refused => {
    player = known_oyster()
    player.draw(the_seven())
    if is_refused { player.tap(at(0, 0)) }
    expect player.tab.count(css(".strip .trouble")) == Int(is_refused)
    match change {
      :reshape => player.tap(at(4, 0))
      :reverse => player.type_keys("r")
      :clear_and_remake => player.type_keys("escape space")
      :draw => player.draw(ring(at(2, 0), 1.0))
      :begin_to_draw => player.drag(ring(at(2, 0), 1.0))
    }

    screen = player.tab.screen()
    player.tab.close()
    screen
  })

  expect screens[0] == screens[1]
}

test "a move that's dropped is explained, until the next move" {
  player = known_oyster()
  player.miss_save(SavedGame { seed: 3, paths: [Loop.round(at(1, 1)).path] })
  player.tap(at(0, 0))
  wait(1m)
  player.tab.click(css(".notebook button"))
  player.tab.click("Relax the fabric")
  player.tab.press("escape")
  expect player.headline() == dropped_words and player.steps_left() == "204"
  expect player.pin_counts() == ["0 of 1", "0 of 1"]
  wait(1s)
  player.tap(at(0, 0))
  expect player.pin_counts() == ["1 of 1", "0 of 1"]
  expect not player.tab.screen().contains("another tab")
}

type NextMove = reshape | refused_tap | reverse | draw | begin_to_draw

test "any move puts that message away, and hearing of another tab's doesn't bring it up" {
  set_time_limit(180s)
  player = known_oyster()
  another_tab().type_keys("space")
  expect player.headline() == "6 steps clockwise around 1 stitch"
  for i, move in NextMove.all {
    marks = [(at(2 * i - 4, 0), Mark.cross)]
    player.miss_save(SavedGame { seed: 3, marks, waiting: Loop.round(at(0, 0)).path })
    player.tab.click("Reverse")
    expect player.headline() == dropped_words
    expect player.detail() == "6 steps clockwise around 1 stitch"
    match move {
      :reshape => player.tap(at(2, 0))
      :refused_tap => player.tap(at(4, 0))  // It would be an island.
      :reverse => player.tab.click("Reverse")
      :draw => player.draw(ring(at(2, 0), 1.0))
      :begin_to_draw => player.drag(ring(at(2, 0), 1.0))
    }

    expect not player.tab.screen().contains("another tab")
    wait(1s)
  }
}

test "the words for a dropped move give way to why there's no suggestion" {
  player = oyster_after([cup, ruffle])
  player.miss_save(SavedGame { ..player.saved_game(), marks: [(cup, :pin(:cup))] })
  player.tap(at(0, 0))
  expect player.headline() == dropped_words
  player.type_keys("s")
  expect player.headline() == sure_words and player.pin_counts() == ["1 of 1", "0 of 1"]
}

test "a move that's heard from another tab ends the words for a refused tap, and not a dropped move's" {
  player = known_oyster()
  other = another_tab()
  player.draw(the_seven())
  player.tap(at(0, 0))
  expect player.detail() == split_words
  other.type_keys("p")
  expect player.headline() == seven_words and player.detail() != split_words
  player.miss_save(SavedGame { seed: 3 })
  player.tab.click("Reverse")
  other.tab.reload()
  other.type_keys("p")
  expect player.headline() == dropped_words and player.pin_counts() == ["1 of 1", "0 of 1"]
}
