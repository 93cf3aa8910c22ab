import test_tabs { css, wait }

import ./helpers { at }
import ./loops { Loop }
import ./patterns { Pattern }
import ./playing {
  Player, another_tab, cup, dropped_words, first_visit, known_oyster, resuming, ring, ruffle,
  the_seven,
}
import ./saves { SavedGame }
import ./survey { Mark }

with test_tabs

// The cursor starts in the middle, so each of these moves to one stitch of the row below that.
table Spot | keys: Str    | turn: Int {
  cup      | "down"       | 1
  ruffle   | "down left"  | -1
  regular  | "down right" | 0
}

type Move = walk(Spot, is_reversed: Bool) | mark(Spot) | reload | look_elsewhere | change_tab

// Puts the cursor back in the middle first, by tapping the border.
fn Player.go_to(self, spot: Spot) {
  @tap(at(8, 0))
  @type_keys(spot.keys)
}

fn play_beside_a_tally(moves: [Move]) {
  players = [known_oyster(), another_tab()]
  for player in players { player.tab.set_reduced_motion(true) }
  var active = 0, turns = List<Text>(), taps = [0, 0, 0], read = Set<Spot>()
  for move in moves {
    player = players[active]
    match move {
      :walk(spot, is_reversed) => {
        player.go_to(spot)
        player.type_keys(if is_reversed { "space r enter" } else { "space enter" })
        is_known = read.has(spot) or (read.has(:cup) and read.has(:ruffle))
        if is_known { player.tab.click("Walk anyway") }
        read.add(spot)
        turns.insert(0, ["−1/6", "0", "+1/6"][1 + if is_reversed { -spot.turn } else { spot.turn }])
      }
      :mark(spot) => {
        player.go_to(spot)
        player.type_keys("p")
        taps[Int(spot)] += 1
      }
      :reload => player.tab.reload()
      :look_elsewhere => for pattern in [Pattern.acorn, :oyster] { player.open(pattern) }
      :change_tab => active = 1 - active
    }

    pins = [1, 2].map(kind => "{taps.count(count => count % 4 == kind)} of 1")
    for each_player in players {
      expect each_player.steps_left() == "{210 - 6 * turns.size}"
      expect each_player.tab.texts(css(".turn")) == turns
      expect each_player.pin_counts() == pins
    }
  }
}

// A run takes seconds in Chromium, so the moves are chosen by hand and not generated.
test "two tabs keep to a plain tally of steps, readings and pins, as they take turns" {
  set_time_limit(240s)
  play_beside_a_tally([
    :walk(:cup, true),
    :mark(:cup),
    :reload,
    :change_tab,
    :mark(:ruffle),
    :walk(:ruffle, false),
    :look_elsewhere,
    :change_tab,
    :mark(:ruffle),
    :mark(:regular),
    :walk(:regular, false),
    :look_elsewhere,
    :change_tab,
    :walk(:ruffle, true),
    :mark(:cup),
    :mark(:cup),
    :reload,
    :mark(:cup),
    :reload,
  ])
}

type Attempt = pin | walk | reopen | give_up

test "a tab that missed a save doesn't give back its steps, or a second try" {
  set_time_limit(240s)
  player = known_oyster()
  player.tab.set_reduced_motion(true)
  (is_over, attempt) = (each(false, true), each(Attempt.all))
  player.miss_save(SavedGame { seed: 3, paths: [Loop.round(at(1, 1)).path], is_over })
  match attempt {
    :pin => player.type_keys("p")
    :walk => player.type_keys("space enter")
    :reopen => player.open(:oyster)
    :give_up => player.give_up()
  }

  // Opening a pattern drops nothing.
  expect (player.headline() == dropped_words) == (attempt != :reopen)
  for _ in 0..2 {
    expect player.steps_left() == "204" and player.tab.texts(css(".turn")) == ["+1/6"]
    expect player.tab.is_visible("Play again") == is_over
    player.tab.reload()
  }
}

test "going on to a pattern that another tab has begun isn't a dropped move" {
  player = resuming(:petal, SavedGame { seed: 1, is_over: true })
  player.miss_save(SavedGame { seed: 3, paths: [Loop.round(at(1, 1)).path] })
  player.tab.click("Next pattern")
  expect player.steps_left() == "204" and player.headline() == "Find 1 cup and 1 ruffle"
}

test "steps stay spent while the browser has no room to save them" {
  set_time_limit(120s)
  player = known_oyster()
  player.tab.set_reduced_motion(true)
  player.tab.set_storage_full(true)
  player.type_keys("space enter space enter")
  player.tab.click("Walk anyway")
  player.type_keys("p")
  expect player.headline() != dropped_words
  expect player.tab.screen().contains("Your changes couldn't be saved on this device.")
  for pattern in [Pattern.acorn, :oyster] { player.open(pattern) }
  expect player.steps_left() == "198"
  player.tab.set_storage_full(false)
  player.type_keys("space enter")
  player.tab.click("Walk anyway")
  player.tab.reload()
  expect player.steps_left() == "192"
  expect player.pin_counts() == ["1 of 1", "0 of 1"]
}

type Interruption = reload | reopen | look_elsewhere | other_tab | second_thoughts

fn Player.interrupt(self, how: Interruption) {
  match how {
    :reload => @tab.reload()
    :reopen => @open(:oyster)
    :look_elsewhere => for pattern in [Pattern.acorn, :oyster] { @open(pattern) }
    :other_tab => another_tab().type_keys("p p p p")
    :second_thoughts => {
      @tab.click("Start afresh")
      @tab.click("Cancel")
    }
  }
}

type Step = draw | reshape | reverse | walk_pin_and_draw | clear

// Each step is followed by the interruption, so a move that isn't saved at once shows up.
test "all that the player has made is still there after any interruption" {
  set_time_limit(300s)
  how = each(Interruption.all)
  player = known_oyster()
  player.tab.set_reduced_motion(true)
  for step in Step.all {
    match step {
      :draw => player.draw(the_seven())
      :reshape => player.tap(at(4, 0))
      :reverse => player.tab.click("Reverse")
      :walk_pin_and_draw => {
        player.type_keys("enter")
        player.tap(at(1, 1))
        player.draw(ring(at(2, 0), 1.0))
      }
      :clear => player.tab.click("Clear")
    }

    before = player.tab.screen()
    player.interrupt(how)

    // Only what could be taken back is forgotten.
    undo_button = if how == :second_thoughts { "[Undo]" } else { "[Undo, disabled]" }
    expect before.contains("[Undo]")
      and player.tab.screen() == before.replace("[Undo]", undo_button)
    wait(1s)
  }
}

test "a reload opens the pattern that any tab played last, and loses neither game" {
  player = known_oyster()
  player.tap(at(0, 0))
  other = another_tab()
  other.open(:petal)
  other.type_keys("p")
  expect player.tab.texts(css("hgroup p")) == ["Piece 3 of 8 · Oyster shell"]
  player.tab.reload()
  expect player.tab.texts(css("hgroup p")) == ["Piece 2 of 8 · Rose petal"]
  expect player.pin_counts() == ["1 of 1"]
  player.open(:oyster)
  expect player.pin_counts() == ["1 of 1", "0 of 1"]
  expect player.saved_game().marks == [(at(0, 0), Mark.pin(:cup))]
}

test "two tabs share one allowance" {
  (first, second) = (first_visit(), first_visit())
  first.walk(the_seven())
  second.walk_anyway(the_seven())  // It knows the reading from the first tab.
  expect first.steps_left() == "84" and second.steps_left() == "84"
  expect first.tab.texts(css(".notebook li")) == second.tab.texts(css(".notebook li"))
}

test "saved text that can't be read gives a new game" {
  player = first_visit()
  player.tab.store(:local, "workbasket", "a ball of wool")
  player.tab.reload()
  player.walk(ring(at(0, 0), 1.0))
  expect player.steps_left() == "114"
}
