// These are about held keys, then a double Enter, and then double clicks and taps.
import test_tabs { css, wait }

import ../helpers { at }
import ../plane { Point }
import ../playing {
  Player, cup, figure_of_eight, first_visit, known_oyster, oyster_after, resuming, ring, ruffle,
  seven_words, the_seven,
}
import ../saves { SavedGame }
import ./keys

with test_tabs

// Each of these leaves moves to take back.
type Situation = pinning | loop_waiting | refused_line

fn in_situation(situation: Situation) -> Player {
  player = known_oyster()
  player.type_keys("p right p")
  if situation != :pinning { player.type_keys("space") }
  if situation == :refused_line { player.draw(figure_of_eight()) }
  player
}

fn Player.state(self) -> (Text, Text) { (@tab.screen(), @saved_text()) }

// The keys come from the page's own lists, so a new one is tried too.
test "no key but an arrow does anything more for being held, wherever the focus goes meanwhile" {
  set_time_limit(300s)
  once = keys.commands.filter(it => it.id is not :move(_, _)).map(it => it.keys)
  (situation, shortcut) = (each(Situation.all), each(once + [keys.undo_command.keys]))
  player = in_situation(situation)
  chord = shortcut.replace("mod", "ctrl").split('+').list()
  player.tab.focus(css("canvas"))
  for key in chord { player.tab.key_down(key) }
  key = chord[chord.size - 1]
  wait(4s)
  before = player.state()
  for place in ["canvas", ".actions > :last-child", ".hints input"] {
    if player.question().is_empty() { player.tab.focus(css(place)) }
    player.tab.key_repeat(key)
    expect player.state() == before
  }

  player.tab.key_up(key)
  expect player.state() == before
}

test "a Space that's held on the chart presses no button that it's let go on" {
  player = known_oyster()
  player.tab.focus(css("canvas"))
  player.tab.key_down("space")
  player.tab.focus(each("Send the beetle", "Undo"))
  player.tab.key_repeat("space")
  player.tab.key_up("space")
  expect player.headline() == "6 steps clockwise around 1 stitch"
}

test "a key that's held on a button presses it once" {
  player = in_situation(:pinning)
  player.tab.focus("Undo")
  player.hold(each("enter", "space"), 3)
  expect player.pin_counts() == ["1 of 1", "0 of 1"]
}

test "an Escape that's still held ends no drag and closes no dialog that began later" {
  player = known_oyster()
  player.tab.key_down("escape")
  player.drag(the_seven())
  player.tab.key_repeat("escape")
  player.tab.pointer_up()
  expect player.headline() == seven_words
  player.tab.click(each("How to play", "Start afresh"))
  player.tab.key_repeat("escape")
  expect player.tab.count(css("dialog")) == 1
}

test "a held Space scrolls the page, except on the chart" {
  player = known_oyster()
  player.tab.resize(360, 400)
  is_on_chart = each(true, false)
  if is_on_chart { player.tab.focus(css("canvas")) }
  player.tab.key_down("space")
  wait(1s)
  top = player.tab.bounding_box(css("main")).y
  player.tab.key_repeat("space")
  wait(1s)
  expect (player.tab.bounding_box(css("main")).y == top) == is_on_chart
}

test "P, Space and R act once when they're held, and an arrow goes on" {
  player = known_oyster()
  player.tab.focus(css("canvas"))
  for key in ["p", "space", "r"] { player.hold(key, 1) }
  expect player.cursor_report() == "Row 4, stitch 4, in the loop, pinned as a cup"
  expect player.headline() == "6 steps counterclockwise around 1 stitch"
  player.hold("right", 1)
  expect player.cursor_report() == "Row 4, stitch 6"
}

test "a held Escape declines a question or clears a refused line, and leaves the loop waiting" {
  set_time_limit(120s)
  player = known_oyster()
  player.walk(the_seven())
  player.draw(the_seven())
  player.type_keys("enter")
  expect player.question()[0] == "Walk a loop that can teach nothing?"
  player.hold("escape", 5)
  expect player.question().is_empty()
  expect player.headline() == seven_words and player.steps_left() == "192"
  wait(1s)
  player.draw(figure_of_eight())
  expect player.headline() == "That loop crosses itself"
  player.hold("escape", 5)
  expect player.headline() == seven_words
  player.tab.press("escape")
  expect not player.tab.is_visible("Send the beetle")
}

test "the key takes back one move when it's held, and one for each quick press" {
  player = known_oyster()
  for stitch in [at(0, 0), at(1, 1), at(-1, 1)] { player.tap(stitch) }
  expect player.pin_counts()[0] == "3 of 1"
  player.tab.key_down("ctrl")
  player.hold("z", 5)
  expect player.pin_counts()[0] == "2 of 1"
  for _ in 0..2 {
    player.tab.press("z")
    wait(50ms)
  }

  expect player.pin_counts()[0] == "0 of 1"
}

const suggested_words = "22 steps clockwise around 10 stitches"

fn about_to_agree() -> Player {
  player = known_oyster()
  player.type_keys("s")
  player.tab.press("tab")
  expect player.tab.is_focused("Show a loop")
  player
}

test "an Enter that's held on the yes to a suggestion doesn't walk it, but the next press does" {
  set_time_limit(120s)
  player = about_to_agree()
  player.hold("enter", 30)
  expect player.headline() == suggested_words and player.steps_left() == "210"
  expect player.tab.count(css(".notebook li")) == 0
  player.tab.press("enter")
  wait(4s)
  expect player.tab.texts(css(".turn")) == ["0"] and player.steps_left() == "188"
}

test "a double Enter on the yes to a suggestion doesn't walk it, but one a second later does" {
  player = about_to_agree()
  player.tab.press("enter")
  wait(120ms)
  player.tab.press("enter")
  expect player.headline() == suggested_words and player.steps_left() == "210"
  wait(1s)
  player.tab.press("enter")
  expect player.steps_left() == "188"
}

// These are all the page's questions, apart from the guess, which is asked as giving up is.
type Question = suggestion | certain_walk | unraveling | giving_up

// The middle stitch has been walked around, so a loop around it again can teach nothing.
fn asked(question: Question) -> Player {
  player = oyster_after([at(0, 0)])
  match question {
    :suggestion => player.type_keys("s")
    :certain_walk => player.type_keys("space enter")
    :unraveling => player.tab.press_in("Start afresh", "enter")
    :giving_up => player.tab.press_in("Relax the fabric", "enter")
  }

  expect player.tab.count(css("dialog")) == 1
  player
}

// Leaves a loop waiting that would be walked with no question.
fn Player.make_new_loop(self) {
  @type_keys("escape down space")
  expect @headline() == "6 steps clockwise around 1 stitch"
}

fn Player.is_sent(self) -> Bool { @headline() == "The beetle is walking…" }

const senders: List<Text> = [css("canvas"), "Send the beetle"]

test "after Enter answers any question, no Enter sends the beetle for just half a second" {
  set_time_limit(300s)
  (question, is_yes) = (each(Question.all), each(false, true))
  if question == :giving_up and is_yes { return }  // Nothing can be sent in a game that's over.
  player = asked(question)
  if is_yes { player.tab.press("tab") }
  player.tab.press("enter")
  player.make_new_loop()
  saved = player.saved_text()
  for pause in [0ms, 480ms] {
    wait(pause)
    for sender in senders {
      for key in ["enter", "shift+enter"] { player.tab.press_in(sender, key) }
      expect not player.is_sent() and player.saved_text() == saved
    }
  }

  wait(40ms)
  player.tab.press_in(senders[Int(is_yes)], "enter")
  expect player.is_sent()
}

test "that half second holds back no other press, and follows no other way of answering" {
  set_time_limit(300s)
  (answer, sequel) = each(
    ("enter", "space"),
    ("enter", "click"),
    ("space", "enter"),
    ("escape", "enter"),
    ("click", "enter"),
  )

  player = asked(:suggestion)
  if answer == "click" { player.tab.click("Not now") } else { player.tab.press(answer) }
  player.make_new_loop()
  player.tab.press_in("Reverse", "enter")
  expect player.headline() == "6 steps counterclockwise around 1 stitch"
  if sequel == "click" {
    player.tab.click("Send the beetle")
  } else {
    player.tab.press_in("Send the beetle", sequel)
  }

  expect player.is_sent()
}

test "pressing Enter again and again on the Send button never ends the game" {
  set_time_limit(120s)
  player = known_oyster()
  player.pin_wrongly()
  player.tab.set_reduced_motion(each(false, true))
  player.draw(ring(cup, 1.0))
  player.tab.focus("Send the beetle")
  for _ in 0..6 {
    player.tab.press("enter")
    wait(700ms)
  }

  expect not player.is_over() and player.steps_left() == "204"
}

test "the rest of a double press that closes a dialog never reaches the chart behind it" {
  set_time_limit(240s)
  is_finger = each(false, true)
  player = first_visit(has_touch_screen: is_finger)

  // In a window of this shape, each of these buttons is over a stitch.
  player.tab.resize(730, 950)
  player.open(:reef)
  wait(1s)
  player.tap(at(0, 0))
  for (opener, closer) in [
    ("Relax the fabric", css("dialog button", text: "Keep surveying")),
    ("Start afresh", css("dialog button", text: "Cancel")),
    ("Start afresh", css("dialog button", text: "Unravel")),
    ("Patterns", css(".book button", showing: "Rose petal")),
  ] {
    player.tab.click(opener)
    wait(1s)
    place = player.place_in_window(closer)
    player.press_at(place, is_finger)
    (shown, marked) = (player.tab.screen(), player.saved_text())
    wait(200ms)
    player.press_at(place + Point { x: 2.0 }, is_finger)
    expect player.tab.count(css("dialog")) == 0 and player.tab.screen() == shown
    expect player.saved_text() == marked

    // A press that's meant for the chart still counts, and so does a quick one after it.
    wait(1s)
    for _ in 0..2 {
      saved = player.saved_text()
      player.press_at(place, is_finger)
      expect player.saved_text() != saved
    }
  }
}

test "a double click on a pattern opens it, and pins nothing" {
  player = first_visit()
  player.tab.click("Patterns")
  player.tab.double_click(css(".book button", showing: "Rose petal"))
  expect player.tab.texts(css("h2")) == ["Find 1 ruffle"]
  expect player.pin_counts() == ["0 of 1"]
}

test "a double click on sending the beetle doesn't go on to end the survey" {
  player = known_oyster()
  player.pin(cup, at(4, 0))
  player.draw(ring(at(0, 0), 1.0))
  player.tab.double_click("Send the beetle")
  expect player.steps_left() == "204" and player.tab.is_visible("Relax the fabric")
}

test "a second click where the beetle was sent doesn't end the game" {
  set_time_limit(120s)
  is_still = each(false, true)
  player = known_oyster()
  player.pin_wrongly()
  player.tab.set_reduced_motion(is_still)
  player.draw(ring(cup, 1.0))
  place = player.place_in_window("Send the beetle")
  player.press_at(place, false)
  wait(700ms)
  player.press_at(place, false)
  wait(4s)
  expect not player.is_over()

  // With reduced motion there's no walk to wait for.
  expect player.question().is_empty() != is_still
  expect player.tab.texts(css(".turn")) == ["+1/6"] and player.steps_left() == "204"
}

test "a second click where a suggestion was asked for doesn't send the beetle" {
  (width, height) = each((1280, 800), (844, 600), (390, 800), (340, 700))
  player = resuming(:oyster, SavedGame { seed: 3, is_helped: true })
  player.tab.resize(width, height)
  button = player.tab.bounding_box("Suggest a loop")
  expect not player.tab.overflows_horizontally(css(".strip"))
  player.tab.click("Suggest a loop")
  send = player.tab.bounding_box("Send the beetle")
  expect button.x + button.width <= send.x
}

test "a second click where the fabric was relaxed doesn't leave the piece" {
  set_time_limit(120s)
  player = known_oyster()
  if each(false, true) { player.tab.resize(390, 800) }
  player.draw(the_seven())
  player.tab.click("Clear")
  wait(1s)
  for stitch in [cup, ruffle] { player.walk(ring(stitch, 1.0)) }
  player.pin(cup, ruffle)
  place = player.place_in_window("Relax the fabric")
  player.press_at(place, false)
  wait(700ms)
  player.press_at(place, false)
  wait(250ms)
  expect player.tab.is_disabled("Play again") and player.tab.is_disabled("Next pattern")
  expect player.tab.name_of(css("canvas")) == "The fabric in its real shape" and player.stars() == 3
  wait(100ms)
  player.press_at(place, false)
  expect player.tab.texts(css("h2")) == ["Find 2 cups"]
}
