import test_tabs { css, wait }

import ../helpers { at }
import ../playing { Player, figure_of_eight, known_oyster, oyster_after, seven_words, the_seven }
import ./keys

with test_tabs

// These are all the page's questions, apart from the guess, which is asked as giving up is.
type Question = suggestion | certain_walk | unraveling | giving_up

// The middle stitch has been walked around, so a loop around it again can teach nothing.
fn asked(question: Question) -> Player {
  player = oyster_after([at(0, 0)])
  match question {
    :suggestion => player.type_keys("s")
    :certain_walk => player.type_keys("space enter")
    :unraveling => player.tab.press_in("Start afresh", "enter")
    :giving_up => player.tab.press_in("Relax the fabric", "enter")
  }

  expect player.tab.count(css("dialog")) == 1
  player
}

// Leaves a loop waiting that would be walked with no question.
fn Player.make_new_loop(self) {
  @type_keys("escape down space")
  expect @headline() == "6 steps clockwise around 1 stitch"
}

fn Player.is_sent(self) -> Bool { @headline() == "The beetle is walking…" }

const senders: List<Text> = [css("canvas"), "Send the beetle"]

test "after Enter answers any question, no Enter sends the beetle for just half a second" {
  set_time_limit(300s)
  (question, is_yes) = (each(Question.all), each(false, true))
  if question == :giving_up and is_yes { return }  // Nothing can be sent in a game that's over.
  player = asked(question)
  if is_yes { player.tab.press("tab") }
  player.tab.press("enter")
  player.make_new_loop()
  saved = player.saved_text()
  for pause in [0ms, 480ms] {
    wait(pause)
    for sender in senders {
      for key in ["enter", "shift+enter"] { player.tab.press_in(sender, key) }
      expect not player.is_sent() and player.saved_text() == saved
    }
  }

  wait(40ms)
  player.tab.press_in(senders[Int(is_yes)], "enter")
  expect player.is_sent()
}

test "that half second holds back no other press, and follows no other way of answering" {
  set_time_limit(300s)
  (answer, sequel) = each(
    ("enter", "space"),
    ("enter", "click"),
    ("space", "enter"),
    ("escape", "enter"),
    ("click", "enter"),
  )

  player = asked(:suggestion)
  if answer == "click" { player.tab.click("Not now") } else { player.tab.press(answer) }
  player.make_new_loop()
  player.tab.press_in("Reverse", "enter")
  expect player.headline() == "6 steps counterclockwise around 1 stitch"
  if sequel == "click" {
    player.tab.click("Send the beetle")
  } else {
    player.tab.press_in("Send the beetle", sequel)
  }

  expect player.is_sent()
}

// Each of these leaves moves to take back.
type Situation = pinning | loop_waiting | refused_line

fn in_situation(situation: Situation) -> Player {
  player = known_oyster()
  player.type_keys("p right p")
  if situation != :pinning { player.type_keys("space") }
  if situation == :refused_line { player.draw(figure_of_eight()) }
  player
}

fn Player.state(self) -> (Text, Text) { (@tab.screen(), @saved_text()) }

// The keys come from the page's own lists, so a new one is tried too.
test "no key but an arrow does anything more for being held, wherever the focus goes meanwhile" {
  set_time_limit(300s)
  once = keys.commands.filter(it => it.id is not :move(_, _)).map(it => it.keys)
  (situation, shortcut) = (each(Situation.all), each(once + [keys.undo_command.keys]))
  player = in_situation(situation)
  chord = shortcut.replace("mod", "ctrl").split('+').list()
  player.tab.focus(css("canvas"))
  for key in chord { player.tab.key_down(key) }
  key = chord[chord.size - 1]
  wait(4s)
  before = player.state()
  for place in ["canvas", ".actions > :last-child", ".hints input"] {
    if player.question().is_empty() { player.tab.focus(css(place)) }
    player.tab.key_repeat(key)
    expect player.state() == before
  }

  player.tab.key_up(key)
  expect player.state() == before
}

test "a Space that's held on the chart presses no button that it's let go on" {
  player = known_oyster()
  player.tab.focus(css("canvas"))
  player.tab.key_down("space")
  player.tab.focus(each("Send the beetle", "Undo"))
  player.tab.key_repeat("space")
  player.tab.key_up("space")
  expect player.headline() == "6 steps clockwise around 1 stitch"
}

test "a key that's held on a button presses it once" {
  player = in_situation(:pinning)
  player.tab.focus("Undo")
  player.hold(each("enter", "space"), 3)
  expect player.pin_counts() == ["1 of 1", "0 of 1"]
}

test "an Escape that's still held ends no drag and closes no dialog that began later" {
  player = known_oyster()
  player.tab.key_down("escape")
  player.drag(the_seven())
  player.tab.key_repeat("escape")
  player.tab.pointer_up()
  expect player.headline() == seven_words
  player.tab.click(each("How to play", "Start afresh"))
  player.tab.key_repeat("escape")
  expect player.tab.count(css("dialog")) == 1
}

test "a held Space scrolls the page, except on the chart" {
  player = known_oyster()
  player.tab.resize(360, 400)
  is_on_chart = each(true, false)
  if is_on_chart { player.tab.focus(css("canvas")) }
  player.tab.key_down("space")
  wait(1s)
  top = player.tab.bounding_box(css("main")).y
  player.tab.key_repeat("space")
  wait(1s)
  expect (player.tab.bounding_box(css("main")).y == top) == is_on_chart
}
