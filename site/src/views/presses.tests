import test_tabs { css, wait }

import ../helpers { at }
import ../loops { Loop }
import ../playing { Player, resuming }
import ../saves { SavedGame }

with test_tabs

// These are all the page's questions, apart from the guess, which is asked as giving up is.
type Question = suggestion | certain_walk | unraveling | giving_up

// The middle stitch has been walked around, so a loop around it again can teach nothing.
fn asked(question: Question) -> Player {
  path = Loop.round(at(0, 0)).path
  player = resuming(:oyster, SavedGame { seed: 3, paths: [path] })
  match question {
    :suggestion => player.type_keys("s")
    :certain_walk => player.type_keys("space enter")
    :unraveling => player.tab.press_in("Start afresh", "enter")
    :giving_up => player.tab.press_in("Relax the fabric", "enter")
  }

  expect player.tab.count(css("dialog")) == 1
  player
}

// Leaves a loop waiting that would be walked with no question.
fn Player.make_new_loop(self) {
  @type_keys("escape down space")
  expect @headline() == "6 steps clockwise around 1 stitch"
}

fn Player.is_sent(self) -> Bool { @headline() == "The beetle is walking…" }

const senders: List<Text> = [css("canvas"), "Send the beetle"]

test "after Enter answers any question, no Enter sends the beetle for just half a second" {
  set_time_limit(300s)
  (question, is_yes) = (each(Question.all), each(false, true))
  if question == :giving_up and is_yes { return }  // Nothing can be sent in a game that's over.
  player = asked(question)
  if is_yes { player.tab.press("tab") }
  player.tab.press("enter")
  player.make_new_loop()
  saved = player.saved_text()
  for pause in [0ms, 480ms] {
    wait(pause)
    for sender in senders {
      for key in ["enter", "shift+enter"] { player.tab.press_in(sender, key) }
      expect not player.is_sent() and player.saved_text() == saved
    }
  }

  wait(40ms)
  player.tab.press_in(senders[Int(is_yes)], "enter")
  expect player.is_sent()
}

test "that half second holds back no other press, and follows no other way of answering" {
  set_time_limit(300s)
  (answer, sequel) = each(
    ("enter", "space"),
    ("enter", "click"),
    ("space", "enter"),
    ("escape", "enter"),
    ("click", "enter"),
  )

  player = asked(:suggestion)
  if answer == "click" { player.tab.click("Not now") } else { player.tab.press(answer) }
  player.make_new_loop()
  player.tab.press_in("Reverse", "enter")
  expect player.headline() == "6 steps counterclockwise around 1 stitch"
  if sequel == "click" {
    player.tab.click("Send the beetle")
  } else {
    player.tab.press_in("Send the beetle", sequel)
  }

  expect player.is_sent()
}
