import test_tabs { css, open_tab, wait }

import ./fabric { Fabric }
import ./grid { Stitch, stitches_within }
import ./helpers { at }
import ./playing { resuming, ring, the_seven }
import ./saves { SavedGame }

with test_tabs

test "the first screen shows the chart, what's hidden in it and the steps to spend" {
  tab = open_tab("/")
  wait(100ms)
  expect tab.texts(css("h2")) == ["Find 1 cup"]
  expect tab.texts(css(".allowance p")) == ["120 of 120 steps left"]
  box = tab.bounding_box(css("canvas"))
  expect tab.color_at(css("canvas"), box.width / 2.0, box.height / 2.0).a == 255
  expect tab.color_at(css("canvas"), 2.0, 2.0).a == 0
}

test "the help shows which way each kind of stitch turns the arrow" {
  tab = open_tab("/")
  tab.click("How to play")
  expect tab.count(css(".flower.cup path")) == 5 and tab.count(css(".flower.ruffle path")) == 7
  expect tab.attribute(css("figure:first-child .arrow"), "transform") == "rotate(60)"
  expect tab.attribute(css("figure:last-child .arrow"), "transform") == "rotate(-60)"
  tab.click("Close")
  expect tab.count(css("dialog")) == 0
}

test "the help explains how to choose a loop" {
  tab = open_tab("/")
  tab.click("How to play")
  tab.click(css("summary"))
  for words in ["forecast", "teaches nothing", "two stars", "before and after", "Suggest a loop"] {
    expect tab.has_text(css("dialog"), words)
  }
}

test "the page fits a phone" {
  tab = open_tab("/")
  tab.resize(340, 700)
  tab.press_in(css("canvas"), "space")
  expect tab.is_visible("Send the beetle") and not tab.overflows_horizontally(css("html"))
  expect tab.texts(css(".tally")) == ["120 steps left"]
}

test "nothing that's clicked or typed makes the page panic" {
  set_time_limit(120s)
  tab = open_tab("/")
  tab.set_frame_rate(2)
  tab.run_random_steps(60)
  expect tab.count(css("canvas")) == 1
}

test "a question's title is clear of its text" {
  tab = open_tab("/")
  tab.click("Relax the fabric")
  wait(1s)
  expect not tab.bounding_box(css("dialog h2")).overlaps(tab.bounding_box(css("dialog p")))
}

test "no words or buttons overlap in any dialog, on a desktop or a phone" {
  set_time_limit(120s)
  (width, height) = each((1280, 800), (340, 700))
  tab = open_tab("/")
  tab.set_frame_rate(4)
  tab.resize(width, height)
  tab.press_in(css("canvas"), "p")
  tab.press_in(css("canvas"), "p")
  for opener in ["How to play", "Patterns", "Start afresh", "Relax the fabric", "Suggest a loop"] {
    tab.click(opener)
    wait(1s)
    boxes = tab.bounding_boxes(
      css("dialog :is(h2, h3, p, figcaption, ol > li, .help > ul > li, summary, button)")
    )
    expect boxes.size >= 4
    for i, box in boxes { expect not boxes[..i].any(other => other.overlaps(box)) }
    tab.press("escape")
  }
}

fn acorn_with_cup_at(stitch: Stitch) -> SavedGame {
  var seed = 0
  while not Fabric.crocheted(:acorn, seed).irregular.has(stitch) { seed += 1 }
  SavedGame { seed }
}

test "the README's first walk goes as it says, wherever the cup is" {
  set_time_limit(120s)
  cup = each(stitches_within(2))
  player = resuming(:acorn, acorn_with_cup_at(cup))
  player.draw(ring(at(0, 0), 4.4))
  expect player.headline() == "30 steps clockwise around 19 stitches"
  player.tab.click("Send the beetle")
  expect player.question()[0] == "Walk a loop that can teach nothing?"
  player.tab.click("Walk anyway")
  wait(3s)
  expect player.headline() == "The arrow turned 1/6 clockwise, with the walk"
  expect player.tab.texts(css(".finding b")) == ["1 cup inside"] and player.steps_left() == "90"
  player.walk(the_seven())
  (turn, left) = if cup.round() <= 1 { ("+1/6", "7") } else { ("0", "12") }
  expect player.tab.texts(css(".turn"))[0] == turn
  expect player.tab.texts(css("#arrangements")) == [left]
}
