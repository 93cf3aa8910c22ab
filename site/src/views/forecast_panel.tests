import test_tabs { css, wait }

import ../helpers { at }
import ../playing { figure_of_eight, known_oyster, resuming, ring, the_seven }
import ../saves { SavedGame }

with test_tabs

const switch = "Forecast the arrow's turn"
const of_the_seven: List<Text> = ["−1/6 in 210", "0 in 912", "+1/6 in 210"]

test "the waiting loop is forecast for free, with or without pins, and the walk bears it out" {
  player = known_oyster()
  if each(false, true) { player.type_keys("p right p p left left p p p") }
  expect player.forecast().is_empty()
  player.draw(the_seven())
  expect player.forecast() == of_the_seven and player.steps_left() == "210"
  player.tab.click("Send the beetle")
  expect player.forecast().is_empty()
  wait(4s)
  expect player.headline() == "The arrow came back unturned" and player.steps_left() == "192"
  expect player.tab.texts(css("#arrangements")) == ["912"]
}

test "the forecast follows a reversal, and a bar is as tall as its count" {
  player = resuming(:orchid, SavedGame { seed: 5 })
  player.draw(ring(at(0, 0), 4.4))
  expect player.forecast() == ["−4/6 in 7,182", "−2/6 in 35,625", "0 in 48,804", "+2/6 in 16,359"]
  player.tab.click("Reverse")
  expect player.forecast() == ["−2/6 in 16,359", "0 in 48,804", "+2/6 in 35,625", "+4/6 in 7,182"]
  bars = player.tab.bounding_boxes(css(".forecast .bar"))
  for i, count in [16_359.0, 48_804.0, 35_625.0, 7_182.0] {
    expect (bars[i].height / bars[1].height).is_near(count / 48_804.0, 0.01)
    expect i == 0 or bars[i - 1].x < bars[i].x
  }

  player.tab.click("Send the beetle")
  wait(4s)
  expect player.tab.texts(css(".turn")) == ["+4/6"]
  expect player.tab.texts(css("#arrangements")) == ["7,182"]
}

test "a loop around a whole jester's hat has just one turn" {
  player = resuming(:hat, SavedGame { seed: each(1, 2) })
  player.draw(ring(at(0, 0), 9.0))
  expect player.forecast() == ["+6/6 in 35,990"]
}

test "the forecast follows a reshaping, and there's none behind another line" {
  player = known_oyster()
  player.draw(the_seven())
  player.tap(at(4, 0))
  of_eight: List<Text> = ["−1/6 in 232", "0 in 868", "+1/6 in 232"]
  expect player.forecast() == of_eight
  player.drag(figure_of_eight())
  expect player.forecast().is_empty()
  player.tab.pointer_up()
  expect player.headline() == "That loop crosses itself" and player.forecast().is_empty()
  player.tab.press("escape")
  expect player.forecast() == of_eight
}

test "the forecast has a switch of its own, which is remembered" {
  player = known_oyster()
  player.draw(the_seven())
  for is_on in [false, true] {
    player.tab.click(switch)
    player.tab.reload()
    expect player.tab.is_checked(switch) == is_on
    expect player.tab.is_checked("Dim the unlikely stitches")
    expect player.forecast() == if is_on { of_the_seven } else { [] }
  }
}

test "a forecast doesn't move or cover the chart, and its figures fit, in a window of any shape" {
  set_time_limit(120s)
  (width, height) = each((1280, 800), (844, 390), (340, 700))
  player = resuming(:reef, SavedGame { seed: 1 })
  player.tab.resize(width, height)
  chart = player.chart_box()
  player.draw(ring(at(0, 0), 6.0))
  expect player.forecast().size == 5 and player.chart_box() == chart
  expect not player.tab.overflows_horizontally(css("html"))
  boxes = player.tab.bounding_boxes(css("canvas, .forecast-panel :is(label, b, small, .bar)"))
  for i, box in boxes { expect not boxes[..i].any(other => other.overlaps(box)) }
  player.tab.click(switch)
  expect player.forecast().is_empty() and player.chart_box() == chart
}
