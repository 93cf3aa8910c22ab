import test_tabs { css, wait }

import ../playing { Player, resuming, the_seven }
import ../saves { SavedGame }

with test_tabs

fn Player.expect_buttons_to_fit(self) {
  strip = @tab.bounding_box(css(".strip"))
  for box in @tab.bounding_boxes(css(".strip button")) {
    expect strip.x <= box.x and box.x + box.width <= strip.x + strip.width
    expect strip.y <= box.y and box.y + box.height <= strip.y + strip.height and box.height >= 44.0
  }

  expect not @tab.overflows_horizontally(css("html, .strip button"))
}

test "the buttons fit in their strip on a small touch screen, and the chart stays put" {
  set_time_limit(120s)
  (width, height) = each((320, 568), (360, 640), (740, 360))
  player = resuming(:oyster, SavedGame { seed: 3 }, has_touch_screen: true)
  player.tab.resize(width, height)
  chart = player.chart_box()
  player.expect_buttons_to_fit()
  player.touch(the_seven(), 1)
  player.tab.finger_up()
  player.expect_buttons_to_fit()
  expect player.chart_box() == chart
  player.tab.tap("Send the beetle")
  expect player.headline() == "The beetle is walking…" and player.chart_box() == chart
  player.expect_buttons_to_fit()
  wait(4s)
  player.tab.tap("Relax the fabric")
  player.tab.tap("Give up")
  expect player.is_over()
  player.expect_buttons_to_fit()
}
