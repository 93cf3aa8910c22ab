// Until the fabric relaxes, the page shows nothing of the hidden stitches but the readings. So the
// same moves are played on two pieces that read alike, and all that shows is compared.
import test_tabs { TestColor, css, wait }

import ../grid { stitches_within }
import ../plane { middle_of }
import ../playing { Player, resuming, ring, the_seven }
import ../saves { SavedGame }

with test_tabs

data Look { screen: Text, styles: List<Text>, colors: List<TestColor> }

// The classes and styles of an element, and of all that's inside it.
fn Player.styles_within(self, element: Str) -> List<Text> {
  var styles =
    ["class", "style"].map(name => "{element} {@tab.attribute(css(element), name) else ""}")
  for child in 1..=@tab.count(css("{element}:not(svg) > *")) {
    styles.append(@styles_within("{element} > :nth-child({child})"))
  }

  styles
}

fn Player.look(self) -> Look {
  wait(300ms)
  box = @tab.bounding_box(css("canvas"))
  frame = Frame { width: box.width, height: box.height, rounds: @rounds }
  places = stitches_within(@rounds).flat_map(stitch => ring(stitch, 0.6) + [middle_of(stitch)])
  colors =
    places.map(place => frame.to_pixel(place)).map(it => @tab.color_at(css("canvas"), it.x, it.y))
  Look { screen: @tab.screen(), styles: @styles_within("main"), colors }
}

// The last look is of the relaxed fabric.
fn looks_through_a_game(seed: Int) -> List<Look> {
  player = resuming(:oyster, SavedGame { seed })
  var looks: List<Look> = [player.look()]

  // A loop is being drawn, is being walked, and has been read.
  player.drag(the_seven())
  looks.push(player.look())
  player.tab.pointer_up()
  player.type_keys("enter down space right space enter")
  looks.push(player.look())
  wait(4s)
  looks.push(player.look())

  // The cursor and an unsent loop are on the first piece's cup, with the dimming off.
  player.tab.click("Dim the unlikely stitches")
  player.type_keys("left space")
  looks.push(player.look())

  // The loop gives way to a suggestion.
  player.type_keys("escape s")
  looks.push(player.look())
  player.tab.click("Show a loop")
  looks.push(player.look())

  // The pins are right on the first piece and wrong on the second, whose cup is crossed off.
  player.tab.click("Dim the unlikely stitches")
  player.type_keys("escape right p p p left p left p p")
  looks.push(player.look())

  player.tab.click("Relax the fabric")
  player.tab.click("Take the guess")
  looks.push(player.look())
  player.tab.close()
  looks
}

// The first has its cup at (1, 1) and its ruffle at (-1, 1), and the second at (3, 1) and (-3, 1).
test "two pieces that read alike look alike, until they're relaxed" {
  set_time_limit(240s)
  (first, second) = (looks_through_a_game(3), looks_through_a_game(14))
  last = first.size - 1
  for i in 0..last {
    expect first[i].screen == second[i].screen and first[i].styles == second[i].styles
    expect first[i].colors == second[i].colors
    expect first[i].colors != first[i + 1].colors
  }

  expect first[last].screen != second[last].screen and first[last].styles != second[last].styles
  expect first[last].colors != second[last].colors
}
