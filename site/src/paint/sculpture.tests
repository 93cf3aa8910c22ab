import test_tabs { TestColor, css, wait }

import ../drape { Drape, settling_ticks }
import ../fabric { Fabric }
import ../playing { Player, brightness, resuming }
import ../saves { SavedGame }

// The piece as it's left once it has come to rest and stopped turning.
fn at_rest(fabric: Fabric) -> Sculpture {
  cloth = Cloth.of(fabric)
  var drape = Drape.of(cloth)
  drape.run_until(settling_ticks)
  pose = Pose { spin: 6.0, tilt: 0.75 }
  Sculpture {
    cloth: Frozen.of(cloth),
    places: drape.places,
    pose,
    zoom: 1.0,
    marks: Map(),
    route: none,
  }
}

test "the reef's cups and ruffles stand out, pinned or not, on a desktop and a phone"
    with test_tabs {
  set_time_limit(240s)
  fabric = Fabric.crocheted(:reef, 7)
  marks = if each(false, true) {
    fabric.irregular.map((it, kind) => (it, Mark.pin(kind)))
  } else {
    []
  }

  player = resuming(:reef, SavedGame { seed: 7, marks, is_over: true })
  player.tab.set_reduced_motion(true)
  player.tab.reload()
  sculpture = at_rest(fabric)
  for (width, height) in [(1280, 800), (390, 800)] {
    player.tab.resize(width, height, pixel_ratio: 2.0)
    wait(1s)
    box = player.tab.bounding_box(css("canvas"))
    frame = Frame { width: box.width, height: box.height, rounds: 5 }
    spots = spots_in_sight(sculpture.cloth, fitted(sculpture, frame), frame)
    expect spots.map(spot => spot.flower.petals).sorted() == [4, 4, 8, 8]
    for spot in spots {
      // A pin's head may hide some of it.
      whites = spot.outline.count(point => brightness(player.color_in(frame, point)) > 700)
      expect whites >= if marks.is_empty() { spot.outline.size } else { spot.outline.size * 2 / 3 }
    }
  }
}

fn Player.color_in(self, frame: Frame, point: Point) -> TestColor {
  pixel = point + frame.middle()
  @tab.color_at(css("canvas"), pixel.x, pixel.y)
}
