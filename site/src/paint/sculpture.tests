import math { tau }
import test_tabs { TestColor, css, wait }

import ../drape { Drape, settling_ticks }
import ../fabric { Fabric }
import ../playing { Player, brightness, resuming }
import ../saves { SavedGame }
import ../spotting { Spot }

// The piece as it's left once it has come to rest and stopped turning.
fn at_rest(fabric: Fabric) -> Sculpture {
  cloth = Cloth.of(fabric)
  var drape = Drape.of(cloth)
  drape.run_until(settling_ticks)
  pose = Pose { spin: 6.0, tilt: 0.75 }
  Sculpture {
    cloth: Frozen.of(cloth),
    places: drape.places,
    pose,
    zoom: 1.0,
    marks: Map(),
    route: none,
  }
}

// The spots, the heads of the pins that show, and the close-ups.
fn laid_out(
  sculpture: Sculpture,
  pattern: Pattern,
  frame: Frame,
  edit layout: Layout,
) -> (List<Spot>, List<Circle>, List<Circle>) {
  viewing = Viewing { pattern, frame, places: fitted(sculpture, frame) }
  spots = spots_in_sight(sculpture.cloth, viewing.places, frame)
  heads = viewing.pins_in_front(sculpture.cloth, viewing.parts_of(sculpture).map(it => it.0))
    .map(it => it.0)
  (spots, heads, layout.place(spots, heads, frame))
}

fn are_apart(a: Circle, b: Circle) -> Bool { (a.middle - b.middle).length() > a.radius + b.radius }

test "on every pattern and from all sides, a close-up fits and hides no other, nor a spot or a pin" {
  set_time_limit(120s)
  pattern = each(Pattern.all)
  for seed in 0..3 {
    fabric = Fabric.crocheted(pattern, seed)
    marks = Map.of(fabric.irregular.map((it, kind) => (it, Mark.pin(kind))), it => it)
    resting = at_rest(fabric)
    var layout = Layout()
    for turn in 0..12 {
      sculpture = Sculpture {
        ..resting,
        marks,
        pose: Pose { spin: 2.1 * F64(turn), tilt: 0.55 * F64(turn) },
      }

      (width, height) = if turn < 6 { (896.0, 650.0) } else { (340.0, 333.0) }
      (spots, heads, close_ups) =
        laid_out(sculpture, pattern, Frame { width, height, rounds: pattern.rounds }, edit layout)
      expect close_ups.size == spots.size
      for i, it in close_ups {
        expect it.radius > 20.0
        expect it.middle.x.abs() + it.radius < width / 2.0
          and it.middle.y.abs() + it.radius < height / 2.0
        expect (close_ups[..i] + heads + spots.map(spot => spot.bounds)).all(
          other => are_apart(it, other)
        )
      }
    }
  }
}

test "the close-ups seldom hop as the piece turns" {
  set_time_limit(120s)
  resting = at_rest(Fabric.crocheted(:reef, each(3, 7)))
  frame = Frame { width: 896.0, height: 650.0, rounds: 5 }
  var layout = Layout(), last = List<Circle>(), hops = 0
  for step in 0..1000 {
    sculpture = Sculpture { ..resting, pose: Pose { spin: 0.006 * F64(step), tilt: 0.75 } }
    (_, _, close_ups) = laid_out(sculpture, :reef, frame, edit layout)
    if close_ups.size == last.size {
      for i, it in close_ups { hops += Int((it.middle - last[i].middle).length() > 15.0) }
    }

    last = close_ups
  }

  expect hops <= 10
}

test "the reef's cups and ruffles stand out, and their petals can be counted" with test_tabs {
  set_time_limit(240s)
  fabric = Fabric.crocheted(:reef, 7)
  marks = if each(false, true) {
    fabric.irregular.map((it, kind) => (it, Mark.pin(kind)))
  } else {
    []
  }

  player = resuming(:reef, SavedGame { seed: 7, marks, is_over: true })
  player.tab.set_reduced_motion(true)
  player.tab.reload()
  sculpture = Sculpture { ..at_rest(fabric), marks: Map.of(marks, it => it) }
  for (width, height) in [(1280, 800), (390, 800)] {
    player.tab.resize(width, height, pixel_ratio: 2.0)
    wait(1s)
    box = player.tab.bounding_box(css("canvas"))
    frame = Frame { width: box.width, height: box.height, rounds: 5 }
    var layout = Layout()
    (spots, _, close_ups) = laid_out(sculpture, :reef, frame, edit layout)
    expect spots.map(spot => spot.flower.petals).sorted() == [4, 4, 8, 8]
    for i, spot in spots {
      expect player.petals_in(frame, close_ups[i], spot.flower.petals > 6) == spot.flower.petals

      // A pin's head may hide some of it.
      whites = spot.outline.count(point => brightness(player.color_in(frame, point)) > 700)
      expect whites >= if marks.is_empty() { spot.outline.size } else { spot.outline.size * 2 / 3 }
    }
  }
}

fn Player.color_in(self, frame: Frame, point: Point) -> TestColor {
  pixel = point + frame.middle()
  @tab.color_at(css("canvas"), pixel.x, pixel.y)
}

// Goes once around the close-up, and counts the runs of red or of blue.
fn Player.petals_in(self, frame: Frame, close_up: Circle, is_red: Bool) -> Int {
  is_dyed = List.filled_by(48, i => {
    way = Point.at_angle(tau * F64(i) / 48.0)
    color = @color_in(frame, close_up.middle + way * (0.7 * close_up.radius))
    if is_red { color.r > 2 * color.b } else { color.b > 2 * color.r }
  })

  List.filled_by(48, i => is_dyed[i] and not is_dyed[(i + 1) % 48]).count(it => it)
}
