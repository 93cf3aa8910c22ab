// The relaxed fabric, painted from the back to the front.
import browser

import ../cloth { Cloth, Flower }
import ../grid { Stitch }
import ../loops { Loop }
import ../patterns { Kind, Pattern }
import ../plane { Frame, Point }
import ../space { Pose, Vector }
import ../spotting { Circle, Layout, is_uncovered, spots_in_sight }
import ../survey { Mark }
import ./marks { paint_pin_head }
import ./pen { Pen, ink, join }
import ./petals { petal_picture, place_petal }
import ./spots { paint_close_up, paint_outline }
import ./threads { gold, shadow, white }
import ./yarns { Yarn, border_yarn, yarn_of_kind, yarn_of_round }

const shades = 12
const lamp = Vector { x: -0.42, y: -0.55, z: 0.72 }

// `places` has each of the cloth's nodes. `zoom` goes from 0, for the chart's scale, to 1, for
// whatever fills the picture.
pub data Sculpture {
  cloth: Frozen<Cloth>,
  places: List<Vector>,
  pose: Pose,
  zoom: F64,
  marks: Map<Stitch, Mark>,
  route: Loop?,
}

// The pictures of petals in each yarn and each shade, which are drawn as they're first needed.
pub type Petals { pictures: Map<(Yarn, Int), HTMLCanvasElement> = Map() }

pub fn Petals.new() -> Petals { Petals {} }

fn Petals.picture(edit self, yarn: Yarn, light: F64) -> HTMLCanvasElement {
  shade = (light * F64(shades)).round().to_int_clamped(0, 2 * shades)
  if @pictures.get((yarn, shade)) is some(picture) { return picture }
  picture = petal_picture(yarn, F64(shade) / F64(shades))
  @pictures[(yarn, shade)] = picture
  picture
}

type Part =
  | flower(Int)
  | pin(foot: Vector, head: Vector, kind: Kind)
  | strand(from: Vector, to: Vector)

// The nodes as the player sees them, in pixels from the middle of the picture.
data Viewing { pattern: Pattern, frame: Frame, places: List<Vector> }

pub fn paint_sculpture(
  pen: Pen,
  frame: Frame,
  pattern: Pattern,
  sculpture: Sculpture,
  fuzz: F64,
  edit petals: Petals,
  edit layout: Layout,
) {
  viewing = Viewing { pattern, frame, places: fitted(sculpture, frame) }
  pen.line_cap = :round
  pen.line_join = :round
  parts = viewing.parts_of(sculpture).sorted_by(it => it.1).map(it => it.0)
  for part in parts {
    pen.reset_transform()
    match part {
      :flower(index) => viewing.paint_flower(pen, sculpture.cloth.flowers[index], edit petals)
      :pin(foot, head, kind) => viewing.paint_pin(pen, foot, head, kind)
      :strand(from, to) => viewing.paint_strand(pen, from, to)
    }
  }

  pen.reset_transform()
  pen.global_alpha = 1.0 - fuzz
  viewing.paint_spots(pen, sculpture.cloth, parts, edit layout)
}

// The outlines go over the fabric, but under the heads of the pins that stand in front of it.
fn Viewing.paint_spots(self, pen: Pen, cloth: Cloth, parts: [Part], edit layout: Layout) {
  spots = spots_in_sight(cloth, @places, @frame)
  pins = @pins_in_front(cloth, parts)
  close_ups = layout.place(spots, pins.map(pin => pin.0), @frame)
  for i, spot in spots { paint_outline(pen, @frame, spot, close_ups[i]) }
  for (head, kind) in pins {
    paint_pin_head(pen, head.middle + @frame.middle(), head.radius, kind)
  }

  for i, spot in spots {
    yarn = yarn_of_flower(@pattern, spot.flower)
    paint_close_up(pen, @frame, close_ups[i], spot.flower.petals, yarn)
  }
}

fn Viewing.pins_in_front(self, cloth: Cloth, parts: [Part]) -> List<(Circle, Kind)> {
  var pins = List<(Circle, Kind)>()
  for part in parts {
    if part is :pin(_, head, kind) and is_uncovered(head, cloth, @places) {
      pins.push((Circle { middle: head.flattened(), radius: @pin_radius() }, kind))
    }
  }

  pins
}

// Turns the piece to its pose, and centers and scales it so that all of it shows.
fn fitted(sculpture: Sculpture, frame: Frame) -> List<Vector> {
  places = sculpture.places.map(place => sculpture.pose.applied_to(place))
  var low = places[0].flattened(), high = low
  for place in places {
    low = Point { x: min(low.x, place.x), y: min(low.y, place.y) }
    high = Point { x: max(high.x, place.x), y: max(high.y, place.y) }
  }

  // The margin leaves room for pins. The limit stops a piece from swelling when it's seen end on.
  margin = 3.0 * frame.scale()
  reach = places.map(place => place.length()).max() else 1.0
  limit = 0.66 * frame.side() / reach
  filling =
    min((frame.width - margin) / (high.x - low.x), (frame.height - margin) / (high.y - low.y))
  scale = frame.scale() + (min(filling, limit) - frame.scale()) * sculpture.zoom
  middle = low.toward(high, 0.5)
  places.map(place => (place - Vector { x: middle.x, y: middle.y }) * scale)
}

// Each part comes with its nearness. A strand is brought forward, to lie on the flowers beside it.
fn Viewing.parts_of(self, sculpture: Sculpture) -> List<(Part, F64)> {
  var parts = List<(Part, F64)>()
  for i, flower in sculpture.cloth.flowers {
    foot = @places[flower.middle]
    parts.push((:flower(i), foot.z))
    if sculpture.marks.get(flower.stitch) is some(:pin(kind)) {
      head = foot + @facing(flower) * (@frame.scale() * 1.1 * sculpture.zoom)
      parts.push((:pin(foot, head, kind), head.z + 0.01))
    }
  }

  thread = (sculpture.route?.path else []).filter_map(corner => sculpture.cloth.corners.get(corner))
  for i in 1..thread.size {
    (from, to) = (@places[thread[i - 1]], @places[thread[i]])
    parts.push((:strand(from, to), max(from.z, to.z) + (to - from).length()))
  }

  parts
}

// The way that the front of the flower faces.
fn Viewing.facing(self, flower: Flower) -> Vector {
  rim = flower.rim.map(node => @places[node])
  ((rim[2] - rim[0]).cross(rim[4] - rim[0]) + (rim[3] - rim[1]).cross(rim[5] - rim[1])).unit()
}

fn Viewing.pixel(self, place: Vector) -> Point { place.flattened() + @frame.middle() }

fn Viewing.paint_flower(self, pen: Pen, flower: Flower, edit petals: Petals) {
  yarn = yarn_of_flower(@pattern, flower)
  middle = @places[flower.middle]
  rim = flower.rim.map(node => @places[node])
  @paint_backing(pen, flower, middle, rim, yarn)

  halves = 2 * flower.petals
  tips = List.filled_by(flower.petals, i => 2 * i + 1)
  for at in tips.sorted_by(it => on_rim(rim, it, halves).z) {
    tip = on_rim(rim, at, halves)
    across = on_rim(rim, at + 1, halves) - on_rim(rim, at - 1, halves)
    light = light_on((tip - middle).cross(across).unit())

    // In shadow, a ruffle's red would be lost among the pinks.
    is_ruffle = flower.kind() is some(:ruffle)
    picture = petals.picture(yarn, if is_ruffle { max(light, 1.0) } else { light })
    place_petal(pen, picture, @pixel(middle), @pixel(tip), across.flattened())
  }
}

fn Viewing.paint_backing(
  self,
  pen: Pen,
  flower: Flower,
  middle: Vector,
  rim: [Vector],
  yarn: Yarn,
) {
  light = light_on(@facing(flower))
  pen.fill_style = yarn.color(light: 0.42 * light)

  // A regular stitch is nearly flat, but an irregular one's middle can stand out beyond its rim.
  if flower.kind() is not none {
    for side in 0..6 {
      join(pen, [middle, rim[side], rim[(side + 1) % 6]].map(place => @pixel(place)))
      pen.fill()
    }
  }

  join(pen, rim.map(place => @pixel(place)))
  pen.close_path()
  pen.fill()
  ink(pen, 0.08 * (rim[3] - rim[0]).length(), yarn.color(light: 0.5 * light))
}

// The point that's `part` out of `whole` of the way round the rim.
fn on_rim(rim: [Vector], part: Int, whole: Int) -> Vector {
  side = 6 * part / whole
  rim[side % 6].toward(rim[(side + 1) % 6], F64(6 * part % whole) / F64(whole))
}

fn yarn_of_flower(pattern: Pattern, flower: Flower) -> Yarn {
  if flower.stitch.round() > pattern.rounds { return border_yarn }
  kind = flower.kind() else return yarn_of_round(pattern, flower.stitch.round())
  yarn_of_kind(kind)
}

// The back of the fabric is kept dimmer, which makes its folds easier to follow.
fn light_on(facing: Vector) -> F64 {
  if facing.z >= 0.0 { 0.72 + 0.4 * facing.dot(lamp) } else { 0.64 - 0.3 * facing.dot(lamp) }
}

fn Viewing.paint_pin(self, pen: Pen, foot: Vector, head: Vector, kind: Kind) {
  join(pen, [@pixel(foot), @pixel(head)])
  ink(pen, 0.12 * @frame.scale(), shadow)
  ink(pen, 0.06 * @frame.scale(), white)
  paint_pin_head(pen, @pixel(head), @pin_radius(), kind)
}

fn Viewing.pin_radius(self) -> F64 { 0.36 * @frame.scale() }

fn Viewing.paint_strand(self, pen: Pen, from: Vector, to: Vector) {
  join(pen, [@pixel(from), @pixel(to)])
  ink(pen, 0.15 * @frame.scale(), gold)
}
