// Finds the cups and ruffles that can be seen in the relaxed piece, and room for a close-up of
// each. A ruffle's stitch shrinks as it relaxes, until it's too small to notice or to count its
// petals. All places are in pixels from the middle of the picture.
import math { tau }

import ./cloth { Cloth, Flower }
import ./grid { Stitch }
import ./plane { Frame, Point }
import ./space { Vector }

// These sizes are shares of the picture's shorter side.
const least_outline_radius = 0.036
const least_outline_gap = 0.004
const close_up_radius = 0.064
const clearance = 0.01
const leader_lengths = [0.12, 0.04, 0.22]
const sidesteps = [0.002, 0.006, 0.02]

// The page has the steps and the dial over the picture's top corners, and a slider along its foot.
const corner_radius = 0.31
const foot_height = 0.12

const directions = 36

// How much of the way to its best place a close-up goes in each picture.
const drift = 0.03

pub data Circle { middle: Point, radius: F64 }

// `bounds` is a circle around the outline.
pub data Spot { flower: Flower, outline: List<Point>, bounds: Circle }

// `places` has each of the cloth's nodes, as the player sees it.
pub fn spots_in_sight(cloth: Cloth, places: [Vector], frame: Frame) -> List<Spot> {
  cloth.flowers
    .filter(flower => flower.kind() is not none and is_in_sight(flower, cloth, places))
    .map(flower => Spot.of(flower, places, frame))
}

// Whether its middle shows, or the point halfway out to any of its corners.
fn is_in_sight(flower: Flower, cloth: Cloth, places: [Vector]) -> Bool {
  middle = places[flower.middle]
  samples = [middle] + flower.rim.map(node => middle.toward(places[node], 0.5))
  samples.any(sample => is_uncovered(Vector { ..sample, z: middle.z }, cloth, places))
}

// A flower is painted over all that's further off than its middle.
pub fn is_uncovered(place: Vector, cloth: Cloth, places: [Vector]) -> Bool {
  not cloth.flowers.any(
    it => places[it.middle].z > place.z and covers(it, places, place.flattened())
  )
}

fn covers(flower: Flower, places: [Vector], point: Point) -> Bool {
  middle = places[flower.middle].flattened() - point
  for side, node in flower.rim {
    left = places[node].flattened() - point
    right = places[flower.rim[(side + 1) % 6]].flattened() - point
    (a, b, c) = (middle.cross(left), left.cross(right), right.cross(middle))
    if a * b > 0.0 and b * c > 0.0 { return true }
  }

  false
}

// The outline is a band stretched around the stitch, and stands further off a small one.
fn Spot.of(flower: Flower, places: [Vector], frame: Frame) -> Spot {
  nodes = ([flower.middle] + flower.rim).map(node => places[node].flattened())
  var middle = Point {}
  for node in nodes { middle += node * (1.0 / F64(nodes.size)) }
  reach = nodes.map(node => (node - middle).length()).max() else panic("a flower has nodes")
  gap = max(least_outline_radius * frame.side() - reach, least_outline_gap * frame.side())
  outline = ways_from(0.0).map(way => {
    (nodes.max_by(node => node.dot(way)) else panic("a flower has nodes")) + way * gap
  })

  Spot { flower, outline, bounds: Circle { middle, radius: reach + gap } }
}

pub fn Spot.edge_toward(self, target: Point) -> Point {
  @outline.min_by(point => (point - target).length()) else panic("an outline has points")
}

fn ways_from(angle: F64) -> List<Point> {
  List.filled_by(directions, i => Point.at_angle(angle + tau * F64(i) / F64(directions)))
}

// Where each close-up was in the last picture, measured from its spot. Without that they would hop
// about as the piece turns.
pub type Layout { offsets: Map<Stitch, Point> = Map() }

pub fn Layout.new() -> Layout { Layout {} }

// Each spot's close-up goes as near as there's room to where it wishes to be.
pub fn Layout.place(edit self, spots: [Spot], pins: [Circle], frame: Frame) -> List<Circle> {
  side = frame.side()
  corners = [-1.0, 1.0].map(x => Circle {
    middle: Point { x: x * frame.middle().x, y: -frame.middle().y },
    radius: corner_radius * side,
  })

  var taken = spots.map(spot => spot.bounds) + pins + corners
  var close_ups = List<Circle>()
  for spot in spots {
    choices = choices_around(spot.bounds, @offsets.get(spot.flower.stitch), frame)
    best = choices.min_by(
      it => (it.crowding(taken, clearance * side), (it.middle - choices[0].middle).length())
    ) else panic("there are no choices")
    taken.push(best)
    close_ups.push(best)
  }

  @offsets.clear()
  for i, spot in spots {
    @offsets[spot.flower.stitch] = close_ups[i].middle - spot.bounds.middle
  }

  close_ups
}

// The first is its wish, which is to be on the side that's away from the middle of the piece. Any
// that would stick out of the picture are pushed back in.
fn choices_around(spot: Circle, last_offset: Point?, frame: Frame) -> List<Circle> {
  (side, half) = (frame.side(), frame.middle())
  (radius, margin) = (close_up_radius * side, (close_up_radius + clearance) * side)
  ways = ways_from(spot.middle.angle())
  around =
    leader_lengths.flat_map(length => ways.map(way => way * (spot.radius + length * side + radius)))
  wish = last_offset?.toward(around[0], drift) else around[0]
  nearby = sidesteps.flat_map(step => ways.map(way => wish + way * (step * side)))
  ([wish] + nearby + around).map(offset => {
    place = spot.middle + offset
    x = place.x.clamp(margin - half.x, half.x - margin)
    y = place.y.clamp(margin - half.y, half.y - margin - foot_height * side)
    Circle { middle: Point { x, y }, radius }
  })
}

// How much nearer than `gap` it comes to the others, in all.
fn Circle.crowding(self, others: [Circle], gap: F64) -> F64 {
  var total = 0.0
  for other in others {
    total += max(@radius + other.radius + gap - (@middle - other.middle).length(), 0.0)
  }

  total
}
