// Finds the cups and ruffles that can be seen in the relaxed piece. A ruffle's stitch shrinks as it
// relaxes, and could be overlooked. All places are in pixels from the middle of the picture.
import math { tau }

import ./cloth { Cloth, Flower }
import ./plane { Frame, Point }
import ./space { Vector }

// These sizes are shares of the picture's shorter side.
const least_outline_radius = 0.036
const least_outline_gap = 0.004

const outline_points = 36

pub data Circle { middle: Point, radius: F64 }

// `bounds` is a circle around the outline.
pub data Spot { flower: Flower, outline: List<Point>, bounds: Circle }

// `places` has each of the cloth's nodes, as the player sees it.
pub fn spots_in_sight(cloth: Cloth, places: [Vector], frame: Frame) -> List<Spot> {
  cloth.flowers
    .filter(flower => flower.petals != 6 and is_in_sight(flower, cloth, places))
    .map(flower => Spot.of(flower, places, frame))
}

// Whether its middle shows, or the point halfway out to any of its corners.
fn is_in_sight(flower: Flower, cloth: Cloth, places: [Vector]) -> Bool {
  middle = places[flower.middle]
  samples = [middle] + flower.rim.map(node => middle.toward(places[node], 0.5))
  samples.any(sample => is_uncovered(Vector { ..sample, z: middle.z }, cloth, places))
}

// A flower is painted over all that's further off than its middle.
pub fn is_uncovered(place: Vector, cloth: Cloth, places: [Vector]) -> Bool {
  not cloth.flowers.any(
    it => places[it.middle].z > place.z and covers(it, places, place.flattened())
  )
}

fn covers(flower: Flower, places: [Vector], point: Point) -> Bool {
  middle = places[flower.middle].flattened() - point
  for side, node in flower.rim {
    left = places[node].flattened() - point
    right = places[flower.rim[(side + 1) % 6]].flattened() - point
    (a, b, c) = (middle.cross(left), left.cross(right), right.cross(middle))
    if a * b > 0.0 and b * c > 0.0 { return true }
  }

  false
}

// The outline is a band stretched around the stitch, and stands further off a small one.
fn Spot.of(flower: Flower, places: [Vector], frame: Frame) -> Spot {
  nodes = ([flower.middle] + flower.rim).map(node => places[node].flattened())
  var middle = Point {}
  for node in nodes { middle += node * (1.0 / F64(nodes.size)) }
  reach = nodes.map(node => (node - middle).length()).max() else panic("a flower has nodes")
  gap = max(least_outline_radius * frame.side() - reach, least_outline_gap * frame.side())
  outline = List.filled_by(outline_points, i => {
    way = Point.at_angle(tau * F64(i) / F64(outline_points))
    (nodes.max_by(node => node.dot(way)) else panic("a flower has nodes")) + way * gap
  })

  Spot { flower, outline, bounds: Circle { middle, radius: reach + gap } }
}
