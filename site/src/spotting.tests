import ./grid { Stitch }
import ./helpers { at, fabric_with }

const phone = Frame { width: 390.0, height: 382.0, rounds: 3 }
const cup = at(-4, 0)
const ruffle = at(4, 0)

fn oyster() -> Cloth {
  Cloth.of(fabric_with(:oyster, [(cup, :cup), (ruffle, :ruffle)]))
}

// The right half is folded onto the left, in front of it if `lift` is positive.
fn seen_when_folded(lift: F64) -> List<Stitch> {
  cloth = oyster()
  places = cloth.nodes.map(node => {
    flat = node.flat
    Vector { x: -flat.x.abs() + 0.1 * flat.x, y: flat.y, z: lift * max(flat.x, 0.0) } * 20.0
  })

  spots_in_sight(cloth, places, phone).map(spot => spot.flower.stitch)
}

test "a stitch that's behind a fold isn't picked out" {
  expect seen_when_folded(0.2) == [ruffle] and seen_when_folded(-0.2) == [cup]
}

test "an outline is clear of its stitch, and over 25 pixels across on a phone however small that is" {
  (cloth, scale) = (oyster(), each(0.5, 5.0, 40.0))
  places = cloth.nodes.map(node => Vector { x: node.flat.x, y: node.flat.y } * scale)
  spots = spots_in_sight(cloth, places, phone)
  expect spots.map(spot => spot.flower.stitch) == [cup, ruffle]
  for spot in spots {
    middle = places[spot.flower.middle].flattened()
    for point in spot.outline {
      expect max(scale, 12.5) < (point - middle).length() < max(scale + 2.0, 15.0)
    }
  }
}
