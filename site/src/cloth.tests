import ./helpers { around, at, blob, fabric_with }
import ./loops { Loop }
import ./patterns { Kind, Pattern }

// The angle that the beetle has on its right at `here`, measured in the cloth's triangles.
fn angle_on_right(cloth: Cloth, before: Int, here: Int, after: Int) -> F64 {
  var total = 0.0, from = after
  while from != before {
    (_, to) = cloth.nodes[here].fan.first_where(it => it.0 == from) else panic("off the cloth")
    total += cloth.angle(here, from, to)
    from = to
  }

  total
}

// Carries an arrow round the cloth without ever twisting it. Each time the beetle turns right, the
// arrow swings left on its back, and on getting home the beetle itself has gone round once.
fn carried_sixths(cloth: Cloth, route: Loop) -> F64 {
  nodes = route.path[1..].map(corner => cloth.corners.get(corner) else panic("off the cloth"))
  var arrow = F64(route.direction()) * tau
  for i, here in nodes {
    (before, after) = (nodes[(i + nodes.size - 1) % nodes.size], nodes[(i + 1) % nodes.size])
    arrow -= pi - angle_on_right(cloth, before, here, after)
  }

  arrow / (tau / 6.0)
}

type Seed = Int where 0 <= it < 1000

test "an arrow that's really carried over the cloth turns as the game says" (
  pattern: Pattern,
  seed: Seed,
  start: u8,
  moves: [(u8, u8); 30],
) {
  fabric = Fabric.crocheted(pattern, seed)
  cloth = Cloth.of(fabric)
  whole = around(stitches_within(pattern.rounds))
  patch = blob(pattern.rounds, start, moves) else whole
  for route in [whole, patch, patch.reversed()] {
    expect carried_sixths(cloth, route).is_near(F64(fabric.turn(route)), 0.001)
  }
}

test "irregular stitches can be packed together" {
  kind = each(Kind.cup, :ruffle)
  fabric = fabric_with(:reef, [(at(0, 0), kind), (at(2, 0), kind), (at(1, 1), kind)])
  cloth = Cloth.of(fabric)
  for route in [Loop.round(at(0, 0)), around(stitches_within(1))] {
    expect carried_sixths(cloth, route).is_near(F64(fabric.turn(route)), 0.001)
  }
}

test "each flower is of the kind that was hidden there" {
  fabric = Fabric.crocheted(each(Pattern.all), 1)
  for flower in Cloth.of(fabric).flowers {
    expect flower.kind() == fabric.irregular.get(flower.stitch)
  }
}
