import random

import ./grid { Stitch, stitches_within }
import ./loops { Loop, is_inside }
import ./patterns { Kind, Pattern }

pub data Fabric { pattern: Pattern, irregular: Map<Stitch, Kind> }

// It hides as many of each kind as its pattern says, and all of them are on the chart.
pub spec fn Fabric.follows_pattern(self) -> Bool {
  @irregular.values().count(kind => kind == :cup) == @pattern.cups
    and @irregular.values().count(kind => kind == :ruffle) == @pattern.ruffles
    and every stitch, _ in @irregular { stitch.round() <= @pattern.rounds }
}

// The same seed always hides the stitches in the same places, and every choice of places is as
// likely.
pub fn Fabric.crocheted(pattern: Pattern, seed: Int) -> Fabric {
  claim result.pattern == pattern and result.follows_pattern()

  var rng = random.new(seed)
  places = rng.sample(stitches_within(pattern.rounds), pattern.cups + pattern.ruffles)
  var irregular = Map<Stitch, Kind>()
  prove places.size == pattern.cups + pattern.ruffles
  prove every stitch in places { stitch.round() <= pattern.rounds }
  prove places.all_distinct(it => it)
  for i, stitch in places {
    invariant every other, _ in irregular { places[..i].has(other) }
    invariant irregular.values().count(kind => kind == :cup) == min(i, pattern.cups)
    invariant irregular.values().count(kind => kind == :ruffle) == max(i - pattern.cups, 0)

    irregular[stitch] = if i < pattern.cups { :cup } else { :ruffle }
  }

  Fabric { pattern, irregular }
}

// How many sixths of a turn are missing from the fabric round this stitch.
pub fn Fabric.distortion_at(self, stitch: Stitch) -> Int {
  kind = @irregular.get(stitch) else return 0
  @pattern.distortion_of(kind)
}

pub spec fn Fabric.distortion_inside(self, route: Loop) -> Int {
  @irregular.keys().sum(stitch => @share(route, stitch))
}

pub spec fn Fabric.share(self, route: Loop, stitch: Stitch) -> Int {
  if is_inside(route.path, stitch) { @distortion_at(stitch) } else { 0 }
}

// How far an arrow has turned clockwise after it's carried round the loop, in sixths of a turn.
// Whole turns are kept, so six is not the same as none.
pub fn Fabric.turn(self, route: Loop) -> Int {
  claim result == route.direction() * @distortion_inside(route)

  @irregular.keys().sum(stitch => route.winding(stitch) * @distortion_at(stitch))
}

pub fn Fabric.count_inside(self, route: Loop, kind: Kind) -> Int {
  claim result == @irregular.count((stitch, it) => it == kind and is_inside(route.path, stitch))

  @irregular.count((stitch, it) => it == kind and route.encloses(stitch))
}

pub proof fn reversing_a_walk_reverses_the_turn(fabric: Fabric, route: Loop) {
  claim fabric.turn(route.reversed()) == -fabric.turn(route)

  back = route.reversed()
  sum_same(
    fabric.irregular.keys(),
    stitch => fabric.share(back, stitch),
    stitch => fabric.share(route, stitch),
  )
}

// However close the others are, a loop round one stitch reads that stitch alone.
pub proof fn a_stitch_can_be_read_by_itself(fabric: Fabric, stitch: Stitch) {
  claim fabric.turn(Loop.round(stitch)) == fabric.distortion_at(stitch)
  claim (fabric.turn(Loop.round(stitch)) != 0) == fabric.irregular.has(stitch)

  ring = Loop.round(stitch)
  keys = fabric.irregular.keys()
  if keys.find(stitch) is some(at) {
    sum_differs_at(keys, at, other => fabric.share(ring, other), _ => 0)
  } else {
    sum_bounds(keys, other => fabric.share(ring, other), 0, 0)
  }
}

// It doesn't matter in what order the irregular stitches are listed.
pub proof fn equal_fabrics_read_alike(a: Fabric, b: Fabric, route: Loop) {
  require a == b
  claim a.distortion_inside(route) == b.distortion_inside(route)

  permutation_of_equal_maps(a.irregular, b.irregular)
  prove is_permutation(a.irregular.keys(), b.irregular.keys())
  sum_same(b.irregular.keys(), stitch => a.share(route, stitch), stitch => b.share(route, stitch))
}
