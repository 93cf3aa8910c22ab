import ./helpers { around, at, fabric_with }

test "a cup turns the arrow with the walk, a ruffle against it, and together they cancel" {
  fabric = fabric_with(:oyster, [(at(0, 0), :cup), (at(2, 0), :ruffle)])
  expect fabric.turn(around([at(0, 0), at(-2, 0)])) == 1
  expect fabric.turn(around([at(0, 0), at(-2, 0)]).reversed()) == -1
  expect fabric.turn(around([at(2, 0), at(4, 0)])) == -1
  expect fabric.turn(around([at(0, 0), at(2, 0)])) == 0
  expect fabric.turn(around([at(1, 1)])) == 0
}

test "a full turn is recorded as six sixths, and not as none" (seed: Int) {
  fabric = Fabric.crocheted(:hat, seed)
  expect fabric.turn(around(stitches_within(4))) == 6
  expect fabric.turn(around(stitches_within(4)).reversed()) == -6
}

test "a piece hides just what its pattern says, on the chart" (pattern: Pattern, seed: Int) {
  fabric = Fabric.crocheted(pattern, seed)
  expect fabric.irregular.count((_, kind) => kind == :cup) == pattern.cups
  expect fabric.irregular.count((_, kind) => kind == :ruffle) == pattern.ruffles
  expect fabric.irregular.all((stitch, _) => stitch.round() <= pattern.rounds)
}

test "any stitch may be the irregular one" {
  var seen = Set<Stitch>()
  for seed in 0..200 { seen.add(Fabric.crocheted(:acorn, seed).irregular.keys()[0]) }
  expect seen.size == 19
}
