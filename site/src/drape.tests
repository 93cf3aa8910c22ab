import ./fabric { Fabric }
import ./helpers { at, fabric_with }
import ./patterns { Pattern }

fn settled(cloth: Cloth) -> Drape {
  var drape = Drape.of(cloth)
  drape.run_until(settling_ticks)
  drape
}

// The heights above the middle stitch of the six tips of a piece with three rounds.
fn tip_heights(fabric: Fabric) -> List<F64> {
  cloth = Cloth.of(fabric)
  drape = settled(cloth)
  heights = Map.of(cloth.flowers, flower => (flower.stitch, drape.places[flower.middle].z))
  tips = [at(8, 0), at(4, 4), at(-4, 4), at(-8, 0), at(-4, -4), at(4, -4)]
  tips.map(
    tip => (heights.get(tip) else panic("no tip")) - (heights.get(at(0, 0)) else panic("no middle"))
  )
}

test "regular fabric lies flat, a cup makes a cone and a ruffle makes a saddle" {
  expect tip_heights(fabric_with(:oyster, [])).all(height => height == 0.0)
  expect tip_heights(fabric_with(:oyster, [(at(0, 0), :cup)])).all(height => height < -2.5)
  saddle = tip_heights(fabric_with(:oyster, [(at(0, 0), :ruffle)]))
  expect saddle[0] > 2.0 and saddle[3] > 2.0
  expect [1, 2, 4, 5].all(tip => saddle[tip] < -0.5)
}

fn strains_in(drape: Drape) -> List<F64> {
  drape.threads.map(
    it => ((drape.places[it.to] - drape.places[it.from]).length() / it.length - 1.0).abs()
  )
}

test "every pattern comes to rest with its threads near their real lengths" {
  pattern = each(Pattern.all)
  for seed in 0..3 {
    drape = settled(Cloth.of(Fabric.crocheted(pattern, seed)))
    strains = strains_in(drape)
    expect strains.all(strain => strain < 0.15)
    expect strains.count(strain => strain > 0.03) < strains.size / 10
    expect drape.speeds.all(speed => speed.length() < 0.005)
  }
}

// These were the worst of the first 20,000 seeds.
test "the most strained pieces known keep to the limit that the README gives" {
  (pattern, seed) = each((Pattern.reef, 2897), (Pattern.orchid, 5591))
  expect strains_in(settled(Cloth.of(Fabric.crocheted(pattern, seed)))).all(strain => strain < 0.27)
}
