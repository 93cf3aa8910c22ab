// Chooses a loop for the player, going by the notebook alone.
//
// It tries many loops on a sample of the arrangements that fit, and takes the one that would tell
// the most for its length.
import ./deduction { arrangements_of, count_arrangements, sample_fabrics }
import ./fabric { Fabric }
import ./forecast { forecast }
import ./grid { Stitch, stitches_within }
import ./loops { Loop }
import ./patterns { Pattern }
import ./survey { Reading, Survey }

const sample_size = 400

// What it tells to learn that the piece is among this many of the sample, times how likely that is.
// The build works these out, so that no browser's logarithm can break a tie its own way.
const expected_bits = List.filled_by(sample_size + 1, count => {
  chance = F64(count) / F64(sample_size)
  if count == 0 { 0.0 } else { -chance * chance.log2() }
})

// Why there's no loop to suggest.
pub type Obstacle = already_sure | too_few_steps

pub fn Obstacle.of(survey: Survey) -> Obstacle? {
  spec is_sure = arrangements_of(survey.pattern(), survey.readings) == 1
  claim (result is some(:already_sure)) == is_sure
  claim (result is some(:too_few_steps)) == (not is_sure and survey.steps_left() < 6)

  if count_arrangements(survey.pattern(), survey.readings) == 1 { return Obstacle.already_sure }
  if survey.is_out_of_steps() { Obstacle.too_few_steps } else { none }
}

// This is the only way to a suggestion, so there's none without the survey's counting as helped.
pub fn take_suggestion(edit survey: Survey) -> Loop {
  require not survey.is_over
  claim survey.is_helped and survey.readings == old survey.readings
  claim result == suggestion_for(survey.pattern(), survey.readings, survey.steps_left())
  claim result.direction() == 1 and result.length() <= survey.steps_left()
  claim forecast(survey.pattern(), survey.readings, result).size >= 2

  survey.accept_help()
  suggestion_for(survey.pattern(), survey.readings, survey.steps_left())
}

// Neither the hidden stitches, the marks nor any earlier help makes a difference to the answer.
pub proof fn a_suggestion_gives_nothing_away(a: Survey, b: Survey) {
  require a.pattern() == b.pattern() and a.readings == b.readings
  claim Obstacle.of(a) == Obstacle.of(b)
  claim suggestion_for(a.pattern(), a.readings, a.steps_left())
    == suggestion_for(b.pattern(), b.readings, b.steps_left())
}

// Any two arrangements differ at some stitch, so without an obstacle there's always a loop.
fn suggestion_for(pattern: Pattern, readings: [Reading], steps_left: Int) -> Loop {
  route = Loop.outlining(best_patch(pattern, readings, steps_left)) else panic("a band is whole")
  if route.length() > steps_left or forecast(pattern, readings, route).size < 2 {
    panic("the best loop is of no use")
  }

  route
}

fn best_patch(pattern: Pattern, readings: [Reading], steps_left: Int) -> List<Stitch> {
  chart = stitches_within(pattern.rounds)
  fabrics = sample_fabrics(pattern, readings, sample_size)
  suspects = Set.of(fabrics.flat_map(fabric => fabric.irregular.keys()))
  sample = fabrics.map(fabric => placings_of(fabric, chart))
  bands = bands_among(chart.filter(stitch => suspects.has(stitch)), steps_left)
  best = bands.max_by(band => band.worth(band.bits(pattern, chart, sample)))
    else panic("no loop is short enough")
  chart.filter(stitch => best.has(stitch))
}

// An irregular stitch's place in the chart's list, with 1 for a cup and -1 for a ruffle.
data Placing { place: Int, surplus: Int }

fn placings_of(fabric: Fabric, chart: [Stitch]) -> List<Placing> {
  fabric.irregular.map((stitch, kind) => Placing {
    place: chart.find(stitch) else panic("it's off the chart"),
    surplus: if kind == :cup { 1 } else { -1 },
  })
}

// What a rubber band round some stitches takes in. A honeycomb has rows that run three ways, and
// these are the first and the last of each.
data Band { first: [Int; 3], last: [Int; 3] }

fn rows_of(stitch: Stitch) -> [Int; 3] {
  [stitch.y, (stitch.x + stitch.y) / 2, (stitch.x - stitch.y) / 2]
}

// The bands round each suspect and its nearest few, from the suspect alone up to this length.
fn bands_among(suspects: [Stitch], longest: Int) -> List<Band> {
  var bands = Set<Band>()
  for middle in suspects {
    var band = Band { first: rows_of(middle), last: rows_of(middle) }
    for stitch in suspects.sorted_by(
      it => (it.x - middle.x).pow(2) + 3 * (it.y - middle.y).pow(2)
    ) {
      if stitch != middle and band.has(stitch) { continue }
      band.stretch_to(stitch)
      if band.length() > longest { break }
      bands.add(band)
    }
  }

  bands.keys()
}

fn Band.stretch_to(edit self, stitch: Stitch) {
  for way, row in rows_of(stitch) {
    @first[way] = min(@first[way], row)
    @last[way] = max(@last[way], row)
  }
}

fn Band.has(self, stitch: Stitch) -> Bool {
  rows = rows_of(stitch)
  [0, 1, 2].all(way => @first[way] <= rows[way] <= @last[way])
}

// The beetle crosses each row twice.
fn Band.length(self) -> Int { [0, 1, 2].sum(way => 2 * (@last[way] - @first[way] + 1)) }

// How much a walk round the band can be expected to tell.
fn Band.bits(self, pattern: Pattern, chart: [Stitch], sample: [List<Placing>]) -> F64 {
  is_inside = chart.map(stitch => @has(stitch))
  var counts = List.filled(pattern.ruffles + 1 + pattern.cups, 0)
  for placings in sample {
    counts[
      pattern.ruffles + placings.sum(it => if is_inside[it.place] { it.surplus } else { 0 })
    ] += 1
  }

  counts.sum(count => expected_bits[count])
}

// Going by plain bits for each step would try one stitch after another, and an unlucky player would
// run out of steps. Squaring them favors an even split.
fn Band.worth(self, bits: F64) -> F64 { bits * bits / F64(@length()) }
