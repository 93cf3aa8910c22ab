// Lets the cloth go. Each thread is a spring that pulls toward its real length, and the cloth
// resists creasing a little. Nothing else gives it its shape.
import ./cloth { Cloth }
import ./plane { Point }
import ./space { Vector, eased }

// The threads are let out slowly over the first ticks, and by the last the cloth has all but
// stopped.
const easing_ticks = 600.0
pub const settling_ticks = 1800

const thread_stiffness = 0.3
const fold_stiffness = 0.007
const momentum = 0.985
const nudge = 0.003

data Thread { from: Int, to: Int, length: F64 }

// Two triangles that share the thread between `ends`.
data Fold { ends: (Int, Int), wings: (Int, Int) }

pub type Drape {
  pub readonly places: List<Vector>,
  pub readonly ticks: Int = 0,
  speeds: List<Vector>,
  threads: List<Thread>,
  folds: List<Fold>,
}

pub fn Drape.of(cloth: Cloth) -> Drape {
  // Each thread is listed once, with the far corner of the one or two triangles that it's in.
  var wings = Map<(Int, Int), List<Int>>()
  for i, node in cloth.nodes {
    for (left, right) in node.fan {
      wings.get_or_insert((min(left, right), max(left, right)), []).push(i)
    }
  }

  var threads = List<Thread>(), folds = List<Fold>()
  for ends, far in wings {
    threads.push(Thread { from: ends.0, to: ends.1, length: cloth.length(ends.0, ends.1) })
    if far.size == 2 { folds.push(Fold { ends, wings: (far[0], far[1]) }) }
  }

  places = cloth.nodes.map(node => Vector { x: node.flat.x, y: node.flat.y })
  speeds = cloth.nodes.map(node => Vector { z: nudge * first_lift(cloth, node.flat) })
  Drape { places, speeds, threads, folds }
}

// A flat sheet is balanced between buckling up and buckling down. This breaks the tie, so that all
// the cups rise on the same side, and each ruffle begins as a saddle.
fn first_lift(cloth: Cloth, point: Point) -> F64 {
  var lift = 0.0
  for flower in cloth.flowers {
    middle = cloth.nodes[flower.middle].flat
    away = point - middle
    if flower.kind() is some(:cup) { lift -= away.length() }
    if flower.kind() is some(:ruffle) {
      lift += 0.6 * away.length() * (2.0 * (away.angle() - middle.angle())).cos()
    }
  }

  lift
}

pub fn Drape.run_until(edit self, ticks: Int) {
  while @ticks < min(ticks, settling_ticks) {
    @pull_threads(eased(F64(@ticks), 0.0, easing_ticks))
    @smooth_folds()
    for i in 0..@places.size {
      @speeds[i] = @speeds[i] * momentum
      @places[i] += @speeds[i]
    }

    @ticks += 1
  }

  // The cloth is kept about the origin, so that it doesn't drift out of sight.
  var total = Vector {}
  for place in @places { total += place }
  middle = total * (1.0 / F64(@places.size))
  for edit place in @places { place -= middle }
}

// On the chart every thread is one unit long.
fn Drape.pull_threads(edit self, released: F64) {
  for thread in @threads {
    along = @places[thread.to] - @places[thread.from]
    wanted = 1.0 + (thread.length - 1.0) * released
    pull = along * (thread_stiffness * (1.0 - wanted / max(along.length(), 1e-9)))
    @speeds[thread.from] += pull
    @speeds[thread.to] -= pull
  }
}

// A fold is flat when the point between its wings is the point between its ends.
fn Drape.smooth_folds(edit self) {
  for fold in @folds {
    ((a, b), (c, d)) = (fold.ends, fold.wings)
    push = (@places[c] + @places[d] - @places[a] - @places[b]) * fold_stiffness
    @speeds[a] += push
    @speeds[b] += push
    @speeds[c] -= push
    @speeds[d] -= push
  }
}
