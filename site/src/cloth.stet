// The real fabric, as a mesh of triangles with a node at each stitch's middle and at each corner.
//
// On the chart, the angles round every node make a full turn. Here the threads are resized until
// the angles round a cup fall short by its missing sixths, and those round a ruffle run over. A
// mesh like that can't lie flat.
import math { pi, tau }

import ./fabric { Fabric }
import ./grid { Corner, Stitch, stitches_within }
import ./patterns { Kind, regular_petals }
import ./plane { Point, middle_of, place_of }

const resizing_passes = 120

// The angles round a node shrink by about 7 radians for each factor of e in its size. Correcting by
// more than a seventh overshoots, which settles the whole mesh sooner.
const resizing_rate = 0.23

// The thread between two nodes is as long as the product of their sizes. `fan` has the other two
// nodes of each triangle that this one is in.
pub data Node { flat: Point, full_angle: F64 = tau, size: F64 = 1.0, fan: List<(Int, Int)> = [] }

// A stitch's nodes. Its rim goes clockwise from the top.
pub data Flower { stitch: Stitch, middle: Int, rim: List<Int>, petals: Int }

// It's none for a regular stitch.
pub fn Flower.kind(self) -> Kind? {
  if @petals == regular_petals { return none }
  if @petals < regular_petals { Kind.cup } else { Kind.ruffle }
}

pub type Cloth {
  pub readonly nodes: List<Node> = [],
  pub readonly flowers: List<Flower> = [],
  pub readonly corners: Map<Corner, Int> = Map(),
}

pub fn Cloth.of(fabric: Fabric) -> Cloth {
  var cloth = Cloth {}
  for stitch in stitches_within(fabric.pattern.rounds + 1) {
    cloth.add_flower(stitch, regular_petals - fabric.distortion_at(stitch))
  }

  for _ in 0..resizing_passes { cloth.resize() }
  cloth
}

fn Cloth.add_flower(edit self, stitch: Stitch, petals: Int) {
  middle = @nodes.size
  @nodes.push(Node { flat: middle_of(stitch), full_angle: F64(petals) * pi / 3.0 })
  var rim = List<Int>()
  for corner in stitch.corners() { rim.push(@node_at(corner)) }
  for side in 0..6 {
    (left, right) = (rim[side], rim[(side + 1) % 6])
    @nodes[middle].fan.push((left, right))
    @nodes[left].fan.push((right, middle))
    @nodes[right].fan.push((middle, left))
  }

  @flowers.push(Flower { stitch, middle, rim, petals })
}

fn Cloth.node_at(edit self, corner: Corner) -> Int {
  if @corners.get(corner) is some(node) { return node }
  @corners[corner] = @nodes.size
  @nodes.push(Node { flat: place_of(corner) })
  @nodes.size - 1
}

// A node on the outer edge has no ring of triangles to close, so it keeps its size.
fn Cloth.resize(edit self) {
  for i in 0..@nodes.size {
    if @nodes[i].fan.size < 6 { continue }
    excess = @angle_round(i) - @nodes[i].full_angle
    @nodes[i].size *= (resizing_rate * excess.clamp(-0.5, 0.5)).exp()
  }
}

pub fn Cloth.length(self, from: Int, to: Int) -> F64 { @nodes[from].size * @nodes[to].size }

// The angle at `node` in its triangle with the other two.
fn Cloth.angle(self, node: Int, left: Int, right: Int) -> F64 {
  (a, b, far) = (@length(node, left), @length(node, right), @length(left, right))
  ((a * a + b * b - far * far) / (2.0 * a * b)).clamp(-1.0, 1.0).acos()
}

fn Cloth.angle_round(self, node: Int) -> F64 {
  var total = 0.0
  for (left, right) in @nodes[node].fan { total += @angle(node, left, right) }
  total
}
