import json { Json }

pub const regular_petals = 6

// A pattern says how large a piece is and what's hidden in it, but not where.
//
// `depth` is how many petals each cup lacks and each ruffle gains, compared with a regular stitch.
// `steps` is how far the beetle may walk, and `par` how far a thrifty surveyor would.
pub table Pattern | title: Str | rounds: Int | cups: Int | ruffles: Int | depth: Int | steps: Size
    | par: Size {
  acorn   | "Acorn cap"    | 2 | 1 | 0 | 1 | 120 | 70
  petal   | "Rose petal"   | 3 | 0 | 1 | 1 | 150 | 100
  oyster  | "Oyster shell" | 3 | 1 | 1 | 1 | 210 | 150
  pod     | "Pea pod"      | 4 | 2 | 0 | 1 | 300 | 200
  hat     | "Jester's hat" | 4 | 3 | 0 | 2 | 320 | 230
  lettuce | "Lettuce leaf" | 5 | 0 | 3 | 1 | 420 | 290
  orchid  | "Orchid"       | 4 | 1 | 2 | 2 | 350 | 260
  reef    | "Coral reef"   | 5 | 2 | 2 | 2 | 520 | 420
}

// A cup has stitches missing, and a ruffle has extra ones. `symbol` is an SVG path, for a pin of
// radius 10.
pub table Kind | symbol: Literal {
  cup          | "M-5 -3 C-5 7 5 7 5 -3"
  ruffle       | "M-6 2 Q-4.5 -7 -2 0 T2 0 T6 -2"
}

Pattern is Json
Kind is Json

pub fn Pattern.count_of(self, kind: Kind) -> Int {
  match kind {
    :cup => @cups
    :ruffle => @ruffles
  }
}

// The sixths of a turn that one such stitch gives the arrow, in the direction of the walk.
pub fn Pattern.distortion_of(self, kind: Kind) -> Int {
  claim if kind == :cup { result > 0 } else { result < 0 }
  claim result.abs() == @depth

  match kind {
    :cup => @depth
    :ruffle => -@depth
  }
}

// The kinds that the pattern has at least one of.
pub fn Pattern.kinds(self) -> List<Kind> { Kind.all.filter(kind => @count_of(kind) > 0) }
