part of survey

// The pins of a kind and the stitches of that kind are in the same places, so neither are more.
proof fn as_many_pins(marks: Map<Stitch, Mark>, irregular: Map<Stitch, Kind>, kind: Kind) {
  require every stitch: Stitch {
    (marks.get(stitch) == Mark.pin(kind)) == (irregular.get(stitch) == kind)
  }

  claim marks.values().count(mark => mark == :pin(kind))
    == irregular.values().count(it => it == kind)

  pinned = marks.keys().filter(stitch => marks.get(stitch) == Mark.pin(kind))
  hidden = irregular.keys().filter(stitch => irregular.get(stitch) == kind)
  prove pinned.all_distinct(it => it)
  prove hidden.all_distinct(it => it)
  prove every stitch in pinned { hidden.has(stitch) }
  prove every stitch in hidden { pinned.has(stitch) } by {
    prove irregular.get(stitch) == kind
    prove marks.get(stitch) == Mark.pin(kind)
    prove marks.keys().has(stitch)
  }

  pigeonhole(pinned, it => it, hidden)
  pigeonhole(hidden, it => it, pinned)
  prove pinned.size == hidden.size
  prove pinned.size == marks.values().count(mark => mark == :pin(kind))
  prove hidden.size == irregular.values().count(it => it == kind)
}
