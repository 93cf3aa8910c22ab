type Rounds = Int where 0 <= it <= 6

expect [0, 1, 2, 5].map(rounds => stitches_within(rounds).size) == [1, 7, 19, 91]

test "each round has six more stitches than the last" (rounds: Rounds) {
  stitches = stitches_within(rounds)
  for round in 1..=rounds {
    expect stitches.count(stitch => stitch.round() == round) == 6 * round
  }
}

test "a stitch shares each of its six grooves with the neighbor on that side" {
  for stitch in stitches_within(3) {
    corners = stitch.corners()
    for side, neighbor in stitch.neighbors() {
      (from, to) = (corners[side], corners[(side + 1) % 6])
      expect are_joined(from, to) and are_joined(to, from)
      expect neighbor.corners().has(from) and neighbor.corners().has(to)
    }
  }
}

test "a corner is joined to its three neighbors and to nothing else" {
  corners = stitches_within(2).flat_map(stitch => stitch.corners())
  for a in corners {
    for b in corners { expect are_joined(a, b) == a.neighbors().has(b) }
  }
}

test "the arrow keys lead from the middle to every stitch of a chart" {
  rounds = each(0..=6)
  var reached: List<Stitch> = [Stitch { x: 0, y: 0 }], done = 0
  while done < reached.size {
    for (across, down) in [(-1, 0), (1, 0), (0, -1), (0, 1)] {
      next = reached[done].moved(across, down, rounds)
      if not reached.has(next) { reached.push(next) }
    }

    done += 1
  }

  expect Set.of(reached) == Set.of(stitches_within(rounds))
}
