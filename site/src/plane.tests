import ./patterns { Pattern }

test "every stitch is a regular hexagon, with its corners clockwise from the top" {
  for stitch in stitches_within(2) {
    for i, corner in stitch.corners() {
      expected = middle_of(stitch) + Point.at_angle((F64(i) * 60.0 - 90.0).to_radians())
      expect (place_of(corner) - expected).length() < 1e-9
    }
  }
}

test "a piece and its border fit in a picture of any shape" {
  (width, height) = each((300.0, 900.0), (900.0, 300.0), (500.0, 500.0))
  frame = Frame { width, height, rounds: each(2, 5) }
  for corner in stitches_within(frame.rounds + 1).flat_map(stitch => stitch.corners()) {
    pixel = frame.to_pixel(place_of(corner))
    expect 0.0 < pixel.x < width and 0.0 < pixel.y < height
    expect (frame.to_chart(pixel) - place_of(corner)).length() < 1e-9
  }
}

test "a point is on the stitch whose cell it's in, and the border has none" {
  expect stitch_at(Point { x: 0.8, y: 0.0 }, 2) == Stitch { x: 0, y: 0 }
  expect stitch_at(Point { x: 0.9, y: 0.0 }, 2) == Stitch { x: 2, y: 0 }
  expect stitch_at(Point { x: 5.0, y: 0.0 }, 2) is none
  expect stitch_at(Point { x: 0.0, y: -90.0 }, 2) is none
}

test "every stitch of every chart can be tapped, right out to its corners" {
  rounds = each(Pattern.all).rounds
  for stitch in stitches_within(rounds + 1) {
    expected = if stitches_within(rounds).has(stitch) { some(stitch) } else { none }
    for corner in stitch.corners() {
      expect stitch_at(middle_of(stitch).toward(place_of(corner), 0.99), rounds) == expected
    }
  }
}
