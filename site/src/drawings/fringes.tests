fn is_straight(points: [Point]) -> Bool { points.all(point => (point.y - points[0].y).abs() < 2.0) }

test "the bands are straight on a sound mirror, and the mildest fault bends them" {
  expect is_straight(band(0.4, none))
  expect not is_straight(band(0.4, Trouble { kind: each(Kind.all), severity: 24 }))
}
