test "the hexagons tile: the inner ones have five neighbors, the corners three and the sides four" {
  mirror = each(Mirror.all)
  here = center_of(mirror, 10.0)
  gaps = Mirror.all.filter(it => it != mirror).map(other => {
    there = center_of(other, 10.0)
    (there.x - here.x).hypot(there.y - here.y)
  })

  expect gaps.all(gap => gap > 17.3)
  expect gaps.count(gap => gap < 17.4) == [5, 3, 4][Int(mirror.ring)]
}
