test "hundreds of hippos lie apart, and each has a neighbor close by" {
  var rng = random.new(each(0, 1, 2, -7))
  spots = scatter(edit rng)
  expect 700 <= spots.size <= 900
  for index in 1..spots.size {
    gaps = spots[..index].map(other => spots[index].distance(other))
    expect gaps.min() is some(gap) and 100 <= gap <= 130
  }
}

test "distances are straight lines" {
  corner = Spot { x: 0, y: 0 }
  spot = Spot { x: 300, y: 400 }
  expect corner.distance(spot) == 500
  expect corner.is_within(500, spot) and not corner.is_within(499, spot)
}
