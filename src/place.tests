fn hippo_at(x: lake.Across, y: lake.Down) -> Hippo { Hippo { at: Spot { x, y } } }

test "a place is the pixel in which a spot lies" {
  expect of(Spot { x: 4, y: 5 }) == Place { x: 0, y: 1 }
  expect of(lake.middle) == Place { x: 480, y: 288 }
  expect of(Spot { x: 4799, y: 2879 }) == Place { x: 959, y: 575 }
}

test "nearness is measured in a straight line, between whole pixels" {
  goal = Place { x: 100, y: 100 }
  expect goal.nearest_hippo([hippo_at(650, 500), hippo_at(600, 600)]) == 1

  // On the lake the first is nearer to the middle of that pixel, but its own pixel is farther off.
  expect goal.nearest_hippo([hippo_at(600, 505), hippo_at(400, 500)]) == 1
}

test "a tie goes to the smaller Y, and then the smaller X" {
  goal = Place { x: 100, y: 100 }
  (winner, loser) = each(
    (hippo_at(560, 420), hippo_at(420, 560)),
    (hippo_at(400, 500), hippo_at(600, 500)),
    (hippo_at(400, 504), hippo_at(600, 500)),
  )

  expect goal.nearest_hippo([winner, loser]) == 0 and goal.nearest_hippo([loser, winner]) == 1
}
