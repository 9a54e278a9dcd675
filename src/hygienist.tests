const boat = Spot { x: 2400, y: 1440 }

fn hippo_at(x: lake.Across) -> Hippo { Hippo { at: Spot { x, y: 1440 } } }

// Has her arrive at this age of a yawn, and returns the ages at which her arm is in the mouth.
fn ages_brushed(arrival: hippo.Age) -> List<Int> {
  var hippos: List<Hippo> = [Hippo { ..hippo_at(2490), mood: :yawning(arrival) }]
  var her = Hygienist { at: boat, patient: 0 }, ages = List<Int>()
  while hippos[0].mood is :yawning(age) {
    her.act(edit hippos, [])
    if her.task is :brushing(_) { ages.push(age) }
    hippos = herd.next(hippos, none)
  }

  expect hippos[0].teeth.count(shine => shine > 0) == ages.size / 3
  ages
}

test "she brushes as many teeth as she has time for, down to the last safe tick" {
  expect ages_brushed(0) == [3, 4, 5, 6, 7, 8, 9, 10, 11]
  expect ages_brushed(10) == [10, 11, 12]
  expect ages_brushed(11) == []
}

test "she rows up to a patient anywhere on the lake, at no more than her speed" (
  start: Spot,
  goal: Spot,
) {
  var hippos: List<Hippo> = [Hippo { at: goal }], her = Hygienist { at: start, patient: 0 }
  for _ in 0..150 {
    before = her.at
    her.act(edit hippos, [])
    expect her.at.distance(before) <= 48
  }

  expect her.at.is_within(100, goal)
}

test "she prefers dull teeth, a hippo that's ready, and a trip of about eleven lengths" {
  east = hippo_at(3500)
  west = hippo_at(1300)
  expect choose_patient(boat, [Hippo { ..east, teeth: [9; 4] }, west], none) == 1
  expect choose_patient(boat, [Hippo { ..east, mood: :resting(5) }, west], none) == 1
  expect choose_patient(boat, [hippo_at(2500), hippo_at(4000), east], none) == 2
}
