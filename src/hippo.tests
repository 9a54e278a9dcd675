const stone = Hippo { at: Spot { x: 0, y: 0 } }

// Shows a hippo a yawn on every tick, and returns the ticks on which it began one of its own.
fn yawn_starts(ticks: Int) -> List<Int> {
  var subject = stone, starts = List<Int>()
  for tick in 0..ticks {
    subject = subject.next(:yawn, false)
    if subject.mood == :yawning(0) { starts.push(tick) }
  }

  starts
}

test "a pestered hippo rests between yawns, and dozes off after ten" {
  expect yawn_starts(1000) == [0, 27, 54, 81, 108, 135, 162, 189, 216, 243]
}

test "a dozing hippo wakes when the lake is still, and not before" {
  dozing = Hippo { ..stone, yawns_left: 0 }
  expect not dozing.next(:nothing, false).is_ready()
  expect dozing.next(:nothing, true) == stone
}

test "each clean tooth adds to the gleam, which fades to nothing in 500 ticks" {
  expect stone.gleam_range() == 175
  expect Hippo { ..stone, teeth: [0, 500, 0, 0] }.gleam_range() == 300

  var subject = Hippo { ..stone, teeth: [500; 4] }
  expect subject.gleam_range() == 675
  for _ in 0..499 { subject = subject.next(:nothing, true) }
  expect subject.teeth == [1; 4]
  expect subject.next(:nothing, true) == stone
}

test "a gleam restarts a rest, and a plain yawn doesn't" {
  resting = Hippo { ..stone, mood: :resting(3) }
  expect resting.next(:gleam, false).mood == :resting(10)
  expect resting.next(:yawn, false).mood == :resting(2)
}
