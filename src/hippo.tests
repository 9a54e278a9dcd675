const stone = Hippo { at: Spot { x: 0, y: 0 } }

// Shows a hippo a yawn on every tick, and returns the ticks on which it began one of its own.
fn yawn_starts(ticks: Int) -> List<Int> {
  var subject = stone, starts = List<Int>()
  for tick in 0..ticks {
    subject = subject.next(:yawn, false)
    if subject.mood == :yawning(0) { starts.push(tick) }
  }

  starts
}

test "a pestered hippo rests between yawns, and dozes off after ten" {
  expect yawn_starts(1000) == [0, 29, 58, 87, 116, 145, 174, 203, 232, 261]
}

test "a dozing hippo wakes when the lake is still, and not before" {
  dozing = Hippo { ..stone, yawns_left: 0 }
  expect not dozing.next(:nothing, false).is_ready()
  expect dozing.next(:nothing, true) == stone
}
