import ./route

test "the default night's first hippo opens at frame 61, and a second round follows the first" {
  var night = Night.new(1, [])
  expect wait_for_her_yawn(edit night) == 61
  wait_for_stillness(edit night)

  // She's already beside a patient, so she drowses for 30 ticks and yawns for nine.
  expect wait_for_her_yawn(edit night) == 39
}

test "a new night's herd makes one ring, wherever it starts" {
  hippos = Night.new(4, []).hippos
  first = each(0, hippos.size - 1)
  expect yawns_without_her(hippos, first) == List.filled(hippos.size, 1)
}

test "she finishes each stop in turn, even at the shore or at one hippo over and over" {
  var night = Night.new(2, route.parse("wake 0 0\nwake 0 0\nclean 0 0\nclean 0 0\nclean 959 575"))
  for done in 1..=5 {
    finish_stop(edit night)
    expect night.her.stops_done == done
    expect night.hippos.any(member => member.teeth[3] == 500) == (done > 2)
  }
}
