test "the default night's first hippo opens at frame 61, and a second round follows the first" {
  var night = Night.new(1)
  expect wait_for_her_yawn(edit night) == 61
  wait_for_stillness(edit night)

  // She's already beside a patient, so she drowses for 30 ticks and yawns for nine.
  expect wait_for_her_yawn(edit night) == 39
}

test "a new night's herd makes one ring, wherever it starts" {
  hippos = Night.new(4).hippos
  first = each(0, hippos.size - 1)
  expect yawns_without_her(hippos, first) == List.filled(hippos.size, 1)
}
