// What the claims about a single tick add up to over a whole round. The command never calls these
// functions. They're here for their claims, which cover every night, however far along it is.
part proofs/rounds

import ./herd
import ./hippo { Hippo }
import ./night { Night }
import ./rules

// The lake always falls still in the end.
pub fn wait_for_stillness(edit night: Night) {
  claim never panics
  claim terminates
  claim rules.nobody_yawns(night.hippos)

  while not herd.is_still(night.hippos) {
    decreases rules.all_yawning_left(night.hippos)

    night.tick()
  }
}

// She always starts a still lake again. Returns how many ticks that took.
pub fn wait_for_her_yawn(edit night: Night) -> Int {
  require herd.is_still(night.hippos)
  claim never panics
  claim terminates
  spec drowse = old night.her.drowse
  claim result <= drowse + 174  // which allows for rowing from one corner of the lake to the other
  claim if old night.her.task is not :rowing { result <= max(drowse + 10, 11) }
  claim if old night.her.task == :drowsing(1) and drowse >= 2 { result == drowse + 9 }
  claim night.her.task == :yawning(9)
  claim every index, member in night.hippos {
    if index == night.her.patient {
      member.mood == :yawning(0)
    } else {
      // With no drowse, the last round's last hippos may be on the last tick of their rest.
      member.mood == :calm or (drowse == 0 and member.mood == :resting(1))
    }
  }

  spec limit = rules.stillness_left(night.her, night.hippos)
  var ticks = 0
  loop {
    // The lake is still so far, and each tick has used up some of the limit.
    invariant rules.nobody_yawns(night.hippos) and night.her.drowse == drowse
    invariant 0 <= ticks <= limit - rules.stillness_left(night.her, night.hippos)
    invariant if old night.her.task is not :rowing {
      night.her.task is not :rowing
        and ticks == limit - rules.stillness_left(night.her, night.hippos)
    }

    decreases limit - ticks

    night.tick()
    ticks += 1
    if not herd.is_still(night.hippos) { return ticks }
  }
}

// She finishes every stop in the end, and then turns to the next with its first tooth to come.
pub fn finish_stop(edit night: Night) {
  require night.her.stops_done < night.stops.size
  claim never panics
  claim terminates
  claim night.stops == old night.stops
  claim night.her.stops_done == old night.her.stops_done + 1 and night.her.tooth == 0

  done = night.her.stops_done
  loop {
    invariant night.her.stops_done == done and night.stops == old night.stops
    decreases (3 - night.her.tooth, stage(night), ticks_left_in_stage(night))

    night.tick()
    if night.her.stops_done != done { return }
  }
}

// Without her work there are only rings. Plays a round among dull teeth, with nobody to clean them,
// and returns how many times each hippo yawned.
pub fn yawns_without_her(start: [Hippo], first: Size) -> List<Int> {
  require first < start.size
  require every member in start { member == Hippo { at: member.at } }
  claim never panics
  claim terminates
  claim result.size == start.size and result[first] == 1

  // A wave that circled would come back to a hippo, and this one never does.
  claim every count in result { count == 0 or count == 1 }

  // Nor does the ring ever break, since it leaves out nobody who's in sight of it.
  claim every a, one in start {
    every b, other in start {
      if rules.is_near(one.at, other.at, 175) { result[a] == result[b] }
    }
  }

  var hippos = herd.next(start, first)
  var counts = List.filled_by(start.size, index => yawns_begun(hippos[index]))
  while not herd.is_still(hippos) {
    invariant hippos.size == start.size and counts.size == start.size and counts[first] == 1
    invariant is_ring(hippos)
    invariant every count in counts { 0 <= count <= 1 }
    invariant every index, member in hippos {
      member.at == start[index].at and counts[index] == 10 - member.yawns_left
    }

    decreases rules.all_yawning_left(hippos)

    proof ring_spreads(hippos)
    hippos = herd.next(hippos, none)
    counts = add_new_yawns(counts, hippos)
  }

  counts
}

fn add_new_yawns(counts: [Int], hippos: [Hippo]) -> List<Int> {
  proved require counts.size == hippos.size and every count in counts { 0 <= count <= 1 }
  claim never panics
  claim result.size == counts.size
  claim every index, count in counts { result[index] == count + yawns_begun(hippos[index]) }

  List.filled_by(counts.size, index => counts[index] + yawns_begun(hippos[index]))
}

fn yawns_begun(member: Hippo) -> Int {
  if member.mood is :yawning(0) { 1 } else { 0 }
}
