// Why she finishes every stop, and why dull teeth only ever make a ring.
part of rounds

// At worst, the lake has to fall still (3), and she has to start it again (2) and finish her yawn
// (1), before she brushes a tooth (0) or is done with a wake stop. She never goes back a stage.
spec fn stage(night: Night) -> Int {
  match night.her.task {
    :brushing(_) => 0
    :yawning(9..=11) => 1
    else => if rules.nobody_yawns(night.hippos) { 2 } else { 3 }
  }
}

spec fn ticks_left_in_stage(night: Night) -> Int {
  match night.her.task {
    :brushing(left) => left
    :yawning(age) if age >= 9 => 12 - age
    else => if rules.nobody_yawns(night.hippos) {
      rules.stillness_left(night.her, night.hippos)
    } else {
      rules.all_yawning_left(night.hippos)
    }
  }
}

// How many ticks ago this hippo began its one yawn, up to 26 when it has rested. Before that, -1.
spec fn phase(member: Hippo) -> Int {
  match member.mood {
    :yawning(age) => age
    :resting(left) => 26 - left
    :calm => if member.yawns_left == 10 { -1 } else { 26 }
  }
}

// No hippo lags more than eight ticks behind one that it can see. So by the time that a hippo has
// rested, every mouth in its sight has shut.
spec fn is_ring(hippos: [Hippo]) -> Bool {
  (every member in hippos {
    rules.sight_of(member) == 175 and member.yawns_left == if phase(member) < 0 { 10 } else { 9 }
  })
    and every one in hippos {
      every other in hippos {
        if rules.is_near(other.at, one.at, 175) { phase(other) >= phase(one) - 8 }
      }
    }
}

proof fn ring_spreads(before: [Hippo]) {
  require before.size <= 1 << 48 and is_ring(before) and not rules.nobody_yawns(before)

  spec after = herd.next(before, none)
  claim after.size == before.size and is_ring(after)
  claim every index, member in before { after[index].at == member.at }
  claim 0 <= rules.all_yawning_left(after) < rules.all_yawning_left(before)
  claim every index, member in before {
    after[index].yawns_left + yawns_begun(after[index]) == member.yawns_left
  }

  rules.less_is_left(before, after)
  prove every index, member in before { after[index].at == member.at }
  prove every index, member in before {
    if phase(member) < 0 {
      every other in before {
        if phase(other) == 7 and rules.is_near(member.at, other.at, 175) {
          phase(after[index]) == 0
        }
      }
    }
  }

  prove every index, member in before {
    if phase(member) >= 0 {
      phase(after[index]) == min(phase(member) + 1, 26)
    } else {
      phase(after[index]) <= 0
    }
  }
}
