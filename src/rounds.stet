// What the claims about a single tick add up to over a whole round. The command never calls these
// functions. They're here for their claims, which cover every night, however far along it is.
import ./herd
import ./night { Night }
import ./rules

// The lake always falls still in the end.
pub fn wait_for_stillness(edit night: Night) {
  claim never panics
  claim terminates
  claim rules.nobody_yawns(night.hippos)

  while not herd.is_still(night.hippos) {
    decreases rules.all_yawning_left(night.hippos)

    night.tick()
  }
}

// She always starts a still lake again. Returns how many ticks that took.
pub fn wait_for_her_yawn(edit night: Night) -> Int {
  require herd.is_still(night.hippos)
  claim never panics
  claim terminates
  claim result <= 204  // which allows for rowing from one corner of the lake to the other
  claim if old night.her.task is not :rowing { result <= 40 }
  claim night.her.task == :yawning(9)
  claim every index, member in night.hippos {
    member.mood == if index == night.her.patient { :yawning(0) } else { :calm }
  }

  spec limit = rules.stillness_left(night.her, night.hippos)
  var ticks = 0
  loop {
    invariant rules.nobody_yawns(night.hippos)
    invariant 0 <= ticks <= limit - rules.stillness_left(night.her, night.hippos)
    decreases limit - ticks

    night.tick()
    ticks += 1
    if not herd.is_still(night.hippos) { return ticks }
  }
}
