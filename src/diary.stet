// What happens in each frame, in words. It's read from the same night that the frame is painted
// from, and never affects it.
import ./herd
import ./hippo { Hippo }
import ./night { Night }
import ./place { Place }

// Returns this frame's lines.
pub fn lines(frame: Int, night: Night) -> Text uses nothing {
  her = night.her
  var text = ""

  // A tooth only has its full shine on the frame when she finishes it. By then she may have turned
  // to another patient.
  for member in night.hippos {
    for tooth, shine in member.teeth {
      if shine == hippo.full_shine {
        text.add("{frame} tooth {tooth + 1} {place.of(member.at)}\n")
      }
    }
  }

  if night.has_just_finished_stop { text.add("{frame} done {her.stops_done}\n") }
  if first_to_circle(night.hippos) is some(first) { text.add("{frame} circles {first}\n") }

  // The hippos forget a round's yawns on the frame after the lake falls still.
  if herd.is_still(night.hippos) {
    yawns = night.hippos.sum(member => member.yawns_this_round())
    if yawns > 0 { text.add("{frame} still {yawns}\n") }
  }

  // If she doesn't drowse, the next round begins on the frame when the last one ends.
  if her.task is :yawning(0) {
    text.add("{frame} yawn {place.of(night.hippos[her.patient].at)}\n")
  }

  text
}

// The hippo that's beginning this round's first second yawn, if that happens on this frame.
fn first_to_circle(hippos: [Hippo]) -> Place? {
  repeaters = hippos.filter(member => member.yawns_this_round() >= 2)
  is_first = repeaters.all(member => member.yawns_this_round() == 2 and member.mood is :yawning(0))
  if is_first {
    repeaters.map(member => place.of(member.at)).min_by(at => at.rank())
  } else {
    none
  }
}
