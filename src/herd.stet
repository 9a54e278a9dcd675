// How yawns pass from hippo to hippo.
import ./hippo { Glimpse, Hippo }
import ./lake { Spot }
import ./rules

pub fn is_still(herd: [Hippo]) -> Bool { herd.all(each_one => not each_one.is_yawning()) }

// Returns the herd one tick later. `prompted` is a hippo that sees the hygienist yawn.
pub fn next(herd: [Hippo], prompted: Size?) -> List<Hippo> {
  claim result.size == herd.size
  claim every index, member in herd {
    if result[index].mood is :yawning(0) and prompted != index {
      any other in herd { rules.sees_yawn(member.at, other) }
    }
  }

  claim every index, member in herd {
    if member.is_ready() {
      every other in herd {
        if rules.sees_widest_yawn(member.at, other) { result[index].mood is :yawning(0) }
      }
    }
  }

  // In plain sight, a yawn is caught by its eighth tick, even if its teeth are dull.
  claim every index, member in herd {
    if member.is_ready() {
      every other in herd {
        if other.mood == :yawning(7) and rules.is_near(member.at, other.at, 175) {
          result[index].mood is :yawning(0)
        }
      }
    }
  }

  // Only a gleam from beyond plain sight can draw out a rest.
  claim every index, member in herd {
    if rules.is_rest_drawn_out(member, result[index]) {
      any other in herd { rules.sees_gleam(member.at, other) }
    }
  }

  is_lake_still = is_still(herd)
  yawners = herd.filter(other => other.seen_within() > 0)

  // Nobody who could pass on a yawn is left out.
  prove every other in herd {
    if other.mood is :yawning(4..=13) { yawners.has(other) }
  }

  List.filled_by(herd.size, index => {
    glimpse: Glimpse = if prompted == index { :yawn } else { glimpse_from(herd[index].at, yawners) }
    herd[index].next(glimpse, is_lake_still)
  })
}

fn glimpse_from(spot: Spot, yawners: [Hippo]) -> Glimpse {
  proved require every yawner in yawners { yawner.seen_within() > 0 }
  claim (result is not :nothing)
    == any yawner in yawners { spot.is_within(yawner.seen_within(), yawner.at) }
  claim (result is :gleam) == any yawner in yawners {
    spot.is_within(yawner.seen_within(), yawner.at)
      and not spot.is_within(hippo.plain_sight, yawner.at)
  }

  // The same in the rules' terms, which is what the claims of `next` need.
  claim if result is not :nothing {
    any yawner in yawners { rules.sees_yawn(spot, yawner) }
  }

  claim if result is :gleam {
    any yawner in yawners { rules.sees_gleam(spot, yawner) }
  }

  var glimpse = Glimpse.nothing
  for yawner in yawners {
    if not spot.is_within(yawner.seen_within(), yawner.at) { continue }
    if not spot.is_within(hippo.plain_sight, yawner.at) { return :gleam }
    glimpse = :yawn
  }

  glimpse
}
