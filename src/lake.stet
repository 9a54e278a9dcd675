// The lake, and where the hippos lie in it. Lengths are whole numbers, in hundredths of the
// closest that two hippos ever lie.
import random

pub const width = 4800
pub const height = 2880
pub const spacing = 100

const widest_gap = 130  // Each hippo is placed no farther than this from an earlier one.
const tries_per_hippo = 120

pub type Across = Int where 0 <= it <= width
pub type Down = Int where 0 <= it <= height
pub data Spot { x: Across, y: Down }

pub const middle = Spot { x: width / 2, y: height / 2 }

pub fn Spot.distance_squared(self, other: Spot) -> Int {
  (@x - other.x) * (@x - other.x) + (@y - other.y) * (@y - other.y)
}

pub fn Spot.distance(self, other: Spot) -> Int { @distance_squared(other).isqrt() }

pub fn Spot.is_within(self, limit: u16, other: Spot) -> Bool {
  @distance_squared(other) <= Int(limit) * Int(limit)
}

// This is 0 in the middle of the lake and 1 at the edge of the deep water, which is a plump oval.
pub fn shallowness(x: F32, y: F32) -> F32 {
  across = (x - F32(middle.x)).abs() / F32(middle.x - 130)
  down = (y - F32(middle.y)).abs() / F32(middle.y - 130)
  across * across * across + down * down * down
}

// Fills the lake outward from the middle, so that no hippo is cut off from the herd.
pub fn scatter(edit rng: random.Rng) -> List<Spot> {
  claim result.size > 0

  var spots: List<Spot> = [middle], next = 0
  while next < spots.size {
    for _ in 0..tries_per_hippo {
      if spot_beside(spots[next], edit rng) is some(spot) and has_room(spots, spot) {
        spots.push(spot)
      }
    }

    next += 1
  }

  spots
}

fn spot_beside(neighbor: Spot, edit rng: random.Rng) -> Spot? {
  x = try Across.of(neighbor.x + rng.between(-widest_gap, widest_gap))
  y = try Down.of(neighbor.y + rng.between(-widest_gap, widest_gap))
  spot = Spot { x, y }
  if spot.is_within(widest_gap, neighbor) and shallowness(F32(x), F32(y)) < 1 { spot } else { none }
}

fn has_room(spots: [Spot], spot: Spot) -> Bool {
  spots.all(other => spot.distance_squared(other) >= spacing * spacing)
}
