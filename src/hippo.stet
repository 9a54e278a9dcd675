// One hippo: how its yawn unfolds, how far it's seen, and when it can yawn again. Time is counted
// in ticks, and a tick is one frame of the film.
import ./lake { Spot }

pub const yawn_ticks = 16
pub const open_from = 3  // The mouth is open from this age of a yawn through `open_until`.
pub const open_until = 13
pub const rest_ticks = 10
pub const yawns_before_dozing = 10
pub const plain_sight = 175  // how far a yawn with dull teeth is seen through the mist
pub const tooth_count = 4
pub const full_shine = 500  // A tooth loses one of these on each tick.

pub type Age = Int where 0 <= it < yawn_ticks
pub type RestLeft = Int where 1 <= it <= rest_ticks
pub type YawnsLeft = Int where 0 <= it <= yawns_before_dozing
pub type Tooth = Int where 0 <= it < tooth_count
pub type Shine = Int where 0 <= it <= full_shine
pub type Mood = calm | yawning(Age) | resting(RestLeft)

pub data Hippo {
  at: Spot,
  mood: Mood = :calm,
  yawns_left: YawnsLeft = yawns_before_dozing,
  teeth: [Shine; tooth_count] = [0; tooth_count],
}

// What a hippo sees during one tick. A gleam is a yawn that only clean teeth have made visible.
pub type Glimpse = nothing | yawn | gleam

pub fn Hippo.is_yawning(self) -> Bool { @mood is :yawning(_) }

pub fn Hippo.is_ready(self) -> Bool { @mood is :calm and @yawns_left > 0 }

pub fn Hippo.rest_left(self) -> Int {
  if @mood is :resting(left) { left } else { 0 }
}

pub fn Hippo.yawns_this_round(self) -> Int { yawns_before_dozing - @yawns_left }

pub fn Hippo.shine(self) -> Int { @teeth[0] + @teeth[1] + @teeth[2] + @teeth[3] }

// How far this hippo's teeth show through the mist. Each newly cleaned one adds 125.
pub fn Hippo.gleam_range(self) -> u16 { u16(plain_sight + @shine() / 4) }

// A yawn is noticed farther away as the mouth widens. The slow, steady start keeps the rings round,
// and the rush at the end only matters to a hippo with clean teeth.
table noticed_within(age: Age) -> u16 {
  0..=3   => 0
  4       => 120
  5       => 144
  6       => 168
  7       => 192
  8       => 300
  9       => 420
  10      => 540
  11      => 660
  12..=13 => 675
  else    => 0
}

// How far away this hippo's yawn can be seen right now.
pub fn Hippo.seen_within(self) -> u16 {
  :yawning(age) = @mood else return 0
  min(noticed_within(age), @gleam_range())
}

// Returns this hippo one tick later. A dozing hippo wakes once the lake is still.
pub fn Hippo.next(self, glimpse: Glimpse, is_lake_still: Bool) -> Hippo {
  var next = self
  for edit shine in next.teeth { shine = max(shine - 1, 0) }
  if is_lake_still { next.yawns_left = yawns_before_dozing }
  match @mood {
    :calm => if @is_ready() and glimpse is not :nothing {
      next.mood = :yawning(0)
      next.yawns_left -= 1
    }
    :yawning(age) => {
      next.mood = if age + 1 < yawn_ticks { :yawning(age + 1) } else { :resting(rest_ticks) }
    }
    // A gleam dazzles a resting hippo, which has to start its rest over. That tears a gap in the
    // next wave, and the torn ends curl into spirals. Without it there would only be rings.
    :resting(_) if glimpse is :gleam => next.mood = :resting(rest_ticks)
    :resting(left) => next.mood = if left > 1 { :resting(left - 1) } else { :calm }
  }

  next
}
