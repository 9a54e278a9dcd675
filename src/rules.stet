// The brief's rules, in terms that claims can use. They're written from SPEC.md and README.md with
// their own numbers, and call none of the simulation's functions, so that a slip there can't hide.
import ./hippo { Hippo }
import ./hygienist { Hygienist }
import ./lake { Spot }
import ./place { Place }
import ./route { Errand, Stop }

pub spec fn is_near(a: Spot, b: Spot, limit: Int) -> Bool {
  (a.x - b.x) * (a.x - b.x) + (a.y - b.y) * (a.y - b.y) <= limit * limit
}

pub spec fn nobody_yawns(hippos: [Hippo]) -> Bool {
  every member in hippos { member.mood is not :yawning(_) }
}

// Whether the mouth is open now, and will still be after this many more ticks.
pub spec fn stays_open(member: Hippo, ticks: Int) -> Bool {
  member.mood is :yawning(age) and age >= 3 and age + ticks <= 13
}

pub spec fn sight_of(yawner: Hippo) -> Int {
  175 + (yawner.teeth[0] + yawner.teeth[1] + yawner.teeth[2] + yawner.teeth[3]) / 4
}

// A yawn can't be caught in its first four ticks, or once the mouth is closing.
pub spec fn sees_yawn(spot: Spot, yawner: Hippo) -> Bool {
  yawner.mood is :yawning(4..=13) and is_near(spot, yawner.at, sight_of(yawner))
}

pub spec fn sees_gleam(spot: Spot, yawner: Hippo) -> Bool {
  sees_yawn(spot, yawner) and not is_near(spot, yawner.at, 175)
}

pub spec fn sees_widest_yawn(spot: Spot, yawner: Hippo) -> Bool {
  yawner.mood == :yawning(12) and is_near(spot, yawner.at, sight_of(yawner))
}

pub spec fn sees_her_yawn(spot: Spot, her: Hygienist) -> Bool {
  her.task == :yawning(8) and is_near(her.at, spot, 100)
}

// A yawn begins only in a calm hippo, and runs its course. Ten ticks of rest come next, and a rest
// may be drawn out but is never cut short.
pub spec fn keeps_its_rest(before: Hippo, after: Hippo) -> Bool {
  match before.mood {
    :calm => after.mood is :calm | :yawning(0)
    :yawning(15) => after.mood is :resting(10)
    :yawning(age) => after.mood is :yawning(later) and later == age + 1
    :resting(1) => after.mood is :calm | :resting(_)
    :resting(left) => after.mood is :resting(later) and later >= left - 1
  }
}

pub spec fn is_rest_drawn_out(before: Hippo, after: Hippo) -> Bool {
  before.mood is :resting(left) and after.mood is :resting(later) and later >= left
}

pub spec fn rest_to_come(member: Hippo) -> Int {
  if member.mood is :resting(left) { left } else { 0 }
}

// Whether a hippo is as it should be this long after the lake fell still. It wakes in one tick, and
// has rested in ten.
pub spec fn has_recovered_for(ticks: Int, member: Hippo) -> Bool {
  (ticks == 0 or member.yawns_left == 10)
    and (member.mood is :calm or (member.mood is :resting(left) and ticks + left <= 10))
}

// The herd recovers while she drowses and yawns. After a drowse of ten ticks or more, it's all
// rested and awake when her yawn begins.
pub spec fn will_be_ready(member: Hippo, her: Hygienist) -> Bool {
  match her.task {
    :drowsing(ticks) => has_recovered_for(ticks - 1, member)
    :yawning(age) if age <= 8 => has_recovered_for(her.drowse + age, member)
    else => true
  }
}

pub spec fn ticks_drowsed(her: Hygienist) -> Int {
  if her.task is :drowsing(ticks) { ticks } else { 0 }
}

pub spec fn is_on_stop(errand: Errand, her: Hygienist, stops: [Stop]) -> Bool {
  her.stops_done < stops.size and stops[her.stops_done].errand == errand
}

// Whether the stop that she's on will be done on the next tick.
pub spec fn is_finishing_stop(her: Hygienist, stops: [Stop]) -> Bool {
  (is_on_stop(:clean, her, stops) and her.task == :brushing(1) and her.tooth == 3)
    or (is_on_stop(:wake, her, stops) and her.task == :yawning(11))
}

// The square of the distance in pixels, each of which is five across.
pub spec fn pixels_apart(goal: Place, spot: Spot) -> Int {
  (goal.x - spot.x / 5) * (goal.x - spot.x / 5) + (goal.y - spot.y / 5) * (goal.y - spot.y / 5)
}

// A tie goes to the smaller Y, and then the smaller X.
pub spec fn is_no_farther(goal: Place, a: Spot, b: Spot) -> Bool {
  pixels_apart(goal, a) < pixels_apart(goal, b)
    or (pixels_apart(goal, a) == pixels_apart(goal, b)
      and (a.y / 5 < b.y / 5 or (a.y / 5 == b.y / 5 and a.x / 5 <= b.x / 5)))
}

pub spec fn is_nearest(goal: Place, spot: Spot, hippos: [Hippo]) -> Bool {
  every other in hippos { is_no_farther(goal, spot, other.at) }
}

// The way from one spot to another, going first across the lake and then down it.
pub spec fn dogleg(a: Spot, b: Spot) -> Int { (a.x - b.x).abs() + (a.y - b.y).abs() }

// How many more ticks a still lake stays still, or an upper bound while she has some way to row.
// She drowses, and takes nine more ticks to pass on her yawn. Her patient has to have rested too.
pub spec fn stillness_left(her: Hygienist, hippos: [Hippo]) -> Int {
  require her.patient < hippos.size

  patient = hippos[her.patient]
  rowing = if is_near(her.at, patient.at, 100) { 0 } else { 1 + dogleg(her.at, patient.at) / 47 }
  match her.task {
    :yawning(age) => 9 - age
    else => max(rowing + her.drowse - ticks_drowsed(her) + 10, rest_to_come(patient) + 1)
  }
}

// An upper bound on how many more ticks this hippo can spend yawning before the lake is still.
pub spec fn yawning_left(member: Hippo) -> Int {
  claim result >= 0

  member.yawns_left * 17 + if member.mood is :yawning(age) { 16 - age } else { 0 }
}

pub spec fn all_yawning_left(hippos: [Hippo]) -> Int { hippos.sum(member => yawning_left(member)) }

pub proof fn less_is_left(before: [Hippo], after: [Hippo]) {
  require before.size == after.size
  require every index, member in before { yawning_left(after[index]) <= yawning_left(member) }
  claim 0 <= all_yawning_left(after) <= all_yawning_left(before)
  claim every index, member in before {
    if yawning_left(after[index]) < yawning_left(member) {
      all_yawning_left(after) < all_yawning_left(before)
    }
  }

  if before.size > 0 {
    less_is_left(before[..before.size - 1], after[..after.size - 1])
  }
}
