// The hygienist as she's seen: her boat, oars, lantern and brush.
import shading { Vec2, cos, direction, mix, rgb, saturate, sin, smoothstep, vec2 }
import ./canvas { Canvas, Dab, disc, oval, stroke }
import ./hippo_art { Pose }
import ./hygienist { Hygienist, Task }

const planks = rgb(0.36, 0.2, 0.1)
const pale_wood = rgb(0.8, 0.58, 0.3)
const smock = rgb(0.36, 0.86, 0.76)
const skin = rgb(0.86, 0.62, 0.45)
const hair = rgb(0.16, 0.09, 0.07)
const ink = rgb(0.05, 0.04, 0.08)
const open_mouth = rgb(0.75, 0.12, 0.3)
const flame = rgb(1, 0.7, 0.26)

// These are in the boat's own terms, where she sits at (0, 0), near the bow.
const stern = vec2(-72, 0)
const lantern = vec2(-58, 0)
const shoulder = vec2(-2, 15)
const idle_brush = vec2(22, 7)

pub const turning_ticks = 10  // After this many, even a half turn has under half a degree to go.

pub data Boat { pose: Pose }

// Her keel or her arm, which hippos have to keep clear of.
pub data Line { from: Vec2, to: Vec2 }

// Moves the boat to where she is, and swings it toward her patient.
pub fn Boat.follow(edit self, at: Vec2, patient: Vec2) {
  toward = @pose.to_own(patient - at + @pose.center)
  turn = toward.y.atan2(toward.x) * 0.45
  @pose = Pose { center: at, facing: @pose.facing.rotate(direction(turn)).normalize_or_zero() }
}

// The boat as it lies now, and on each later tick of a turn on the spot.
pub fn Boat.turn_toward(self, patient: Vec2) -> List<Boat> {
  var turning = self, steps = List<Boat>()
  for _ in 0..turning_ticks {
    steps.push(turning)
    turning.follow(@pose.center, patient)
  }

  steps
}

pub fn Boat.keel(self) -> Line { Line { from: @pose.to_lake(stern), to: @pose.center } }

// Her keel, carried on as far forward as her brush lies when it's idle.
pub fn Boat.long_keel(self) -> Line { Line { ..@keel(), to: @pose.to_lake(vec2(idle_brush.x, 0)) } }

pub fn Boat.arm(self, brush: Vec2) -> Line { Line { from: @pose.to_lake(shoulder), to: brush } }

// Where the head of her brush is. `tooth` is the root of the tooth that she's working on.
pub fn Boat.brush_point(self, task: Task, tooth: Vec2) -> Vec2 {
  :brushing(left) = task else return @pose.to_lake(idle_brush)
  tooth + @pose.facing * (F32(left % 2) * 8 - 4)
}

pub fn Boat.paint(self, edit band: Canvas, her: Hygienist, brush: Vec2, tick: Int) {
  sweep = if her.task is :rowing { sin(F32(tick) * 1.1) * 0.6 } else { -1.05 }
  own_brush = @pose.to_own(brush)
  nod = if her.task is :drowsing(drowsiness) { F32(drowsiness) / F32(her.drowse) } else { 0 }
  band.paint(@pose.center, 190, (edit dab) => {
    own = @pose.to_own(dab.at)
    paint_hull(edit dab, own)
    paint_oars(edit dab, own, sweep)
    paint_arm(edit dab, own, own_brush)
    paint_her(edit dab, own, her.task, nod)
    dab.fill(disc(own, lantern, 11), ink)
    dab.fill(disc(own, lantern, 9), rgb(1, 0.96, 0.75))
  })
}

fn paint_hull(edit dab: Dab, own: Vec2) {
  // The hull is where two large circles overlap.
  hull = disc(vec2(own.x, own.y.abs()), vec2(-32, -62), 92)
  dab.tint(ink, smoothstep(16, 0, hull) * 0.6)
  dab.fill(hull, pale_wood)
  dab.fill(hull + 4, planks * (0.9 + 0.15 * cos(own.y * 0.8)))
}

fn paint_oars(edit dab: Dab, own: Vec2, sweep: F32) {
  mirrored = vec2(own.x, own.y.abs())
  oarlock = vec2(-22, 28)
  outward = vec2(sin(sweep), cos(sweep))
  dab.fill(stroke(mirrored, oarlock - outward * 12, oarlock + outward * 40, 2, 2), pale_wood)
  dab.fill(stroke(mirrored, oarlock + outward * 40, oarlock + outward * 58, 3, 5.5), pale_wood)
}

fn paint_arm(edit dab: Dab, own: Vec2, brush: Vec2) {
  hand = shoulder.mix(brush, 0.62)
  sleeve = stroke(own, shoulder, hand, 6, 4)
  dab.fill(min(sleeve, stroke(own, hand, brush, 2, 2)) - 1.5, ink, 0.7)
  dab.fill(stroke(own, hand, brush, 2, 2), rgb(0.3, 0.6, 1))
  dab.fill(disc(own, brush, 5), rgb(0.8, 0.95, 1))
  dab.fill(sleeve, smock)
  dab.fill(disc(own, hand, 5), skin)
}

// Her head nods forward as she grows sleepy, and tips back to face the sky as she yawns.
fn paint_her(edit dab: Dab, own: Vec2, task: Task, nod: F32) {
  yawn: F32 = match task {
    :yawning(age) => sin((F32(age + 1) * 180 / F32(hygienist.yawn_ticks + 1)).to_radians())
    :rowing | :waiting | :brushing(_) | :drowsing(_) => 0
  }

  head = vec2(nod * 8 - yawn * 4, 0)
  dab.fill(oval(own, vec2(-4, 0), vec2(13, 21)), smock)
  dab.fill(min(disc(own, head, 12), disc(own, head - vec2(13, 0), 6)), hair)
  dab.fill(oval(own, head + vec2(mix(9, 3, yawn), 0), vec2(1, 1) * mix(5, 12, yawn)), skin)
  if yawn > 0 {
    dab.fill(oval(own, head + vec2(6, 0), vec2(8, 6.5) * yawn), open_mouth)
  }
}

// The lantern has lost three sevenths of its light by the end of her drowse, however long that is.
fn dimming(her: Hygienist) -> F32 {
  :drowsing(drowsiness) = her.task else return 0
  F32(3 * drowsiness) / F32(7 * her.drowse)
}

// The lantern warms whatever is near it, and burns low as she grows sleepy.
pub fn Boat.paint_lantern_light(self, edit band: Canvas, her: Hygienist, tick: Int) {
  center = @pose.to_lake(lantern)
  brightness = (0.92 + 0.08 * shading.random(tick)) * (1 - dimming(her))
  band.paint(center, 400, (edit dab) => {
    distance = (dab.at - center).length()
    spill = saturate(1 - distance / 400)
    halo = saturate(1 - distance / 75)
    dab.glow(flame * ((dab.color * 0.7 + 0.38) * (spill * spill * brightness)))
    dab.glow(flame * (halo * halo * brightness))
  })
}
