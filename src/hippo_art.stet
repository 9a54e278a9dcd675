// How a hippo looks from above: a gray stone, until it opens.
import shading { Rgb, Vec2, mix, rgb, saturate, sin, smoothstep, vec2 }
import ./canvas { Canvas, Dab, disc, oval, stroke }
import ./hippo { Hippo, Tooth }

const hide = rgb(0.25, 0.27, 0.32)
const wet_hide = rgb(0.42, 0.45, 0.52)
const shadow = rgb(0.03, 0.04, 0.08)
const lip = rgb(0.42, 0.3, 0.4)
const gums = rgb(1, 0.55, 0.63)
const tongue = rgb(1, 0.68, 0.7)
const throat = rgb(0.42, 0.03, 0.17)
const dull_tooth = rgb(0.87, 0.76, 0.52)
const clean_tooth = rgb(1, 1, 0.98)
const moonward = vec2(-0.6, -0.8)

pub const mouth_radius: F32 = 66  // All of a mouth's paint is this near to the middle of its hippo.

// Where a figure is, and how it's turned. In its own terms, x points ahead and y to its side.
pub data Pose { center: Vec2, facing: Vec2 }

pub inline fn Pose.to_own(self, point: Vec2) -> Vec2 {
  (point - @center).rotate(vec2(@facing.x, -@facing.y))
}

pub fn Pose.to_lake(self, own: Vec2) -> Vec2 { @center + own.rotate(@facing) }

// How wide a mouth is drawn, from 0 for shut to 1.
pub table gape(mood: hippo.Mood) -> F32 {
  :yawning(0)          => 0.25
  :yawning(1)          => 0.45
  :yawning(2)          => 0.68
  :yawning(3)          => 0.86
  :yawning(4)          => 0.94
  :yawning(5..=11)     => 1
  :yawning(12)         => 0.96
  :yawning(13)         => 0.86
  :yawning(14)         => 0.5
  :yawning(15)         => 0.25
  :calm or :resting(_) => 0
}

// The root of each tusk in a wide open mouth, in the order that she cleans them.
const tusks: [Vec2; hippo.tooth_count] = [
  vec2(-24, -23),
  vec2(-24, 23),
  vec2(28, 27),
  vec2(28, -27),
]

// A mouth opens from the snout, and grows until it hides the whole hippo.
fn mouth_pose(subject: Hippo, pose: Pose) -> Pose {
  Pose { ..pose, center: pose.to_lake(vec2(28 * (1 - gape(subject.mood)), 0)) }
}

pub fn tooth_point(subject: Hippo, pose: Pose, tooth: Tooth) -> Vec2 {
  mouth_pose(subject, pose).to_lake(tusks[tooth] * max(gape(subject.mood), 0.25))
}

// `afloat` is 1 for a hippo that's awake, and falls as it sinks into a doze.
pub fn paint_body(edit band: Canvas, pose: Pose, afloat: F32) {
  band.paint(pose.center, 52, (edit dab) => {
    own = pose.to_own(dab.at) / mix(0.8, 1, afloat)
    mirrored = vec2(own.x, own.y.abs())
    back = oval(own, vec2(-12, 0), vec2(31, 26))
    head = min(oval(own, vec2(17, 0), vec2(16, 15)), oval(own, vec2(31, 0), vec2(12, 16)))
    outline = min(min(back, head), disc(mirrored, vec2(11, 17), 4.5))
    dab.tint(shadow, smoothstep(8, -2, outline) * 0.45 * afloat)

    moonlit = saturate(0.3 + (dab.at - pose.center).dot(moonward) / 55)
    rounded = smoothstep(2, -12, outline)
    dab.fill(outline, shadow.mix(hide.mix(wet_hide, moonlit), 0.55 + 0.45 * rounded), afloat)
    eyes_and_nostrils = min(disc(mirrored, vec2(20, 9), 2), disc(mirrored, vec2(36, 7), 2.3))
    dab.fill(eyes_and_nostrils, shadow, 0.7 * afloat)
  })
}

pub fn paint_mouth(edit band: Canvas, subject: Hippo, pose: Pose) {
  size = gape(subject.mood)
  if size == 0 { return }

  mouth = mouth_pose(subject, pose)
  band.paint(mouth.center, mouth_radius * size, (edit dab) => {
    own = mouth.to_own(dab.at) / size
    jaws = min(oval(own, vec2(25, 0), vec2(31, 40)), oval(own, vec2(-22, 0), vec2(35, 35)))
    dab.fill((jaws - 4) * size, lip, 0.85)
    dab.fill(jaws * size, flesh(own))
    for tooth, root in tusks {
      tusk = stroke(own, root, root * vec2(1.75, 0.8), 6, 1.5)
      dab.fill((tusk - 1.8) * size, throat, 0.75)
      dab.fill(tusk * size, dull_tooth.mix(clean_tooth, polish(subject, tooth)))
    }
  })
}

// From 0 for a dull tooth to 1 for one that has just been cleaned.
pub fn polish(subject: Hippo, tooth: Tooth) -> F32 {
  F32(subject.teeth[tooth]) / F32(hippo.full_shine)
}

// The inside of a mouth: a ridged palate ahead, a tongue behind, and the throat between them.
fn flesh(own: Vec2) -> Rgb {
  ridges = smoothstep(12, 22, own.x) * smoothstep(22, 12, own.y.abs()) * saturate(sin(own.x * 0.8))
  gums
    .mix(throat, ridges * 0.22 + smoothstep(22, -4, oval(own, vec2(2, 0), vec2(9, 15))) * 0.9)
    .mix(tongue, smoothstep(2, -3, oval(own, vec2(-25, 0), vec2(21, 14))) * 0.85)
}
