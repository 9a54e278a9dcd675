// The wet parts of the picture: water, bank, blooms of pigment, gleams and mist.
import shading { Rgb, Vec2, exp, mix, noise, rgb, saturate, smoothstep, sqrt, vec2 }
import ./canvas { Canvas }
import ./lake

const indigo = rgb(0.035, 0.06, 0.14)
const prussian_blue = rgb(0.04, 0.13, 0.2)
const sap_green = rgb(0.11, 0.2, 0.16)
const lamp_black = rgb(0.015, 0.03, 0.035)
const rose_madder = rgb(0.95, 0.25, 0.42)
const coral = rgb(1, 0.42, 0.36)
const cobalt_violet = rgb(0.48, 0.16, 0.55)
const ultramarine = rgb(0.12, 0.17, 0.5)
const gamboge = rgb(1, 0.73, 0.12)
const mist_gray = rgb(0.5, 0.58, 0.7)

const bloom_ticks = 26

// A rim is widened by one pixel of the default wide picture, or a small one would be lost.
const rim_core: F32 = 5

pub fn paint_water(edit band: Canvas) {
  band.paint_all((edit dab) => {
    patches = noise(dab.at / 520)
    shore = lake.shallowness(dab.at.x, dab.at.y) - 1.12 - patches * 0.22 - dab.paper * 0.16
    dab.color = indigo.mix(prussian_blue, patches * 0.6 + smoothstep(-0.5, 0, shore) * 0.5)
    if shore > -0.1 {
      reeds = noise(dab.at.rotate(vec2(0.96, 0.28)) / vec2(9, 75))
      bank = sap_green.mix(lamp_black, saturate(shore * 0.8 + 0.9 - reeds * 1.2))
      dab.tint(bank, saturate((shore + reeds * 0.1) * 40))
    }

    dab.color = dab.color * (0.85 + 0.3 * dab.paper)
  })
}

// A yawn's drop of paint, `age` ticks after it fell. It spreads fast and then slowly, farthest
// where the paper is thirsty, and cools from rose through violet to blue as it dries.
pub fn paint_bloom(edit band: Canvas, center: Vec2, age: Int) {
  if age >= bloom_ticks { return }

  dried = F32(age + 1) / F32(bloom_ticks)
  radius = 40 + 125 * sqrt(dried)
  strength = 0.5 * smoothstep(1.05, 0.3, dried)
  pigment = rose_madder
    .mix(coral, smoothstep(0.35, 0.8, noise(center / 600)))
    .mix(cobalt_violet, smoothstep(0.3, 0.62, dried))
    .mix(ultramarine, smoothstep(0.55, 0.85, dried))

  band.paint(center, radius * 1.35, (edit dab) => {
    reach = (dab.at - center).length() / (radius * mix(0.55, 1.35, dab.paper))
    if reach < 1 {
      // The edge is feathery while it's wet, and pigment gathers in a line there as it dries.
      feathering = smoothstep(1, mix(0.35, 0.95, dried), reach)
      tide_line = 1 - 0.5 * dried * smoothstep(0.9, 0.6, reach)
      dab.tint(pigment, strength * feathering * tide_line)
    }
  })
}

// The light of clean teeth in the mist, out to the farthest hippo that can see them. It's paint
// and not a glow, since the water's blue would show through a glow and turn it gray.
pub fn paint_gleam(edit band: Canvas, center: Vec2, radius: F32) {
  band.paint(center, radius * 1.1, (edit dab) => {
    edge = radius * mix(0.98, 1.08, dab.paper)
    reach = (dab.at - center).length() / edge
    if reach < 1 {
      rim = smoothstep(0.93, 0.97, reach + rim_core / edge) * smoothstep(1, 0.98, reach)
      dab.tint(gamboge, 0.22 * (1 - reach) + 0.95 * rim)
    }
  })
}

// A four-pointed star.
pub fn paint_sparkle(edit band: Canvas, center: Vec2, radius: F32) {
  band.paint(center, radius, (edit dab) => {
    away = (dab.at - center).abs()
    rays = exp(-min(away.x, away.y) / max(1.2, dab.size * 0.5))
    dab.glow(shading.white * (rays * saturate(1 - away.length() / radius)))
  })
}

// Two sheets of mist slide over each other. They're never thick enough to hide a yawn.
pub fn paint_mist(edit band: Canvas, tick: Int) {
  drift = F32(tick)
  band.paint_all((edit dab) => {
    banks = noise((dab.at + vec2(-3.5, 0.6) * drift) / vec2(1100, 480))
    wisps = noise((dab.at + vec2(-6, -1) * drift + vec2(0, 260) * banks) / vec2(420, 130))
    thickness = smoothstep(0.35, 1, banks * 0.65 + wisps * 0.27 + dab.paper * 0.12)
    dab.tint(mist_gray, thickness * 0.3)
  })
}
