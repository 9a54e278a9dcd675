// The gold ring that shows how far a gleam reaches: its size, its color, and the yawns on it.
import shading { Rgb, Vec2 }
import ./camera
import ./canvas
import ./film { Film, Hop, close_up, film_at, route_from }
import ./lake
import ./viewer { Picture, is_gold, is_pink }

// The middling amount of green around a circle. Gold has plenty, and a few hippos don't sway it.
fn Picture.green_around(self, center: Vec2, radius: F32) -> F32 {
  viewer.circle(center, radius).map(point => @color_at(point).g).sorted_by(green => green)[12]
}

// The radius of each circle beyond plain sight that's brighter than what's on both sides of it.
fn Picture.rings_around(self, center: Vec2) -> List<F32> {
  List.filled_by(110, step => F32(170 + step * 5)).filter(radius => {
    beside = max(@green_around(center, radius * 0.88), @green_around(center, radius * 1.12))
    @green_around(center, radius) > beside + 0.12
  })
}

test "a gold ring is drawn as far out as the gleam reaches, and only around a gleam" {
  // Her first patient yawns from frame 61. Its gleam grows as the mouth widens and she cleans it.
  (tick, reach) = each((66, 0), (68, 192), (69, 299), (70, 420), (73, 547), (75, 0))
  film = film_at(tick)
  patient = film.night.hippos[film.night.her.patient]
  center = canvas.point_of(patient.at)
  picture = close_up(film, center, 2800, 400)
  rings = picture.rings_around(center)
  if reach == 0 {
    expect patient.seen_within() <= 175 and rings == []
    return
  }

  expect Int(patient.seen_within()) == reach
  expect rings.size > 0 and rings.all(radius => (radius / F32(reach) - 1).abs() < 0.06)
  gold = viewer.circle(center, rings[rings.size / 2]).map(point => picture.color_at(point))
  expect gold.count(is_gold) >= 12
}

// The brightest pixel that a ray from a gleam's middle meets as it crosses the ring.
fn Picture.rim_color(self, center: Vec2, reach: F32, outward: Vec2) -> Rgb {
  ray = List.filled_by(100, step => center + outward * (reach * (0.9 + F32(step) * 0.0019)))
  colors = ray.map(point => @color_at(point))
  colors.max_by(color => color.r + color.g + color.b) else panic("a ray has points")
}

test "the ring of the README's route is gold on its west side, over dark water" {
  film = film_at(165, plan: "wake 100 288\nclean 480 288\nclean 700 200")
  picture = viewer.open(film.frame(960), canvas.whole_lake)
  reach = F32(film.night.hippos[film.night.her.patient].seen_within())
  for degrees in 150..=210 by 5 {
    if degrees == 155 { continue }  // That ray meets a mouth, and not dark water.
    outward = shading.direction(F32(degrees).to_radians())
    rim = picture.rim_color(canvas.whole_lake.center, reach, outward)
    expect is_gold(rim)
  }
}

// Whether a mouth, a twinkle, or her boat and oars may be drawn within `margin` of a point.
fn Film.is_busy_near(self, point: Vec2, margin: F32) -> Bool {
  for index, member in @night.hippos {
    is_showy = member.is_yawning() or member.shine() > 0
    if is_showy and (@crowd.centers[index] - point).length() < 90 + margin { return true }
  }

  (@boat.pose.center - point).length() < 100 + margin
}

// Looks across a ring at one clear point, in pixels of the size that the camera has at the default
// width. Returns false if the ring has no such point.
fn Film.check_ring(self, center: Vec2, reach: F32) -> Bool {
  for step in 0..24 {
    outward = shading.direction(F32(@tick * 77 + step * 15).to_radians())
    if @is_busy_near(center + outward * reach, reach * 0.1) { continue }

    width = (48 * @camera.view().zoom).to_int_clamped(48, 192)
    picture = close_up(self, center + outward * reach, 240, width)
    expect is_gold(picture.rim_color(center, reach, outward))
    return true
  }

  false
}

// Each yawn that begins on a ring shows its pink palate. Returns how many there are.
fn Film.check_yawns_on_ring(self, center: Vec2, reach: F32) -> Int {
  var crossed = 0
  for index, member in @night.hippos {
    if member.mood is not :yawning(0..=1) { continue }
    palate = @crowd.pose(index).to_lake(shading.vec2(30, 0))
    is_on_ring = reach * 0.92 < (palate - center).length() < reach * 1.08
    if not is_on_ring or (palate - @boat.pose.center).length() < 200 { continue }

    expect is_pink(close_up(self, palate, 20, 16).color_at(palate))
    crossed += 1
  }

  crossed
}

test "on any lake and route, and with any camera, a ring is gold and hides no yawn's start" (
  seed: Int,
  start: lake.Spot,
  hops: [Hop; 3],
  style: camera.Style,
) {
  set_time_limit(120s)
  var film = film_at(0, style, seed, route_from(start, hops), drowse: 2), rings = 0, yawns = 0
  while rings < 40 or yawns < 10 {
    film.advance()
    for index, member in film.night.hippos {
      if member.seen_within() <= 175 { continue }
      (center, reach) = (film.crowd.centers[index], F32(member.seen_within()))
      if film.check_ring(center, reach) { rings += 1 }
      yawns += film.check_yawns_on_ring(center, reach)
    }
  }
}

test "a small ring is gold in the wide picture, where the paper's grain pinches it" {
  film = film_at(439, :wide, 4763, "wake 333 339\nclean 334 340\nwake 334 352", drowse: 2)
  expect film.check_ring(shading.vec2(1731, 1756), 303)
}
