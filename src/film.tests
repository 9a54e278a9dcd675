import shading { Rgb, Vec2 }
import ./boat { check_brush }
import ./camera { check_view }
import ./canvas { View }
import ./crowd { check_room }
import ./lake
import ./viewer {
  Picture, is_gold, is_her_arm, is_her_mouth, is_lantern, is_pink, is_stained, is_stone, is_white,
}

const test_width = 480

pub fn film_at(
  tick: Int,
  style: camera.Style = :wide,
  seed: Int = 1,
  plan: Str = "",
  drowse: Drowse = 30,
) -> Film {
  var film = Film.new(seed, style, route.parse(plan), drowse)
  for _ in 0..tick { film.advance() }
  film
}

// The current frame, as the command would save it.
pub fn picture_of(film: Film) -> Picture { viewer.open(film.frame(test_width), film.camera.view()) }

// A small picture of the same scene, which is `span` across.
pub fn close_up(film: Film, center: Vec2, span: F32, width: canvas.Width) -> Picture {
  view = View { center, zoom: 4800 / span }
  viewer.open(canvas.picture(width, view, (edit band) => film.paint(edit band)), view)
}

pub fn is_open(member: Hippo) -> Bool { member.mood is :yawning(3..=13) }

test "every open mouth shows pink, and no shut one does" {
  film = film_at(each(0, 120, 400))
  picture = picture_of(film)
  for index, member in film.night.hippos {
    palate = picture.color_at(film.crowd.pose(index).to_lake(shading.vec2(32, 0)))
    if is_open(member) { expect is_pink(palate) }
    if not member.is_yawning() { expect not is_pink(palate) }
  }
}

test "a yawn's paint spreads, cools from rose to blue, and leaves no stain" {
  center = canvas.whole_lake.center
  frames = [2, 20, 26].map(age => canvas.picture(test_width, canvas.whole_lake, (edit band) => {
    washes.paint_bloom(edit band, center, age)
  }))

  fresh = viewer.open(frames[0], canvas.whole_lake).color_at(center)
  drying = viewer.open(frames[1], canvas.whole_lake).color_at(center)
  expect fresh.r > fresh.b and drying.b > drying.r

  stained = frames.map(frame => frame.last_items(test_width * 288 * 3).count(level => level > 0))
  expect 0 < stained[0] < stained[1] and stained[2] == 0
}

test "in the film, paint blooms around every open mouth, and nowhere else" {
  film = film_at(each(50, 66, 120, 400))
  picture = picture_of(film)
  stirred = film.night.hippos.filter(member => member.mood is not :calm)
  mouths = film.night.hippos.filter(member => member.is_yawning())
  gleams = mouths.filter(member => member.seen_within() > 175)
  var blooms = 0
  for member in film.night.hippos {
    // Mouths are pink too, so only the points between them count.
    around = viewer.circle(canvas.point_of(member.at), 66)
      .filter(point => mouths.all(mouth => (canvas.point_of(mouth.at) - point).length() > 62))
    stains = around.count(point => is_stained(picture.color_at(point)))

    // The heart of a gleam is so gold that it hides the paint's color.
    is_gilded = gleams.any(gleam => gleam.at.is_within(175, member.at))
    if is_open(member) and around.size >= 4 and not is_gilded {
      expect stains > 0
      blooms += 1
    }

    if stirred.all(other => not other.at.is_within(300, member.at)) { expect stains == 0 }
  }

  expect blooms >= if film.tick < 61 { 0 } else if film.tick == 66 { 1 } else { 100 }
}

test "in the film, a ring's paint dries from rose to violet behind it" {
  film = film_at(120)
  picture = picture_of(film)
  var wet = shading.black, drying = shading.black
  for member in film.night.hippos {
    for point in viewer.circle(canvas.point_of(member.at), 60) {
      if member.mood is :yawning(3) { wet = wet + picture.color_at(point) }
      if member.mood is :resting(8) { drying = drying + picture.color_at(point) }
    }
  }

  expect wet.r > wet.b > wet.g and drying.b > drying.r > drying.g
}

// A stop that's `across` and `down` from the last, so that she often has to turn on the spot.
pub data Hop { errand: route.Errand, across: Offset, down: Offset }
pub type Offset = Int where -35 <= it <= 35

pub fn route_from(start: lake.Spot, hops: [Hop]) -> Text {
  var plan = "", x = start.x / 5, y = start.y / 5
  for hop in hops {
    x = (x + hop.across).clamp(0, 959)
    y = (y + hop.down).clamp(0, 575)
    plan.add("{hop.errand.name} {x} {y}\n")
  }

  plan
}

test "on any route, each mouth is in view and clear of the rest, and she works within reach" (
  seed: Int,
  start: lake.Spot,
  hops: [Hop; 6],
  is_story: Bool,
  drowse: Drowse,
) {
  set_time_limit(120s)
  style: camera.Style = if is_story { :story } else { :wide }
  var film = film_at(0, style, seed, route_from(start, hops), drowse)
  for _ in 0..450 {
    check_room(film)
    check_brush(film)
    check_view(film)
    expect (film.brush_point() - film.boat.pose.center).length() < 160
    film.advance()
  }
}

test "in the film, the tusks that she has cleaned are white, and the rest are yellow" {
  // These are just before and after her first three teeth, when her arm isn't in the way.
  (tick, cleaned) = each((63, 0), (73, 3))
  film = film_at(tick)
  patient = film.night.hippos[film.night.her.patient]
  pose = film.crowd.pose(film.night.her.patient)
  picture = close_up(film, pose.center, 240, 240)
  expect patient.teeth.count(shine => shine > 0) == cleaned
  for tooth, shine in patient.teeth {
    // The dullest part of the tusk's root counts, so that a sparkle's ray can't pass for white.
    radius = 4 * hippo_art.gape(patient.mood)
    root = viewer.circle(hippo_art.tooth_point(patient, pose, tooth), radius)
    blue = root.map(point => picture.color_at(point).b).min() else panic("a circle has points")
    expect if shine > 0 { blue > 0.85 } else { 0.45 < blue < 0.7 }
  }
}

test "clean teeth twinkle in a shut mouth, and dull ones don't" {
  film = film_at(190)
  expect film.night.hippos.any(member => member.shine() > 1000)
  for index, member in film.night.hippos {
    center = film.crowd.centers[index]
    if member.shine() == 0 and index % 20 != 0 { continue }  // A sample of the dull ones will do.
    twinkle = close_up(film, center, 160, 80)
      .points_of(is_white)
      .any(point => (point - center).length() < 42)
    expect twinkle == (member.shine() > 0)
  }
}

// The middling amount of green around a circle. Gold has plenty, and a few hippos don't sway it.
fn Picture.green_around(self, center: Vec2, radius: F32) -> F32 {
  viewer.circle(center, radius).map(point => @color_at(point).g).sorted_by(green => green)[12]
}

// The radius of each circle beyond plain sight that's brighter than what's on both sides of it.
fn Picture.rings_around(self, center: Vec2) -> List<F32> {
  List.filled_by(110, step => F32(170 + step * 5)).filter(radius => {
    beside = max(@green_around(center, radius * 0.88), @green_around(center, radius * 1.12))
    @green_around(center, radius) > beside + 0.12
  })
}

test "a gold ring is drawn as far out as the gleam reaches, and only around a gleam" {
  // Her first patient yawns from frame 61. Its gleam grows as the mouth widens and she cleans it.
  (tick, reach) = each((66, 0), (68, 192), (69, 299), (70, 420), (73, 547), (75, 0))
  film = film_at(tick)
  patient = film.night.hippos[film.night.her.patient]
  center = canvas.point_of(patient.at)
  picture = close_up(film, center, 2800, 400)
  rings = picture.rings_around(center)
  if reach == 0 {
    expect patient.seen_within() <= 175 and rings == []
    return
  }

  expect Int(patient.seen_within()) == reach
  expect rings.size > 0 and rings.all(radius => (radius / F32(reach) - 1).abs() < 0.06)
  gold = viewer.circle(center, rings[rings.size / 2]).map(point => picture.color_at(point))
  expect gold.count(is_gold) >= 12
}

// The brightest pixel that a ray from a gleam's middle meets as it crosses the ring.
fn Picture.rim_color(self, center: Vec2, reach: F32, outward: Vec2) -> Rgb {
  ray = List.filled_by(100, step => center + outward * (reach * (0.9 + F32(step) * 0.0019)))
  colors = ray.map(point => @color_at(point))
  colors.max_by(color => color.r + color.g + color.b) else panic("a ray has points")
}

test "the ring of the README's route is gold on its west side, over dark water" {
  film = film_at(165, plan: "wake 100 288\nclean 480 288\nclean 700 200")
  picture = viewer.open(film.frame(960), canvas.whole_lake)
  reach = F32(film.night.hippos[film.night.her.patient].seen_within())
  for degrees in 150..=210 by 5 {
    if degrees == 155 { continue }  // That ray meets a mouth, and not dark water.
    outward = shading.direction(F32(degrees).to_radians())
    rim = picture.rim_color(canvas.whole_lake.center, reach, outward)
    expect is_gold(rim)
  }
}

// Whether a mouth, a twinkle, or her boat and oars may be drawn within `margin` of a point.
fn Film.is_busy_near(self, point: Vec2, margin: F32) -> Bool {
  for index, member in @night.hippos {
    is_showy = member.is_yawning() or member.shine() > 0
    if is_showy and (@crowd.centers[index] - point).length() < 90 + margin { return true }
  }

  (@boat.pose.center - point).length() < 100 + margin
}

// Looks across a ring at one clear point, in pixels of the size that the camera has at the default
// width. Returns false if the ring has no such point.
fn Film.check_ring(self, center: Vec2, reach: F32) -> Bool {
  for step in 0..24 {
    outward = shading.direction(F32(@tick * 77 + step * 15).to_radians())
    if @is_busy_near(center + outward * reach, reach * 0.1) { continue }

    width = (48 * @camera.view().zoom).to_int_clamped(48, 192)
    picture = close_up(self, center + outward * reach, 240, width)
    expect is_gold(picture.rim_color(center, reach, outward))
    return true
  }

  false
}

// Each yawn that begins on a ring shows its pink palate. Returns how many there are.
fn Film.check_yawns_on_ring(self, center: Vec2, reach: F32) -> Int {
  var crossed = 0
  for index, member in @night.hippos {
    if member.mood is not :yawning(0..=1) { continue }
    palate = @crowd.pose(index).to_lake(shading.vec2(30, 0))
    is_on_ring = reach * 0.92 < (palate - center).length() < reach * 1.08
    if not is_on_ring or (palate - @boat.pose.center).length() < 200 { continue }

    expect is_pink(close_up(self, palate, 20, 16).color_at(palate))
    crossed += 1
  }

  crossed
}

test "on any lake and route, and with any camera, a ring is gold and hides no yawn's start" (
  seed: Int,
  start: lake.Spot,
  hops: [Hop; 3],
  style: camera.Style,
) {
  set_time_limit(120s)
  var film = film_at(0, style, seed, route_from(start, hops), drowse: 2), rings = 0, yawns = 0
  while rings < 40 or yawns < 10 {
    film.advance()
    for index, member in film.night.hippos {
      if member.seen_within() <= 175 { continue }
      (center, reach) = (film.crowd.centers[index], F32(member.seen_within()))
      if film.check_ring(center, reach) { rings += 1 }
      yawns += film.check_yawns_on_ring(center, reach)
    }
  }
}

test "a small ring is gold in the wide picture, where the paper's grain pinches it" {
  film = film_at(439, :wide, 4763, "wake 333 339\nclean 334 340\nwake 334 352", drowse: 2)
  expect film.check_ring(shading.vec2(1731, 1756), 303)
}

test "a hippo that has dozed off sinks from sight a little, and rises when it wakes" {
  (dozing, awake) = (film_at(640), film_at(700))
  (before, after) = (picture_of(dozing), picture_of(awake))
  var sunk = shading.black, risen = shading.black
  for member in dozing.night.hippos.filter(other => other.yawns_left == 0 and other.mood is :calm) {
    sunk = sunk + before.color_at(canvas.point_of(member.at))
    risen = risen + after.color_at(canvas.point_of(member.at))
  }

  expect risen.g * 0.5 < sunk.g < risen.g * 0.8
}

test "thin mist drifts over a still lake" {
  // Nothing else moves in the eastern part of the lake before her first yawn.
  (earlier, later) = (picture_of(film_at(0)), picture_of(film_at(60)))
  changes = List.filled_by(400, index => {
    point = shading.vec2(F32(3200 + index % 20 * 80), F32(index / 20 * 140))
    (later.color_at(point).g - earlier.color_at(point).g).abs()
  })

  expect changes.count(change => change > 0.02) >= 40 and changes.all(change => change < 0.2)
}
