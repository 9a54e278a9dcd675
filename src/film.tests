import shading { Rgb, Vec2 }
import ./canvas { View }
import ./viewer { Picture, is_pink }

const test_width = 480

fn film_at(tick: Int) -> Film {
  var film = Film.new(1, :wide)
  for _ in 0..tick { film.advance() }
  film
}

// The current frame, as the command would save it.
fn Film.picture(self) -> Picture { viewer.open(@frame(test_width), @camera.view()) }

// A small picture of the same scene, which is `span` across.
fn Film.close_up(self, center: Vec2, span: F32, width: canvas.Width) -> Picture {
  view = View { center, zoom: 4800 / span }
  viewer.open(canvas.picture(width, view, (edit band) => @paint(edit band)), view)
}

fn is_open(member: Hippo) -> Bool { member.mood is :yawning(3..=13) }

test "every open mouth shows pink, and no shut one does" {
  film = film_at(each(0, 120, 400))
  picture = film.picture()
  for index, member in film.night.hippos {
    palate = picture.color_at(film.looks[index].pose.to_lake(shading.vec2(32, 0)))
    if is_open(member) { expect is_pink(palate) }
    if not member.is_yawning() { expect not is_pink(palate) }
  }
}

test "a yawn's paint spreads, cools from rose to blue, and leaves no stain" {
  center = canvas.whole_lake.center
  frames = [2, 20, 26].map(age => canvas.picture(test_width, canvas.whole_lake, (edit band) => {
    washes.paint_bloom(edit band, center, age)
  }))

  fresh = viewer.open(frames[0], canvas.whole_lake).color_at(center)
  drying = viewer.open(frames[1], canvas.whole_lake).color_at(center)
  expect fresh.r > fresh.b and drying.b > drying.r

  stained = frames.map(frame => frame.last_items(test_width * 288 * 3).count(level => level > 0))
  expect 0 < stained[0] < stained[1] and stained[2] == 0
}

test "her brush is drawn in the mouth while she works, and never near one that's closing" {
  var film = Film.new(each(1, 2), :wide), strokes = 0
  for _ in 0..720 {
    film.advance()
    brush = film.brush_place()
    for index, member in film.night.hippos {
      distance = (brush - film.looks[index].pose.center).length()
      if index == film.night.her.patient {
        is_brushing = film.night.her.task is :brushing(_)
        expect (distance < 55 * hippo_art.gape(member.mood)) == is_brushing
        if is_brushing { strokes += 1 }
      } else if not is_open(member) and film.night.her.task is not :brushing(_) {
        expect distance > 44  // That's as far as a shut snout, or a half-open mouth, extends.
      }
    }
  }

  expect strokes >= 40
}

// Her green sleeve and the brush's blue handle are the only cool, bright things on the lake.
fn is_her_arm(color: Rgb) -> Bool { color.b > 0.7 and color.g > color.r + 0.08 }

test "in the picture, her arm reaches the tooth while she works, and is otherwise in the boat" {
  set_time_limit(120s)
  var film = Film.new(each(1, 2), :wide), strokes = 0, escapes = 0
  for _ in 0..720 {
    film.advance()
    her = film.night.her
    seat = canvas.place(her.at)
    patient = film.night.hippos[her.patient]
    pose = film.looks[her.patient].pose
    center = if her.task is :rowing { seat } else { seat.mix(pose.center, 0.6) }

    // The brush's handle is thin, so it takes small pixels to follow it.
    picture = film.close_up(center, 320, if her.task is :brushing(_) { 240 } else { 80 })
    arm = picture.places_of(is_her_arm)
    tip = arm.max_by(place => (place - seat).length()) else panic("she isn't in the picture")
    if her.task is :brushing(_) {
      expect (tip - hippo_art.tooth_place(patient, pose, her.tooth)).length() < 15
      strokes += 1
    } else {
      expect (tip - seat).length() < 28
      if her.task is :waiting and patient.mood is :yawning(14) { escapes += 1 }
    }
  }

  expect strokes >= 40 and escapes >= 2
}

// Her own mouth is a deeper red than her skin, her hair or the planks.
fn Film.her_gape(self, picture: Picture) -> Int {
  seat = canvas.place(@night.her.at)
  picture
    .places_of(color => color.r > color.g + 0.3 and color.b > color.g - 0.1)
    .count(place => (place - seat).length() < 12)
}

test "her mouth opens and closes as she yawns, and at no other time" {
  var film = Film.new(1, :wide), gapes = List<Int>()
  for _ in 0..80 {
    film.advance()
    gape = film.her_gape(film.close_up(canvas.place(film.night.her.at), 50, 50))
    if film.night.her.task is :yawning(_) { gapes.push(gape) } else { expect gape == 0 }
  }

  expect gapes.size == 12 and gapes.all(gape => gape > 0)
  expect gapes[..6].is_sorted() and gapes[6..].reversed().is_sorted()
  expect gapes[8] > 4 * gapes[0]  // It's still wide when her patient catches it.
}

test "the story shows her yawn, just before each round's first hippo opens" {
  var film = Film.new(1, :story)
  for _ in 0..2 {
    film.advance()
    while film.night.her.task != :yawning(8) { film.advance() }
    expect film.her_gape(film.picture()) >= 10
  }
}

test "in the film, the tusks that she has cleaned are white, and the rest are yellow" {
  // These are just before and after her first three teeth, when her arm isn't in the way.
  (tick, cleaned) = each((63, 0), (73, 3))
  film = film_at(tick)
  patient = film.night.hippos[film.night.her.patient]
  pose = film.looks[film.night.her.patient].pose
  picture = film.close_up(pose.center, 240, 240)
  expect patient.teeth.count(shine => shine > 0) == cleaned
  for tooth, shine in patient.teeth {
    // The dullest part of the tusk's root counts, so that a sparkle's ray can't pass for white.
    radius = 4 * hippo_art.gape(patient.mood)
    root = viewer.circle(hippo_art.tooth_place(patient, pose, tooth), radius)
    blue = root.map(place => picture.color_at(place).b).min() else panic("a circle has places")
    expect if shine > 0 { blue > 0.85 } else { 0.45 < blue < 0.7 }
  }
}

fn is_white(color: Rgb) -> Bool { min(min(color.r, color.g), color.b) > 0.7 }

test "clean teeth twinkle in a shut mouth, and dull ones don't" {
  film = film_at(190)
  expect film.night.hippos.any(member => member.shine() > 1000)
  for index, member in film.night.hippos {
    center = film.looks[index].pose.center
    if member.shine() == 0 and index % 20 != 0 { continue }  // A sample of the dull ones will do.
    twinkle = film.close_up(center, 160, 80)
      .places_of(is_white)
      .any(place => (place - center).length() < 42)
    expect twinkle == (member.shine() > 0)
  }
}

// The middling amount of green around a circle. Gold has plenty, and a few hippos don't sway it.
fn Picture.green_around(self, center: Vec2, radius: F32) -> F32 {
  viewer.circle(center, radius).map(place => @color_at(place).g).sorted_by(green => green)[12]
}

// The radius of each circle beyond plain sight that's brighter than what's on both sides of it.
fn Picture.rings_around(self, center: Vec2) -> List<F32> {
  List.filled_by(110, step => F32(170 + step * 5)).filter(radius => {
    beside = max(@green_around(center, radius * 0.88), @green_around(center, radius * 1.12))
    @green_around(center, radius) > beside + 0.12
  })
}

test "a gold ring is drawn as far out as the gleam reaches, and only around a gleam" {
  // Her first patient yawns from frame 61. Its gleam grows as the mouth widens and she cleans it.
  (tick, reach) = each((66, 0), (68, 192), (69, 299), (70, 420), (73, 547), (75, 0))
  film = film_at(tick)
  patient = film.night.hippos[film.night.her.patient]
  center = canvas.place(patient.at)
  picture = film.close_up(center, 2800, 400)
  rings = picture.rings_around(center)
  if reach == 0 {
    expect patient.seen_within() <= 175 and rings == []
    return
  }

  expect Int(patient.seen_within()) == reach
  expect rings.size > 0 and rings.all(radius => (radius / F32(reach) - 1).abs() < 0.06)
  gold = viewer.circle(center, rings[rings.size / 2]).map(place => picture.color_at(place))
  expect gold.count(color => color.r >= color.g >= color.b) >= 12
}

test "her lantern is the brightest thing on a still lake" {
  film = film_at(20)
  picture = film.picture()
  lantern = picture.color_at(film.boat.pose.to_lake(shading.vec2(-58, 0)))
  expect lantern.r > 0.95
  for look in film.looks { expect picture.color_at(look.pose.center).r < lantern.r }
}
