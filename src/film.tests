import shading { Rgb, Vec2, rgb }

const test_width = 480

fn film_at(tick: Int) -> Film {
  var film = Film.new(1, :wide)
  for _ in 0..tick { film.advance() }
  film
}

// The color at a place on the lake, in a frame of the whole lake.
fn color_at(frame: [u8], place: Vec2) -> Rgb {
  pixels = frame.last_items(test_width * 288 * 3)
  at = ((place.y / 10).to_int_clamped() * test_width + (place.x / 10).to_int_clamped()) * 3
  rgb(F32(pixels[at]), F32(pixels[at + 1]), F32(pixels[at + 2])) / 255
}

fn is_open(member: Hippo) -> Bool { member.mood is :yawning(3..=13) }

fn is_pink(color: Rgb) -> Bool { color.r > 0.7 and color.r > color.g + 0.1 }

test "every open mouth shows pink, and no shut one does" {
  film = film_at(each(0, 120, 400))
  frame = film.frame(test_width)
  for index, member in film.night.hippos {
    palate = color_at(frame, film.looks[index].pose.to_lake(shading.vec2(32, 0)))
    if is_open(member) { expect is_pink(palate) }
    if not member.is_yawning() { expect not is_pink(palate) }
  }
}

test "a yawn's paint spreads, cools from rose to blue, and leaves no stain" {
  center = canvas.whole_lake.center
  frames = [2, 20, 26].map(age => canvas.picture(test_width, canvas.whole_lake, (edit band) => {
    washes.paint_bloom(edit band, center, age)
  }))

  fresh = color_at(frames[0], center)
  drying = color_at(frames[1], center)
  expect fresh.r > fresh.b and drying.b > drying.r

  stained = frames.map(frame => frame.last_items(test_width * 288 * 3).count(level => level > 0))
  expect 0 < stained[0] < stained[1] and stained[2] == 0
}

test "her brush is drawn in the mouth while she works, and never near one that's closing" {
  var film = Film.new(each(1, 2), :wide), strokes = 0
  for _ in 0..720 {
    film.advance()
    brush = film.brush_place()
    for index, member in film.night.hippos {
      distance = (brush - film.looks[index].pose.center).length()
      if index == film.night.her.patient {
        is_brushing = film.night.her.task is :brushing(_)
        expect (distance < 55 * hippo_art.gape(member.mood)) == is_brushing
        if is_brushing { strokes += 1 }
      } else if not is_open(member) and film.night.her.task is not :brushing(_) {
        expect distance > 44  // That's as far as a shut snout, or a half-open mouth, extends.
      }
    }
  }

  expect strokes >= 40
}

test "her lantern is the brightest thing on a still lake" {
  film = film_at(20)
  frame = film.frame(test_width)
  lantern = color_at(frame, film.boat.pose.to_lake(shading.vec2(-58, 0)))
  expect lantern.r > 0.95
  for look in film.looks { expect color_at(frame, look.pose.center).r < lantern.r }
}
