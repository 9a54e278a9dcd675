// The blooms of paint and the mist. A gleam's ring is tested in gleam.tests.
import ./film { film_at, is_open, picture_of, test_width }
import ./viewer { is_stained }

test "a yawn's paint spreads, cools from rose to blue, and leaves no stain" {
  center = canvas.whole_lake.center
  frames = [2, 20, 26].map(age => canvas.picture(test_width, canvas.whole_lake, (edit band) => {
    paint_bloom(edit band, center, age)
  }))

  fresh = viewer.open(frames[0], canvas.whole_lake).color_at(center)
  drying = viewer.open(frames[1], canvas.whole_lake).color_at(center)
  expect fresh.r > fresh.b and drying.b > drying.r

  stained = frames.map(frame => frame.last_items(test_width * 288 * 3).count(level => level > 0))
  expect 0 < stained[0] < stained[1] and stained[2] == 0
}

test "in the film, paint blooms around every open mouth, and nowhere else" {
  film = film_at(each(50, 66, 120, 400))
  picture = picture_of(film)
  stirred = film.night.hippos.filter(member => member.mood is not :calm)
  mouths = film.night.hippos.filter(member => member.is_yawning())
  gleams = mouths.filter(member => member.seen_within() > 175)
  var blooms = 0
  for member in film.night.hippos {
    // Mouths are pink too, so only the points between them count.
    around = viewer.circle(canvas.point_of(member.at), 66)
      .filter(point => mouths.all(mouth => (canvas.point_of(mouth.at) - point).length() > 62))
    stains = around.count(point => is_stained(picture.color_at(point)))

    // The heart of a gleam is so gold that it hides the paint's color.
    is_gilded = gleams.any(gleam => gleam.at.is_within(175, member.at))
    if is_open(member) and around.size >= 4 and not is_gilded {
      expect stains > 0
      blooms += 1
    }

    if stirred.all(other => not other.at.is_within(300, member.at)) { expect stains == 0 }
  }

  expect blooms >= if film.tick < 61 { 0 } else if film.tick == 66 { 1 } else { 100 }
}

test "in the film, a ring's paint dries from rose to violet behind it" {
  film = film_at(120)
  picture = picture_of(film)
  var wet = shading.black, drying = shading.black
  for member in film.night.hippos {
    for point in viewer.circle(canvas.point_of(member.at), 60) {
      if member.mood is :yawning(3) { wet = wet + picture.color_at(point) }
      if member.mood is :resting(8) { drying = drying + picture.color_at(point) }
    }
  }

  expect wet.r > wet.b > wet.g and drying.b > drying.r > drying.g
}

test "thin mist drifts over a still lake" {
  // Nothing else moves in the eastern part of the lake before her first yawn.
  (earlier, later) = (picture_of(film_at(0)), picture_of(film_at(60)))
  changes = List.filled_by(400, index => {
    point = shading.vec2(F32(3200 + index % 20 * 80), F32(index / 20 * 140))
    (later.color_at(point).g - earlier.color_at(point).g).abs()
  })

  expect changes.count(change => change > 0.02) >= 40 and changes.all(change => change < 0.2)
}
