import ./canvas { View }
import ./film { close_up, film_at, is_open, picture_of }
import ./lake
import ./viewer { Picture, is_pink, is_white }

const upright = Pose { center: canvas.point_of(lake.middle), facing: vec2(1, 0) }

fn portrait(subject: Hippo) -> Picture {
  view = View { center: upright.center, zoom: 20 }
  file = canvas.picture(160, view, (edit band) => {
    paint_body(edit band, upright, 1)
    paint_mouth(edit band, subject, upright)
  })

  viewer.open(file, view)
}

fn pink_area(mood: hippo.Mood) -> Int {
  portrait(Hippo { at: lake.middle, mood }).points_of(is_pink).size
}

test "a mouth shows for the whole of a yawn, and is wide just while she may work in it" {
  areas = List.filled_by(16, age => pink_area(:yawning(age)))
  widest = areas.max() else panic("a yawn takes time")
  for age, area in areas {
    expect area > 0 and (area > widest * 2 / 3) == (3 <= age <= 13)
  }

  expect areas[..8].is_sorted() and areas[8..].reversed().is_sorted()
  expect pink_area(:calm) == 0 and pink_area(:resting(10)) == 0
}

test "a tusk yellows gradually as its own shine fades" {
  tooth = each(0..4)
  var blues = List<F32>()
  for shine in [0, 125, 250, 375, 500] {
    var subject = Hippo { at: lake.middle, mood: :yawning(8) }
    subject.teeth[tooth] = shine
    picture = portrait(subject)
    blues.push(picture.color_at(tooth_point(subject, upright, tooth)).b)
    expect picture.color_at(tooth_point(subject, upright, (tooth + 1) % 4)).b == blues[0]
  }

  expect blues[4] > 0.95
  for step in 1..5 { expect blues[step] > blues[step - 1] + 0.08 }
}

// In whole films.

test "every open mouth shows pink, and no shut one does" {
  film = film_at(each(0, 120, 400))
  picture = picture_of(film)
  for index, member in film.night.hippos {
    palate = picture.color_at(film.crowd.pose(index).to_lake(shading.vec2(32, 0)))
    if is_open(member) { expect is_pink(palate) }
    if not member.is_yawning() { expect not is_pink(palate) }
  }
}

test "in the film, the tusks that she has cleaned are white, and the rest are yellow" {
  // These are just before and after her first three teeth, when her arm isn't in the way.
  (tick, cleaned) = each((63, 0), (73, 3))
  film = film_at(tick)
  patient = film.night.hippos[film.night.her.patient]
  pose = film.crowd.pose(film.night.her.patient)
  picture = close_up(film, pose.center, 240, 240)
  expect patient.teeth.count(shine => shine > 0) == cleaned
  for tooth, shine in patient.teeth {
    // The dullest part of the tusk's root counts, so that a sparkle's ray can't pass for white.
    radius = 4 * gape(patient.mood)
    root = viewer.circle(tooth_point(patient, pose, tooth), radius)
    blue = root.map(point => picture.color_at(point).b).min() else panic("a circle has points")
    expect if shine > 0 { blue > 0.85 } else { 0.45 < blue < 0.7 }
  }
}

test "clean teeth twinkle in a shut mouth, and dull ones don't" {
  film = film_at(190)
  expect film.night.hippos.any(member => member.shine() > 1000)
  for index, member in film.night.hippos {
    center = film.crowd.centers[index]
    if member.shine() == 0 and index % 20 != 0 { continue }  // A sample of the dull ones will do.
    twinkle = close_up(film, center, 160, 80)
      .points_of(is_white)
      .any(point => (point - center).length() < 42)
    expect twinkle == (member.shine() > 0)
  }
}

test "a hippo that has dozed off sinks from sight a little, and rises when it wakes" {
  (dozing, awake) = (film_at(640), film_at(700))
  (before, after) = (picture_of(dozing), picture_of(awake))
  var sunk = shading.black, risen = shading.black
  for member in dozing.night.hippos.filter(other => other.yawns_left == 0 and other.mood is :calm) {
    sunk = sunk + before.color_at(canvas.point_of(member.at))
    risen = risen + after.color_at(canvas.point_of(member.at))
  }

  expect risen.g * 0.5 < sunk.g < risen.g * 0.8
}
