import ./film { Film, close_up, film_at, is_open, picture_of }
import ./hygienist { Drowse, Drowsiness }
import ./lake
import ./viewer { Picture, is_her_arm, is_her_mouth, is_her_skin }

const middle = canvas.point_of(lake.middle)
const boat = Boat { pose: Pose { center: middle, facing: vec2(1, 0) } }

// Her and her boat, on black.
fn portrait(task: Task, drowse: Drowse) -> Picture {
  her = Hygienist { at: lake.middle, patient: 0, task, drowse }
  view = canvas.View { center: middle, zoom: 24 }
  file = canvas.picture(200, view, (edit band) => {
    boat.paint(edit band, her, boat.brush_point(task, middle), 0)
    boat.paint_lantern_light(edit band, her, 0)
  })

  viewer.open(file, view)
}

// How far her face reaches toward the bow.
fn Picture.tip_of_her_nose(self) -> F32 {
  face = @points_of(is_her_skin)
    .filter(point => (point - middle).length() < 26 and (point.y - middle.y).abs() < 1)
  face.map(point => point.x - middle.x).max() else panic("she isn't in the picture")
}

test "she nods and her lantern dims, more and more as she drowses" {
  tasks: List<Task> = [:waiting, :drowsing(60), :drowsing(120)]
  pictures = tasks.map(task => portrait(task, 120))
  noses = pictures.map(picture => picture.tip_of_her_nose())
  expect noses[1] - noses[0] == 4 and noses[2] - noses[0] == 8

  // Beside the bow there's nothing but lamplight.
  light = pictures.map(picture => picture.color_at(middle + vec2(30, 55)).r)
  expect (light[1] / light[0] - 11.0 / 14).abs() < 0.02
  expect (light[2] / light[0] - 4.0 / 7).abs() < 0.02
}

test "she looks the same at the same share of any drowse" {
  shares: List<(Drowsiness, Drowse, Drowsiness)> = [
    (1, 1, 30),
    (1, 6, 5),
    (7, 7, 30),
    (4, 120, 1),
    (60, 120, 15),
    (120, 120, 30),
  ]

  for (drowsed, drowse, out_of_30) in shares {
    expect portrait(:drowsing(drowsed), drowse) == portrait(:drowsing(out_of_30), 30)
  }
}

// Her arm, in whole films.

pub fn check_brush(film: Film) {
  brush = film.brush_point()
  is_brushing = film.night.her.task is :brushing(_)
  for index, member in film.night.hippos {
    distance = (brush - film.crowd.centers[index]).length()
    if index == film.night.her.patient {
      expect (distance < 55 * hippo_art.gape(member.mood)) == is_brushing
    } else if not is_open(member) and not is_brushing {
      expect distance > 44  // That's as far as a shut snout, or a half-open mouth, extends.
    }
  }
}

test "her brush is drawn in the mouth while she works, and never near one that's closing" {
  var film = film_at(0, :wide, seed: each(1, 2)), strokes = 0
  for _ in 0..720 {
    film.advance()
    check_brush(film)
    if film.night.her.task is :brushing(_) { strokes += 1 }
  }

  expect strokes >= 40
}

test "her idle brush stays out of the mouth of a patient that's right beside the boat" {
  plan = "wake 0 104\nclean 0 131\nclean 33 113\nwake 68 147"
  var film = film_at(590, seed: 97, plan: plan)
  for _ in 0..20 {
    film.advance()
    check_brush(film)
  }
}

test "in the picture, her arm reaches the tooth while she works, and is otherwise in the boat" {
  set_time_limit(120s)
  var film = film_at(0, :wide, seed: each(1, 2)), strokes = 0, escapes = 0
  for _ in 0..720 {
    film.advance()
    her = film.night.her
    seat = canvas.point_of(her.at)
    patient = film.night.hippos[her.patient]
    pose = film.crowd.pose(her.patient)
    center = if her.task is :rowing { seat } else { seat.mix(pose.center, 0.6) }

    // The brush's handle is thin, so it takes small pixels to follow it.
    picture = close_up(film, center, 320, if her.task is :brushing(_) { 240 } else { 80 })
    arm = picture.points_of(is_her_arm)
    tip = arm.max_by(point => (point - seat).length()) else panic("she isn't in the picture")
    if her.task is :brushing(_) {
      expect (tip - hippo_art.tooth_point(patient, pose, her.tooth)).length() < 15
      strokes += 1
    } else {
      expect (tip - seat).length() < 28
      if her.task is :waiting and patient.mood is :yawning(14) { escapes += 1 }
    }
  }

  expect strokes >= 40 and escapes >= 2
}

// Her yawn and her lantern, in whole films.

// How many pixels of her own open mouth show.
pub fn her_gape(film: Film, picture: Picture) -> Int {
  seat = canvas.point_of(film.night.her.at)
  picture.points_of(is_her_mouth).count(point => (point - seat).length() < 12)
}

test "her mouth opens and closes as she yawns, and at no other time" {
  var film = film_at(0, :wide), gapes = List<Int>()
  for _ in 0..80 {
    film.advance()
    gape = her_gape(film, close_up(film, canvas.point_of(film.night.her.at), 50, 50))
    if film.night.her.task is :yawning(_) { gapes.push(gape) } else { expect gape == 0 }
  }

  expect gapes.size == 12 and gapes.all(gape => gape > 0)
  expect gapes[..6].is_sorted() and gapes[6..].reversed().is_sorted()
  expect gapes[8] > 4 * gapes[0]  // It's still wide when her patient catches it.
}

test "her lantern is the brightest thing on a still lake" {
  film = film_at(20)
  picture = picture_of(film)
  lantern = picture.color_at(film.boat.pose.to_lake(shading.vec2(-58, 0)))
  expect lantern.r > 0.95
  for center in film.crowd.centers { expect picture.color_at(center).r < lantern.r }
}
