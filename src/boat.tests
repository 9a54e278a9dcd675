import ./hygienist { Drowse, Drowsiness }
import ./lake
import ./viewer { Picture, is_her_skin }

const seat = canvas.point_of(lake.middle)
const boat = Boat { pose: Pose { center: seat, facing: vec2(1, 0) } }

// Her and her boat, on black.
fn portrait(task: Task, drowse: Drowse) -> Picture {
  her = Hygienist { at: lake.middle, patient: 0, task, drowse }
  view = canvas.View { center: seat, zoom: 24 }
  file = canvas.picture(200, view, (edit band) => {
    boat.paint(edit band, her, boat.brush_point(task, seat), 0)
    boat.paint_lantern_light(edit band, her, 0)
  })

  viewer.open(file, view)
}

// How far her face reaches toward the bow.
fn Picture.tip_of_her_nose(self) -> F32 {
  face = @points_of(is_her_skin)
    .filter(point => (point - seat).length() < 26 and (point.y - seat.y).abs() < 1)
  face.map(point => point.x - seat.x).max() else panic("she isn't in the picture")
}

test "she nods and her lantern dims, more and more as she drowses" {
  tasks: List<Task> = [:waiting, :drowsing(60), :drowsing(120)]
  pictures = tasks.map(task => portrait(task, 120))
  noses = pictures.map(picture => picture.tip_of_her_nose())
  expect noses[1] - noses[0] == 4 and noses[2] - noses[0] == 8

  // Beside the bow there's nothing but lamplight.
  light = pictures.map(picture => picture.color_at(seat + vec2(30, 55)).r)
  expect (light[1] / light[0] - 11.0 / 14).abs() < 0.02
  expect (light[2] / light[0] - 4.0 / 7).abs() < 0.02
}

test "she looks the same at the same share of any drowse" {
  shares: List<(Drowsiness, Drowse, Drowsiness)> = [
    (1, 1, 30),
    (1, 6, 5),
    (7, 7, 30),
    (4, 120, 1),
    (60, 120, 15),
    (120, 120, 30),
  ]

  for (drowsed, drowse, out_of_30) in shares {
    expect portrait(:drowsing(drowsed), drowse) == portrait(:drowsing(out_of_30), 30)
  }
}
