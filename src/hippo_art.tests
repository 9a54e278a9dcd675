import ./canvas { View }
import ./lake
import ./viewer { Picture, is_pink }

const upright = Pose { center: canvas.point_of(lake.middle), facing: vec2(1, 0) }

fn portrait(subject: Hippo) -> Picture {
  view = View { center: upright.center, zoom: 20 }
  file = canvas.picture(160, view, (edit band) => {
    paint_body(edit band, upright, 1)
    paint_mouth(edit band, subject, upright)
  })

  viewer.open(file, view)
}

fn pink_area(mood: hippo.Mood) -> Int {
  portrait(Hippo { at: lake.middle, mood }).points_of(is_pink).size
}

test "a mouth shows for the whole of a yawn, and is wide just while she may work in it" {
  areas = List.filled_by(16, age => pink_area(:yawning(age)))
  widest = areas.max() else panic("a yawn takes time")
  for age, area in areas {
    expect area > 0 and (area > widest * 2 / 3) == (3 <= age <= 13)
  }

  expect areas[..8].is_sorted() and areas[8..].reversed().is_sorted()
  expect pink_area(:calm) == 0 and pink_area(:resting(10)) == 0
}

test "a tusk yellows gradually as its own shine fades" {
  tooth = each(0..4)
  var blues = List<F32>()
  for shine in [0, 125, 250, 375, 500] {
    var subject = Hippo { at: lake.middle, mood: :yawning(8) }
    subject.teeth[tooth] = shine
    picture = portrait(subject)
    blues.push(picture.color_at(tooth_point(subject, upright, tooth)).b)
    expect picture.color_at(tooth_point(subject, upright, (tooth + 1) % 4)).b == blues[0]
  }

  expect blues[4] > 0.95
  for step in 1..5 { expect blues[step] > blues[step - 1] + 0.08 }
}
