// Helpers for every test that plays a film, and the one test that spans its subjects. The rest are
// beside the modules that they look at, such as crowd.tests and camera.tests, and in gleam.tests.
import shading { Vec2 }
import ./boat { check_brush }
import ./camera { check_view }
import ./canvas { View }
import ./crowd { check_room }
import ./lake
import ./viewer { Picture }

pub const test_width = 480

pub fn film_at(
  tick: Int,
  style: camera.Style = :wide,
  seed: Int = 1,
  plan: Str = "",
  drowse: Drowse = 30,
) -> Film {
  var film = Film.new(seed, style, route.parse(plan), drowse)
  for _ in 0..tick { film.advance() }
  film
}

// The current frame, as the command would save it.
pub fn picture_of(film: Film) -> Picture { viewer.open(film.frame(test_width), film.camera.view()) }

// A small picture of the same scene, which is `span` across.
pub fn close_up(film: Film, center: Vec2, span: F32, width: canvas.Width) -> Picture {
  view = View { center, zoom: 4800 / span }
  viewer.open(canvas.picture(width, view, (edit band) => film.paint(edit band)), view)
}

pub fn is_open(member: Hippo) -> Bool { member.mood is :yawning(3..=13) }

// A stop that's `across` and `down` from the last, so that she often has to turn on the spot.
pub data Hop { errand: route.Errand, across: Offset, down: Offset }
pub type Offset = Int where -35 <= it <= 35

pub fn route_from(start: lake.Spot, hops: [Hop]) -> Text {
  var plan = "", x = start.x / 5, y = start.y / 5
  for hop in hops {
    x = (x + hop.across).clamp(0, 959)
    y = (y + hop.down).clamp(0, 575)
    plan.add("{hop.errand.name} {x} {y}\n")
  }

  plan
}

test "on any route, each mouth is in view and clear of the rest, and she works within reach" (
  seed: Int,
  start: lake.Spot,
  hops: [Hop; 6],
  is_story: Bool,
  drowse: Drowse,
) {
  set_time_limit(120s)
  style: camera.Style = if is_story { :story } else { :wide }
  var film = film_at(0, style, seed, route_from(start, hops), drowse)
  for _ in 0..450 {
    check_room(film)
    check_brush(film)
    check_view(film)
    expect (film.brush_point() - film.boat.pose.center).length() < 160
    film.advance()
  }
}
