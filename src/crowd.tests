import ./boat { check_brush }
import ./film { Film, Hop, close_up, film_at, route_from }
import ./hygienist { Drowse }
import ./viewer { is_her_arm }

const keel = Line { from: vec2(-72, 0), to: vec2(0, 0) }

// Hippos that have been pushed from their homes to `centers`, on a route. The first is her patient.
fn crowd_at(centers: [Vec2], homes: [Vec2]) -> Crowd {
  Crowd { centers, homes, facings: homes.map(_ => vec2(1, 0)), patient: 0, has_route: true }
}

test "a hippo dead ahead of the bow moves aside, and isn't carried along" {
  center = push_aside(vec2(each(-30, 0, 40), 0), keel)
  expect center.x <= 40 and center.y.abs() > 50
  expect push_aside(center, keel) == center
}

test "hippos that lie exactly on top of each other part, and her patient stays put" {
  seat = vec2(2400, 1440)
  afloat = Line { from: seat + keel.from, to: seat }
  homes = [vec2(100, 0), vec2(100, 100), vec2(100, -100), vec2(200, 0)].map(home => seat + home)
  var crowd = crowd_at(List.filled(4, homes[0]), homes)
  crowd.shove_clear([afloat], sidestep)
  expect crowd.centers[0] == homes[0]
  for center in crowd.centers {
    expect push_aside(center, afloat) == center
    expect crowd.centers.count(other => (other - center).length() < 79) == 1
  }
}

test "a hippo between the boat and the edge of the picture goes round to where there's room" {
  inshore = Line { from: vec2(2328, 110), to: vec2(2400, 110) }
  squeezed = vec2(2364, 100)
  homes = [vec2(2400, 1440), squeezed]
  var crowd = crowd_at(homes, homes)
  crowd.shove_clear([inshore], sidestep)
  center = each(crowd.centers[1], room_for_patient(squeezed, squeezed, [inshore], none))
  expect center.y >= 66 and push_aside(center, inshore) == center
  expect (center - squeezed).length() < 120
}

test "a hippo that has been swept far from home comes back, and her patient comes within reach" {
  seat = vec2(2400, 1440)
  afloat = Line { from: seat + keel.from, to: seat }
  homes = [seat + vec2(90, 0), seat + vec2(0, -90)]
  patient = room_for_patient(seat + vec2(0, 150), homes[0], [afloat], seat)
  var crowd = crowd_at([patient, seat + vec2(-90, 110)], homes)
  crowd.shove_clear([afloat], sidestep)
  expect (crowd.centers[0] - seat).length() <= 110 and crowd.centers[1] == homes[1]
}

test "with no route, the leash holds only her patient" {
  night = Night.new(1, [])
  boat = Boat { pose: Pose { center: canvas.point_of(night.her.at), facing: vec2(1, 0) } }
  var crowd = Crowd.new(night, boat)
  patient = crowd.patient
  other = if patient == 0 { 1 } else { 0 }
  crowd.centers[patient] = crowd.homes[patient] + vec2(250, 0)
  crowd.centers[other] = vec2(4700, 100)
  crowd.make_room(night, [boat], sidestep)
  expect (crowd.centers[patient] - crowd.homes[patient]).length() <= 195
  expect crowd.centers[other] == vec2(4700, 100)
}

test "a settling hippo drifts home through open water, and stops short of the boat or a neighbor" {
  seat = vec2(2400, 1440)
  afloat = Line { from: seat + keel.from, to: seat }
  homes = [vec2(100, 0), vec2(-30, 20), vec2(0, 400), vec2(-100, 400)].map(home => seat + home)
  astray = [vec2(100, 40), vec2(-30, 120), vec2(0, 400), vec2(100, 400)].map(at => seat + at)
  var crowd = crowd_at(astray, homes)
  for _ in 0..60 { crowd.settle(afloat, [afloat]) }
  expect (crowd.centers[0] - homes[0]).length() < 0.01
  expect 68 < crowd.centers[1].y - seat.y < 80
  expect crowd.centers[2] == homes[2] and crowd.centers[3] == seat + vec2(100, 400)
}

test motion {
  0, 0   => :jostling
  10, 0  => :jostling
  11, 0  => :dodging
  11, 1  => :lying_still
  30, 9  => :lying_still
  11, 10 => :settling
}

// In whole films, hippos keep clear.

fn distance_to_line(point: Vec2, from: Vec2, to: Vec2) -> F32 {
  canvas.stroke(point, from, to, 0, 0)
}

// A hippo drifts a fifth of the way home on each tick. After this many, even one that began 200
// away is within a quarter of a unit, and so counts as not having moved.
const drifting_ticks = 30

// An open mouth extends 60 from the middle of its hippo, and her sleeve 6 from the line of her arm.
pub fn check_room(film: Film) {
  her = film.night.her
  shoulder = film.boat.pose.to_lake(shading.vec2(-2, 15))
  stern = film.boat.pose.to_lake(shading.vec2(-72, 0))
  brush = film.brush_point()
  for index, point in film.crowd.centers {
    home = canvas.point_of(film.night.hippos[index].at)
    expect distance_to_line(point, stern, film.boat.pose.center) > 60
    if index != her.patient { expect distance_to_line(point, shoulder, brush) > 66 }

    // Those that haven't moved lie a length apart, as the lake's tests show.
    if (point - home).length() < 1 { continue }
    expect film.crowd.centers.count(other => (other - point).length() < 75) == 1

    // None is carried off, or is still astray when she has long been at rest somewhere else.
    expect (point - home).length() < 200
    if her.task is :yawning(age) and her.drowse + age >= drifting_ticks {
      expect (home - film.boat.pose.center).length() < 400
    }
  }
}

test "on any lake, each hippo is drawn clear of the others, her boat and her arm" (seed: Int) {
  set_time_limit(120s)
  var film = film_at(0, :wide, seed)
  for _ in 0..400 {
    check_room(film)
    film.advance()
  }
}

test "a hippo that's wedged between the boat and her new patient gets clear of her arm" {
  check_room(film_at(604, seed: 143, plan: "clean 0 245\nclean 32 217\nclean 0 229"))
}

test "a hippo that has made room for the boat doesn't close its mouth on her arm" {
  film = film_at(266, seed: 80)
  her = film.night.her
  expect her.task is :brushing(_)
  arm = close_up(film, canvas.point_of(her.at), 320, 240).points_of(is_her_arm)
  for index, member in film.night.hippos {
    if member.mood is not :yawning(14..=15) { continue }
    expect arm.all(point => (point - film.crowd.centers[index]).length() > 44)
  }
}

test "a hippo that has made room for the boat doesn't cover another one's yawn" {
  film = film_at(237, seed: 174)
  for index, member in film.night.hippos {
    if not member.is_yawning() { continue }
    center = film.crowd.centers[index]
    expect film.crowd.centers.count(other => (other - center).length() < 60) == 1
  }
}

// In whole films, hippos settle.

const half_a_close_pixel: F32 = 0.625

// The boat makes 45% of what's left of a turn on each tick. After this many, less than a hundredth
// is left, and it looks to have swung round. It's the test's own measure, and not the boat's.
const swinging_ticks = 8

// Where a hippo last got to by a move that could be seen, and what that move was.
data Trail { at: Vec2, move: Vec2 = shading.vec2(0, 0) }

// Plays on. Once she has neither rowed nor brushed for twelve frames, no hippo may go back on its
// last move, however slowly. If she turns on the spot to a new patient, a hippo may dodge the boat,
// and drift back once it has swung round.
fn Film.check_settling(edit self, ticks: Int) {
  var trails = @crowd.centers.map(at => Trail { at }), rested = 0, since_turn = 0
  for _ in 0..ticks {
    patient = @night.her.patient
    @advance()
    rested = if @night.her.task is :rowing | :brushing(_) { 0 } else { rested + 1 }
    since_turn = if @night.her.patient == patient { since_turn + 1 } else { 0 }
    for index, at in @crowd.centers {
      move = at - trails[index].at
      if since_turn == 0 or since_turn == swinging_ticks {
        trails[index] = Trail { at: trails[index].at }
      }

      if rested < 12 {
        trails[index] = Trail { at }
      } else if move.length() > half_a_close_pixel {
        expect move.dot(trails[index].move) >= 0
        trails[index] = Trail { at, move }
      }
    }
  }
}

test "a hippo that's crowded against her resting boat doesn't shiver" {
  (seed, ticks) = each((141, 220), (151, 60), (152, 60), (180, 60), (244, 550))
  var film = film_at(0, :close, seed)
  film.check_settling(ticks)
}

test "when she turns on the spot to her next stop, hippos dodge once and stay clear of the boat" {
  (seed, plan) = each(
    (15, "wake 293 193\nwake 283 211"),
    (44, "wake 754 0\nwake 741 10"),
    (57, "wake 303 361\nwake 293 380"),
    (63, "wake 482 384\nwake 478 376"),
    (70, "wake 874 357\nwake 873 346"),
  )

  var film = film_at(0, :wide, seed, plan, drowse: 2), watched = copy film
  watched.check_settling(120)
  expect watched.crowd.turned_at > watched.crowd.worked_at + 12
  for _ in 0..120 {
    film.advance()
    check_room(film)
    check_brush(film)
  }
}

test "on any lake and route, hippos settle beside her resting boat" (
  seed: Int,
  start: lake.Spot,
  hops: [Hop; 6],
  has_route: Bool,
  drowse: Drowse,
) {
  set_time_limit(120s)
  plan = if has_route { route_from(start, hops) } else { "" }
  var film = film_at(0, :wide, seed, plan, drowse)
  film.check_settling(600)
}
