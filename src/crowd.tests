const keel = Line { from: vec2(-72, 0), to: vec2(0, 0) }

// Hippos that have been pushed from their homes to `centers`, on a route. The first is her patient.
fn crowd_at(centers: [Vec2], homes: [Vec2]) -> Crowd {
  Crowd { centers, homes, facings: homes.map(_ => vec2(1, 0)), patient: 0, has_route: true }
}

test "a hippo dead ahead of the bow moves aside, and isn't carried along" {
  center = push_aside(vec2(each(-30, 0, 40), 0), keel)
  expect center.x <= 40 and center.y.abs() > 50
  expect push_aside(center, keel) == center
}

test "hippos that lie exactly on top of each other part, and her patient stays put" {
  seat = vec2(2400, 1440)
  afloat = Line { from: seat + keel.from, to: seat }
  homes = [vec2(100, 0), vec2(100, 100), vec2(100, -100), vec2(200, 0)].map(home => seat + home)
  var crowd = crowd_at(List.filled(4, homes[0]), homes)
  crowd.shove_clear([afloat], sidestep)
  expect crowd.centers[0] == homes[0]
  for center in crowd.centers {
    expect push_aside(center, afloat) == center
    expect crowd.centers.count(other => (other - center).length() < 79) == 1
  }
}

test "a hippo between the boat and the edge of the picture goes round to where there's room" {
  inshore = Line { from: vec2(2328, 110), to: vec2(2400, 110) }
  squeezed = vec2(2364, 100)
  homes = [vec2(2400, 1440), squeezed]
  var crowd = crowd_at(homes, homes)
  crowd.shove_clear([inshore], sidestep)
  center = each(crowd.centers[1], room_for_patient(squeezed, squeezed, [inshore], none))
  expect center.y >= 66 and push_aside(center, inshore) == center
  expect (center - squeezed).length() < 120
}

test "a hippo that has been swept far from home comes back, and her patient comes within reach" {
  seat = vec2(2400, 1440)
  afloat = Line { from: seat + keel.from, to: seat }
  homes = [seat + vec2(90, 0), seat + vec2(0, -90)]
  patient = room_for_patient(seat + vec2(0, 150), homes[0], [afloat], seat)
  var crowd = crowd_at([patient, seat + vec2(-90, 110)], homes)
  crowd.shove_clear([afloat], sidestep)
  expect (crowd.centers[0] - seat).length() <= 110 and crowd.centers[1] == homes[1]
}

test "with no route, the leash holds only her patient" {
  night = Night.new(1)
  boat = Boat { pose: Pose { center: canvas.point_of(night.her.at), facing: vec2(1, 0) } }
  var crowd = Crowd.new(night, boat)
  patient = crowd.patient
  other = if patient == 0 { 1 } else { 0 }
  crowd.centers[patient] = crowd.homes[patient] + vec2(250, 0)
  crowd.centers[other] = vec2(4700, 100)
  crowd.make_room(night, [boat], sidestep)
  expect (crowd.centers[patient] - crowd.homes[patient]).length() <= 195
  expect crowd.centers[other] == vec2(4700, 100)
}

test "a settling hippo drifts home through open water, and stops short of the boat or a neighbor" {
  seat = vec2(2400, 1440)
  afloat = Line { from: seat + keel.from, to: seat }
  homes = [vec2(100, 0), vec2(-30, 20), vec2(0, 400), vec2(-100, 400)].map(home => seat + home)
  astray = [vec2(100, 40), vec2(-30, 120), vec2(0, 400), vec2(100, 400)].map(at => seat + at)
  var crowd = crowd_at(astray, homes)
  for _ in 0..60 { crowd.settle(afloat, [afloat]) }
  expect (crowd.centers[0] - homes[0]).length() < 0.01
  expect 68 < crowd.centers[1].y - seat.y < 80
  expect crowd.centers[2] == homes[2] and crowd.centers[3] == seat + vec2(100, 400)
}

test motion {
  0, 0   => :jostling
  10, 0  => :jostling
  11, 0  => :dodging
  11, 1  => :lying_still
  30, 9  => :lying_still
  11, 10 => :settling
}

// For the tests of whole films.
pub fn rest_before_last_turn(crowd: Crowd) -> Int { crowd.turned_at - crowd.worked_at }
