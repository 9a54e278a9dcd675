const keel = Line { from: vec2(-72, 0), to: vec2(0, 0) }

test "a hippo dead ahead of the bow moves aside, and isn't carried along" {
  place = keel.push_aside(vec2(each(-30, 0, 40), 0))
  expect place.x <= 40 and place.y.abs() > 50
  expect keel.push_aside(place) == place
}

test "hippos that lie exactly on top of each other part, and her patient stays put" {
  seat = vec2(2400, 1440)
  afloat = Line { from: seat + keel.from, to: seat }
  homes = [vec2(100, 0), vec2(100, 100), vec2(100, -100), vec2(200, 0)].map(home => seat + home)
  var places = List.filled(4, homes[0])
  make_room(edit places, homes, 0, [afloat])
  expect places[0] == homes[0]
  for place in places {
    expect afloat.push_aside(place) == place
    expect places.count(other => (other - place).length() < 79) == 1
  }
}

test "a hippo between the boat and the edge of the picture goes round to where there's room" {
  inshore = Line { from: vec2(2328, 110), to: vec2(2400, 110) }
  squeezed = vec2(2364, 100)
  var places = [vec2(2400, 1440), squeezed]
  make_room(edit places, [places[0], squeezed], 0, [inshore])
  place = each(places[1], room_for_patient(squeezed, squeezed, [inshore], none))
  expect place.y >= 66 and inshore.push_aside(place) == place
  expect (place - squeezed).length() < 120
}

test "a hippo that has been swept far from home comes back, and her patient comes within reach" {
  seat = vec2(2400, 1440)
  afloat = Line { from: seat + keel.from, to: seat }
  homes = [seat + vec2(90, 0), seat + vec2(0, -90)]
  var places = [
    room_for_patient(seat + vec2(0, 150), homes[0], [afloat], seat),
    seat + vec2(-90, 110),
  ]
  make_room(edit places, homes, 0, [afloat])
  expect (places[0] - seat).length() <= 110 and places[1] == homes[1]
}

test "a settling hippo drifts home through open water, and stops short of the boat or a neighbor" {
  seat = vec2(2400, 1440)
  afloat = Line { from: seat + keel.from, to: seat }
  homes = [vec2(100, 0), vec2(-30, 20), vec2(0, 400), vec2(-100, 400)].map(home => seat + home)
  var places = [vec2(100, 40), vec2(-30, 120), vec2(0, 400), vec2(100, 400)].map(at => seat + at)
  for _ in 0..60 { settle(edit places, homes, 0, afloat, [afloat]) }
  expect (places[0] - homes[0]).length() < 0.01
  expect 68 < places[1].y - seat.y < 80
  expect places[2] == homes[2] and places[3] == seat + vec2(100, 400)
}
