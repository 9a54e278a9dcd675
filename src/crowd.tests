const keel = Line { from: vec2(-72, 0), to: vec2(0, 0) }

test "a hippo dead ahead of the bow moves aside, and isn't carried along" {
  place = keel.push_aside(vec2(each(-30, 0, 40), 0))
  expect place.x <= 40 and place.y.abs() > 50
  expect keel.push_aside(place) == place
}

test "hippos that lie exactly on top of each other part, and her patient stays put" {
  homes = [vec2(100, 0), vec2(100, 100), vec2(100, -100), vec2(200, 0)]
  var places = List.filled(4, homes[0])
  make_room(edit places, homes, 0, [keel])
  expect places[0] == homes[0]
  for place in places {
    expect keel.push_aside(place) == place
    expect places.count(other => (other - place).length() < 79) == 1
  }
}
