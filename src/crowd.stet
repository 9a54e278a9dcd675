// How hippos make room for her boat, her arm and each other. It only changes where they're drawn.
import shading { Vec2, sqrt, vec2 }
import ./lake

// An open mouth extends 60 from the middle of its hippo.
const clearance: F32 = 68   // from the middle of a hippo to her keel or her arm
const elbow_room: F32 = 80  // from the middle of a hippo to that of another

const slack: F32 = 0.5  // A hippo puts up with this much crowding, so that the shoving dies down.
const most_turns = 10_000  // The worst crush in a million frames took fewer than 200.

// Two hippos that are both this near to where they belong can't be crowding each other.
const near_home = (F32(lake.spacing) - elbow_room) / 2

// Her keel or her arm.
pub data Line { from: Vec2, to: Vec2 }

// Moves a hippo sideways until it's clear. Pushed ahead of the bow, it would be carried along.
pub fn Line.push_aside(self, place: Vec2) -> Vec2 {
  ahead = (@to - @from).normalize() else vec2(1, 0)
  along = (place - @from).dot(ahead)
  across = (place - @from).dot(ahead.perpendicular())
  beyond = along - along.clamp(0, (@to - @from).length())
  if vec2(beyond, across).length() >= clearance - slack { return place }

  side: F32 = if across < 0 { -1 } else { 1 }
  place + ahead.perpendicular() * (side * sqrt(clearance * clearance - beyond * beyond) - across)
}

// How a hippo would have to move to be clear of its neighbor, if they're too close.
fn way_out(place: Vec2, neighbor: Vec2) -> Vec2? {
  away = place - neighbor
  if away.length() >= elbow_room - slack { return none }
  (away.normalize() else vec2(0, 1)) * elbow_room - away
}

// Shoves hippos clear of the lines and of each other, apart from her patient, which stays put.
pub fn make_room(edit places: [Vec2], homes: [Vec2], patient: Size, lines: [Line]) {
  require homes.size == places.size and patient < places.size

  var unsettled = Deque<Size>()
  for index, place in places {
    is_astray = (place - homes[index]).length() > near_home
    if is_astray or lines.any(line => line.push_aside(place) != place) {
      unsettled.push_back(index)
    }
  }

  for _ in 0..most_turns {
    invariant every waiting in unsettled { waiting < places.size }

    index = unsettled.pop_front() else return
    before = places[index]
    if index != patient {
      for line in lines { places[index] = line.push_aside(places[index]) }
    }

    for other in 0..places.size {
      if other == index { continue }
      shove = way_out(places[other], places[index]) else continue
      share: F32 = if other == patient { 0 } else if index == patient { 1 } else { 0.5 }
      places[other] = places[other] + shove * share
      places[index] = places[index] - shove * (1 - share)
      unsettled.push_back(other)
    }

    if places[index] != before { unsettled.push_back(index) }
  }
}
