// How hippos make room for her boat, her arm and each other. It only changes where they're drawn.
import shading { Vec2, direction, sqrt, vec2 }
import ./hippo_art { mouth_radius }
import ./hygienist
import ./lake

// An open mouth extends 60 from the middle of its hippo.
const clearance: F32 = 68   // from the middle of a hippo to her keel or her arm
const elbow_room: F32 = 80  // from the middle of a hippo to that of another

const slack: F32 = 0.5  // A hippo puts up with this much crowding, so that the shoving dies down.
const most_turns = 100_000

// A hippo that's in the way this often in one frame is wedged. With no route, the
// worst crush in a million frames took fewer turns than this in all.
const patience = 200

const leash: F32 = 195  // how far from where it belongs the boat may sweep a hippo
const her_reach = F32(hygienist.arm_length) + 10

// Two hippos that are both this near to where they belong can't be crowding each other.
const near_home = (F32(lake.spacing) - elbow_room) / 2

// Her keel or her arm.
pub data Line { from: Vec2, to: Vec2 }

// Moves a hippo sideways until it's clear. Pushed ahead of the bow, it would be carried along.
pub fn Line.push_aside(self, place: Vec2) -> Vec2 {
  ahead = (@to - @from).normalize() else vec2(1, 0)
  along = (place - @from).dot(ahead)
  across = (place - @from).dot(ahead.perpendicular())
  beyond = along - along.clamp(0, (@to - @from).length())
  if vec2(beyond, across).length() >= clearance - slack { return place }

  side: F32 = if across < 0 { -1 } else { 1 }
  place + ahead.perpendicular() * (side * sqrt(clearance * clearance - beyond * beyond) - across)
}

// How a hippo would have to move to be clear of its neighbor, if they're too close.
fn way_out(place: Vec2, neighbor: Vec2) -> Vec2? {
  away = place - neighbor
  if away.length() >= elbow_room - slack { return none }
  (away.normalize() else vec2(0, 1)) * elbow_room - away
}

// A hippo that's shoved toward the shore stops while the wide picture can still show all its mouth.
fn keep_in_picture(place: Vec2) -> Vec2 {
  margin = vec2(mouth_radius, mouth_radius)
  place.max(margin).min(vec2(F32(lake.width), F32(lake.height)) - margin)
}

fn is_clear(place: Vec2, lines: [Line]) -> Bool {
  keep_in_picture(place) == place and lines.all(line => line.push_aside(place) == place)
}

// Searches outward in circles.
fn nearest_room(place: Vec2, has_room: fn(Vec2) -> Bool) -> Vec2 {
  for radius in 0..lake.width by 4 {
    for degrees in 0..360 by 10 {
      spot = place + direction(F32(degrees).to_radians()) * F32(radius)
      if has_room(spot) { return spot }
    }
  }

  panic("there's always open water by the shore")
}

// Where her patient goes to make room for the boat, as it lies now and through any turn that it's
// making. `seat` is where she sits, once she has moored.
pub fn room_for_patient(place: Vec2, home: Vec2, keels: [Line], seat: Vec2?) -> Vec2 {
  require keels.size > 0

  nearest_room(keels[0].push_aside(place), spot => {
    is_out_of_reach = seat is some(her) and (spot - her).length() > her_reach
    is_clear(spot, keels) and (spot - home).length() <= leash and not is_out_of_reach
  })
}

// A hippo that's wedged or swept away dives, and comes up in the gap that's nearest its home. It
// may still have to shove its new neighbors, but not her patient, which wouldn't give way.
fn gap_near(home: Vec2, places: [Vec2], patient: Size, lines: [Line]) -> Vec2 {
  require patient < places.size

  nearest_room(home, spot => {
    is_clear(spot, lines)
      and way_out(spot, places[patient]) is none
      and places.all(other => (other - spot).length() >= elbow_room / 2)
  })
}

// Shoves hippos clear of the lines, the edges of the picture and each other, apart from her
// patient, which stays put. If `is_turning`, the lines are all those of a turn on the spot.
pub fn make_room(
  edit places: [Vec2],
  homes: [Vec2],
  patient: Size,
  lines: [Line],
  is_leashed: Bool = true,
  is_turning: Bool = false,
) {
  require homes.size == places.size and patient < places.size

  var unsettled = Deque<Size>()
  for index, place in places {
    is_astray = (place - homes[index]).length() > near_home
    if is_astray or not is_clear(place, lines) { unsettled.push_back(index) }
  }

  var pushes = List.filled(places.size, 0)
  for _ in 0..most_turns {
    invariant every waiting in unsettled { waiting < places.size }

    index = unsettled.pop_front() else return
    before = places[index]
    is_in_the_way = index != patient and not is_clear(before, lines)
    if is_in_the_way {
      // Pushed sideways from each line of a turn to the next, a hippo would be swept right round.
      if is_turning {
        places[index] = nearest_room(before, spot => is_clear(spot, lines))
      }

      for line in lines { places[index] = line.push_aside(places[index]) }
      places[index] = keep_in_picture(places[index])
      pushes[index] = (pushes[index] + 1) % patience
      if pushes[index] == 0 {
        places[index] = gap_near(homes[index], places, patient, lines)
      }
    }

    if is_leashed and index != patient and (places[index] - homes[index]).length() > leash {
      places[index] = gap_near(homes[index], places, patient, lines)
    }

    for other in 0..places.size {
      if other == index { continue }
      shove = way_out(places[other], places[index]) else continue
      share: F32 = if other == patient { 0 } else if index == patient { 1 } else { 0.5 }
      places[other] = places[other] + shove * share
      places[index] = places[index] - shove * (1 - share)
      unsettled.push_back(other)
    }

    if is_in_the_way or places[index] != before { unsettled.push_back(index) }
  }
}

// Where a hippo would be a tick later, if nothing were in its way.
pub fn drift(place: Vec2, home: Vec2) -> Vec2 { place.mix(home, 0.2) }

// Lets each hippo drift, but only into open water. Nothing is shoved, so none can be sent back.
pub fn settle(edit places: [Vec2], homes: [Vec2], patient: Size, long_keel: Line, lines: [Line]) {
  require homes.size == places.size

  for index, home in homes {
    spot = drift(places[index], home)
    if spot == places[index] { continue }
    is_off_the_boat = if index == patient {
      is_clear(spot, [long_keel])
    } else {
      is_clear(spot, lines)
    }

    is_off_the_herd = every other in 0..places.size {
      other == index or way_out(spot, places[other]) is none
    }

    if is_off_the_boat and is_off_the_herd { places[index] = spot }
  }
}
