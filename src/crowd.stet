// How hippos make room for her boat, her arm and each other. It only changes where they're drawn.
import shading { Vec2, direction, sqrt, vec2 }
import ./boat { Boat, Line, turning_ticks }
import ./canvas
import ./hippo_art { Pose, mouth_radius }
import ./hygienist
import ./lake
import ./night { Night }

// An open mouth extends 60 from the middle of its hippo.
const clearance: F32 = 68   // from the middle of a hippo to her keel or her arm
const elbow_room: F32 = 80  // from the middle of a hippo to that of another

const slack: F32 = 0.5  // A hippo puts up with this much crowding, so that the shoving dies down.
const most_turns = 100_000

// A hippo that's in the way this often in one frame is wedged. With no route, the
// worst crush in a million frames took fewer turns than this in all.
const patience = 200

const leash: F32 = 195  // how far from where it belongs the boat may sweep a hippo
const her_reach = F32(hygienist.arm_length) + 10

// Two hippos that are both this near to where they belong can't be crowding each other.
const near_home = (F32(lake.spacing) - elbow_room) / 2

// Once she has been at rest for this many ticks, no hippo may swing to and fro.
const settled_by = 12

// A swing is a move that goes back on the one before it. So the shoving has to be over for two
// moves, those of her eleventh and twelfth ticks of rest.
const jostling_ticks = settled_by - 2

// What the hippos do on one tick. One that drifted home and was shoved back, tick after tick, would
// shiver, so they only do both while she's at work and just after.
type Motion =
  | jostling     // They drift home, and are shoved out of the way again.
  | dodging      // She has begun to turn on the spot, and they make room for all of that turn.
  | lying_still  // They wait for the boat to swing round.
  | settling     // They drift home, but only into open water.

fn motion(ticks_at_rest: Int, ticks_since_turn: Int) -> Motion {
  if ticks_at_rest <= jostling_ticks { return :jostling }
  if ticks_since_turn == 0 { return :dodging }
  if ticks_since_turn < turning_ticks { :lying_still } else { :settling }
}

// Where each of the night's hippos is drawn.
pub type Crowd {
  pub readonly centers: List<Vec2>,
  homes: List<Vec2>,  // where each would be, if nothing had pushed it aside
  facings: List<Vec2>,
  patient: Size,
  has_route: Bool,
  worked_at: Size = 0,  // the last tick on which she rowed or brushed
  turned_at: Size = 0,  // the last tick on which she turned to a new patient
}
  claim @homes.size == @centers.size and @facings.size == @centers.size
  claim @patient < @centers.size

pub fn Crowd.new(night: Night, boat: Boat) -> Crowd {
  claim result.centers.size == night.hippos.size

  homes = night.hippos.map(member => canvas.place(member.at))
  facings =
    List.filled_by(homes.size, index => direction((shading.random(index) * 360).to_radians()))
  has_route = not night.stops.is_empty()
  var crowd = Crowd { centers: homes, homes, facings, patient: night.her.patient, has_route }
  crowd.make_room(night, [boat], is_turning: false)
  crowd
}

pub fn Crowd.pose(self, index: Size) -> Pose {
  require index < @centers.size

  Pose { center: @centers[index], facing: @facings[index] }
}

// Where the head of her brush is, which depends on where her patient is drawn.
pub fn Crowd.brush_place(self, night: Night, boat: Boat) -> Vec2 {
  require night.hippos.size == @centers.size

  tooth = hippo_art.tooth_place(night.hippos[@patient], @pose(@patient), night.her.tooth)
  boat.brush_place(night.her.task, tooth)
}

// Moves the hippos on to this tick, which the night and the boat have already reached.
pub fn Crowd.follow(edit self, night: Night, boat: Boat, tick: Size) {
  require night.hippos.size == @centers.size
  claim @centers.size == old @centers.size

  if night.her.task is :rowing | :brushing(_) { @worked_at = tick }
  if night.her.patient != @patient { @turned_at = tick }
  @patient = night.her.patient

  match motion(tick - @worked_at, tick - @turned_at) {
    :jostling => {
      for index, home in @homes { @centers[index] = drift(@centers[index], home) }
      @make_room(night, [boat], is_turning: false)
    }
    :dodging => @make_room(night, boat.turn_toward(@homes[@patient]), is_turning: true)
    :lying_still => {}
    :settling => @settle(boat.long_keel(), @keel_and_arm(night, boat))
  }
}

// Her patient makes room first, since where it lies decides where her arm is. A route can
// name one that's right under the bow, and that mustn't yawn around her brush while it's idle.
// `boats` has the boat as it lies now, and then any later steps of its turn.
fn Crowd.make_room(edit self, night: Night, boats: [Boat], is_turning: Bool) {
  require night.hippos.size == @centers.size and boats.size > 0
  claim @centers.size == old @centers.size

  seat = if night.her.task is :rowing { none } else { some(boats[0].pose.center) }
  keels = boats.map(boat => boat.long_keel())
  @centers[@patient] = room_for_patient(@centers[@patient], @homes[@patient], keels, seat)

  lines = boats.flat_map(boat => @keel_and_arm(night, boat))
  shove_clear(
    edit @centers,
    @homes,
    @patient,
    lines,
    is_leashed: @has_route,
    is_turning: is_turning,
  )
}

fn Crowd.keel_and_arm(self, night: Night, boat: Boat) -> List<Line> {
  require night.hippos.size == @centers.size

  [boat.keel(), boat.arm(@brush_place(night, boat))]
}

// Moves a hippo sideways until it's clear. Pushed ahead of the bow, it would be carried along.
fn push_aside(place: Vec2, line: Line) -> Vec2 {
  ahead = (line.to - line.from).normalize() else vec2(1, 0)
  along = (place - line.from).dot(ahead)
  across = (place - line.from).dot(ahead.perpendicular())
  beyond = along - along.clamp(0, (line.to - line.from).length())
  if vec2(beyond, across).length() >= clearance - slack { return place }

  side: F32 = if across < 0 { -1 } else { 1 }
  place + ahead.perpendicular() * (side * sqrt(clearance * clearance - beyond * beyond) - across)
}

// How a hippo would have to move to be clear of its neighbor, if they're too close.
fn way_out(place: Vec2, neighbor: Vec2) -> Vec2? {
  away = place - neighbor
  if away.length() >= elbow_room - slack { return none }
  (away.normalize() else vec2(0, 1)) * elbow_room - away
}

// A hippo that's shoved toward the shore stops while the wide picture can still show all its mouth.
fn keep_in_picture(place: Vec2) -> Vec2 {
  margin = vec2(mouth_radius, mouth_radius)
  place.max(margin).min(vec2(F32(lake.width), F32(lake.height)) - margin)
}

fn is_clear(place: Vec2, lines: [Line]) -> Bool {
  keep_in_picture(place) == place and lines.all(line => push_aside(place, line) == place)
}

// Searches outward in circles.
fn nearest_room(place: Vec2, has_room: fn(Vec2) -> Bool) -> Vec2 {
  for radius in 0..lake.width by 4 {
    for degrees in 0..360 by 10 {
      spot = place + direction(F32(degrees).to_radians()) * F32(radius)
      if has_room(spot) { return spot }
    }
  }

  panic("there's always open water by the shore")
}

// Where her patient goes to make room for the boat, as it lies now and through any turn that it's
// making. `seat` is where she sits, once she has moored.
fn room_for_patient(place: Vec2, home: Vec2, keels: [Line], seat: Vec2?) -> Vec2 {
  require keels.size > 0

  nearest_room(push_aside(place, keels[0]), spot => {
    is_out_of_reach = seat is some(her) and (spot - her).length() > her_reach
    is_clear(spot, keels) and (spot - home).length() <= leash and not is_out_of_reach
  })
}

// A hippo that's wedged or swept away dives, and comes up in the gap that's nearest its home. It
// may still have to shove its new neighbors, but not her patient, which wouldn't give way.
fn gap_near(home: Vec2, places: [Vec2], patient: Size, lines: [Line]) -> Vec2 {
  require patient < places.size

  nearest_room(home, spot => {
    is_clear(spot, lines)
      and way_out(spot, places[patient]) is none
      and places.all(other => (other - spot).length() >= elbow_room / 2)
  })
}

// Shoves hippos clear of the lines, the edges of the picture and each other, apart from her
// patient, which stays put. If `is_turning`, the lines are all those of a turn on the spot.
fn shove_clear(
  edit places: [Vec2],
  homes: [Vec2],
  patient: Size,
  lines: [Line],
  is_leashed: Bool = true,
  is_turning: Bool = false,
) {
  require homes.size == places.size and patient < places.size

  var unsettled = Deque<Size>()
  for index, place in places {
    is_astray = (place - homes[index]).length() > near_home
    if is_astray or not is_clear(place, lines) { unsettled.push_back(index) }
  }

  var pushes = List.filled(places.size, 0)
  for _ in 0..most_turns {
    invariant every waiting in unsettled { waiting < places.size }

    index = unsettled.pop_front() else return
    before = places[index]
    is_in_the_way = index != patient and not is_clear(before, lines)
    if is_in_the_way {
      // Pushed sideways from each line of a turn to the next, a hippo would be swept right round.
      if is_turning {
        places[index] = nearest_room(before, spot => is_clear(spot, lines))
      }

      for line in lines { places[index] = push_aside(places[index], line) }
      places[index] = keep_in_picture(places[index])
      pushes[index] = (pushes[index] + 1) % patience
      if pushes[index] == 0 {
        places[index] = gap_near(homes[index], places, patient, lines)
      }
    }

    if is_leashed and index != patient and (places[index] - homes[index]).length() > leash {
      places[index] = gap_near(homes[index], places, patient, lines)
    }

    for other in 0..places.size {
      if other == index { continue }
      shove = way_out(places[other], places[index]) else continue
      share: F32 = if other == patient { 0 } else if index == patient { 1 } else { 0.5 }
      places[other] = places[other] + shove * share
      places[index] = places[index] - shove * (1 - share)
      unsettled.push_back(other)
    }

    if is_in_the_way or places[index] != before { unsettled.push_back(index) }
  }
}

// Where a hippo would be a tick later, if nothing were in its way.
fn drift(place: Vec2, home: Vec2) -> Vec2 { place.mix(home, 0.2) }

// Lets each hippo drift, but only into open water. Nothing is shoved, so none can be sent back.
fn Crowd.settle(edit self, long_keel: Line, lines: [Line]) {
  for index, home in @homes {
    next = drift(@centers[index], home)
    if next == @centers[index] { continue }
    is_off_the_boat = if index == @patient {
      is_clear(next, [long_keel])
    } else {
      is_clear(next, lines)
    }

    is_off_the_herd = every other in 0..@centers.size {
      other == index or way_out(next, @centers[other]) is none
    }

    if is_off_the_boat and is_off_the_herd { @centers[index] = next }
  }
}
