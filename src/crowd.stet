// How hippos make room for her boat, her arm and each other. It only changes where they're drawn.
import shading { Vec2, direction, sqrt, vec2 }
import ./boat { Boat, Line, turning_ticks }
import ./canvas
import ./hippo_art { Pose, mouth_radius }
import ./hygienist
import ./lake
import ./night { Night }

// An open mouth extends 60 from the middle of its hippo.
const clearance: F32 = 68   // from the middle of a hippo to her keel or her arm
const elbow_room: F32 = 80  // from the middle of a hippo to that of another

const slack: F32 = 0.5  // A hippo puts up with this much crowding, so that the shoving dies down.

// A hippo that's in the way this often in one frame is wedged. With no route, the
// worst crush in a million frames took fewer steps than this in all.
const patience = 200

// This only makes sure that the shoving ends. If it runs out, the frame is painted as the hippos
// then lie, with some still too close, and they're shoved again the next time that they make room.
const most_steps = 100_000

// How far from its home the boat may sweep a hippo. The leash always holds her patient. It holds
// the others only on a night with a route, even once that's done.
const leash: F32 = 195

const her_reach = F32(hygienist.arm_length) + 10

// Two hippos that are both this near to where they belong can't be crowding each other.
const near_home = (F32(lake.spacing) - elbow_room) / 2

// Once she has been at rest for this many ticks, no hippo may swing to and fro.
const settled_by = 12

// A swing is a move that goes back on the one before it. So the shoving has to be over for two
// moves, those of her eleventh and twelfth ticks of rest.
const jostling_ticks = settled_by - 2

// What the hippos do on one tick. One that drifted home and was shoved back, tick after tick, would
// shiver, so they only do both while she's at work and just after.
type Motion =
  | jostling     // They drift home, and are shoved out of the way again.
  | dodging      // She has begun to turn on the spot, and they make room for all of that turn.
  | lying_still  // They wait for the boat to swing round.
  | settling     // They drift home, but only into open water.

fn motion(ticks_at_rest: Int, ticks_since_turn: Int) -> Motion {
  if ticks_at_rest <= jostling_ticks { return :jostling }
  if ticks_since_turn == 0 { return :dodging }
  if ticks_since_turn < turning_ticks { :lying_still } else { :settling }
}

// Where each of the night's hippos is drawn.
pub type Crowd {
  pub readonly centers: List<Vec2>,
  homes: List<Vec2>,  // where each would be, if nothing had pushed it aside
  facings: List<Vec2>,
  patient: Size,
  has_route: Bool,
  worked_at: Size = 0,  // the last tick on which she rowed or brushed
  turned_at: Size = 0,  // the last tick on which she turned to a new patient
}
  claim @homes.size == @centers.size and @facings.size == @centers.size
  claim @patient < @centers.size

pub fn Crowd.new(night: Night, boat: Boat) -> Crowd {
  claim result.centers.size == night.hippos.size

  homes = night.hippos.map(member => canvas.point_of(member.at))
  facings =
    List.filled_by(homes.size, index => direction((shading.random(index) * 360).to_radians()))
  has_route = not night.stops.is_empty()
  var crowd = Crowd { centers: homes, homes, facings, patient: night.her.patient, has_route }
  crowd.make_room(night, [boat], sidestep)
  crowd
}

pub fn Crowd.pose(self, index: Size) -> Pose {
  require index < @centers.size

  Pose { center: @centers[index], facing: @facings[index] }
}

// Where the head of her brush is, which depends on where her patient is drawn.
pub fn Crowd.brush_point(self, night: Night, boat: Boat) -> Vec2 {
  require night.hippos.size == @centers.size

  tooth = hippo_art.tooth_point(night.hippos[@patient], @pose(@patient), night.her.tooth)
  boat.brush_point(night.her.task, tooth)
}

// Moves the hippos on to this tick, which the night and the boat have already reached.
pub fn Crowd.follow(edit self, night: Night, boat: Boat, tick: Size) {
  require night.hippos.size == @centers.size
  claim @centers.size == old @centers.size

  if night.her.task is :rowing | :brushing(_) { @worked_at = tick }
  if night.her.patient != @patient { @turned_at = tick }
  @patient = night.her.patient

  match motion(tick - @worked_at, tick - @turned_at) {
    :jostling => {
      for index, home in @homes { @centers[index] = drift(@centers[index], home) }
      @make_room(night, [boat], sidestep)
    }
    :dodging => @make_room(night, boat.turn_toward(@homes[@patient]), dodge)
    :lying_still => {}
    :settling => @settle(boat.long_keel(), @keel_and_arm(night, boat))
  }
}

// Her patient makes room first, since where it lies decides where her arm is. A route can
// name one that's right under the bow, and that mustn't yawn around her brush while it's idle.
// `boats` has the boat as it lies now, and then any later steps of its turn.
fn Crowd.make_room(edit self, night: Night, boats: [Boat], escape: fn(Vec2, [Line]) -> Vec2) {
  require night.hippos.size == @centers.size and boats.size > 0
  claim @centers.size == old @centers.size

  seat = if night.her.task is :rowing { none } else { some(boats[0].pose.center) }
  keels = boats.map(boat => boat.long_keel())
  @centers[@patient] = room_for_patient(@centers[@patient], @homes[@patient], keels, seat)
  @shove_clear(boats.flat_map(boat => @keel_and_arm(night, boat)), escape)
}

fn Crowd.keel_and_arm(self, night: Night, boat: Boat) -> List<Line> {
  require night.hippos.size == @centers.size

  [boat.keel(), boat.arm(@brush_point(night, boat))]
}

// Shoves hippos clear of the lines, the edges of the picture and each other, apart from her
// patient, which stays put. `escape` says where one that's in the way goes.
fn Crowd.shove_clear(edit self, lines: [Line], escape: fn(Vec2, [Line]) -> Vec2) {
  claim @centers.size == old @centers.size

  var unsettled = Deque<Size>(), pushes = List.filled(@centers.size, 0)
  for index, center in @centers {
    is_astray = (center - @homes[index]).length() > near_home
    if is_astray or not is_clear(center, lines) { unsettled.push_back(index) }
  }

  for _ in 0..most_steps {
    invariant every waiting in unsettled { waiting < @centers.size }

    index = unsettled.pop_front() else return
    before = @centers[index]
    is_in_the_way = index != @patient and not is_clear(before, lines)
    if is_in_the_way {
      @centers[index] = escape(before, lines)
      pushes[index] += 1
    }

    if pushes[index] == patience {
      @dive(index, lines)
      pushes[index] = 0
    }

    if @is_swept_away(index) { @dive(index, lines) }
    @shove_neighbors(index, edit unsettled)
    if is_in_the_way or @centers[index] != before { unsettled.push_back(index) }
  }
}

// Her patient has been held to the leash already, by `room_for_patient`.
fn Crowd.is_swept_away(self, index: Size) -> Bool {
  require index < @centers.size

  @has_route and index != @patient and (@centers[index] - @homes[index]).length() > leash
}

// A hippo that's wedged or swept away dives, and comes up in the gap that's nearest its home. It
// may still have to shove its new neighbors, but not her patient, which wouldn't give way.
fn Crowd.dive(edit self, index: Size, lines: [Line]) {
  require index < @centers.size

  @centers[index] = nearest_room(@homes[index], gap => {
    is_clear(gap, lines)
      and way_out(gap, @centers[@patient]) is none
      and @centers.all(other => (other - gap).length() >= elbow_room / 2)
  })
}

// Parts a hippo from each neighbor that's too close, and adds those to `unsettled`. The two go half
// of the way each, unless one is her patient.
fn Crowd.shove_neighbors(edit self, index: Size, edit unsettled: Deque<Size>) {
  require index < @centers.size
  proved require every waiting in unsettled { waiting < @centers.size }
  claim every waiting in unsettled { waiting < @centers.size }

  for other in 0..@centers.size {
    if other == index { continue }
    shove = way_out(@centers[other], @centers[index]) else continue
    share: F32 = if other == @patient { 0 } else if index == @patient { 1 } else { 0.5 }
    @centers[other] = @centers[other] + shove * share
    @centers[index] = @centers[index] - shove * (1 - share)
    unsettled.push_back(other)
  }
}

// Lets each hippo drift, but only into open water. Nothing is shoved, so none can be sent back.
fn Crowd.settle(edit self, long_keel: Line, lines: [Line]) {
  for index, home in @homes {
    next = drift(@centers[index], home)
    if next == @centers[index] { continue }
    is_off_the_boat = if index == @patient {
      is_clear(next, [long_keel])
    } else {
      is_clear(next, lines)
    }

    is_off_the_herd = every other in 0..@centers.size {
      other == index or way_out(next, @centers[other]) is none
    }

    if is_off_the_boat and is_off_the_herd { @centers[index] = next }
  }
}

// Where a hippo would be a tick later, if nothing were in its way.
fn drift(center: Vec2, home: Vec2) -> Vec2 { center.mix(home, 0.2) }

// How a hippo escapes the boat on an ordinary tick.
fn sidestep(center: Vec2, lines: [Line]) -> Vec2 {
  var moved = center
  for line in lines { moved = push_aside(moved, line) }
  keep_in_picture(moved)
}

// How it escapes a turn on the spot. Pushed sideways from each of the turn's lines to the next, it
// would be swept right round.
fn dodge(center: Vec2, lines: [Line]) -> Vec2 {
  nearest_room(center, candidate => is_clear(candidate, lines))
}

// Moves a hippo sideways until it's clear. Pushed ahead of the bow, it would be carried along.
fn push_aside(center: Vec2, line: Line) -> Vec2 {
  ahead = (line.to - line.from).normalize() else vec2(1, 0)
  along = (center - line.from).dot(ahead)
  across = (center - line.from).dot(ahead.perpendicular())
  beyond = along - along.clamp(0, (line.to - line.from).length())
  if vec2(beyond, across).length() >= clearance - slack { return center }

  side: F32 = if across < 0 { -1 } else { 1 }
  center + ahead.perpendicular() * (side * sqrt(clearance * clearance - beyond * beyond) - across)
}

// How a hippo would have to move to be clear of its neighbor, if they're too close.
fn way_out(center: Vec2, neighbor: Vec2) -> Vec2? {
  away = center - neighbor
  if away.length() >= elbow_room - slack { return none }
  (away.normalize() else vec2(0, 1)) * elbow_room - away
}

// A hippo that's shoved toward the shore stops while the wide picture can still show all its mouth.
fn keep_in_picture(center: Vec2) -> Vec2 {
  margin = vec2(mouth_radius, mouth_radius)
  center.max(margin).min(vec2(F32(lake.width), F32(lake.height)) - margin)
}

fn is_clear(center: Vec2, lines: [Line]) -> Bool {
  keep_in_picture(center) == center and lines.all(line => push_aside(center, line) == center)
}

// Searches outward in circles.
fn nearest_room(center: Vec2, has_room: fn(Vec2) -> Bool) -> Vec2 {
  for radius in 0..lake.width by 4 {
    for degrees in 0..360 by 10 {
      candidate = center + direction(F32(degrees).to_radians()) * F32(radius)
      if has_room(candidate) { return candidate }
    }
  }

  panic("there's always open water by the shore")
}

// Where her patient goes to make room for the boat, as it lies now and through any turn that it's
// making. `seat` is where she sits, once she has moored.
fn room_for_patient(center: Vec2, home: Vec2, keels: [Line], seat: Vec2?) -> Vec2 {
  require keels.size > 0

  nearest_room(push_aside(center, keels[0]), candidate => {
    is_out_of_reach = seat is some(her) and (candidate - her).length() > her_reach
    is_clear(candidate, keels) and (candidate - home).length() <= leash and not is_out_of_reach
  })
}
