// Turns the night into frames. What's kept here is only for show, and never affects the night.
// A film may use no clock, chance or file, so the same options always give the same frames.
import shading { Vec2, direction, mix, vec2 }
import ./boat { Boat }
import ./camera { Camera }
import ./canvas { Canvas }
import ./crowd { Line }
import ./hippo { Hippo }
import ./hippo_art { Pose }
import ./hygienist { Drowse, usual_drowse }
import ./night { Night }
import ./route { Stop }
import ./washes

// For this many ticks after she stops work, hippos still shove each other on their way home.
const jostling_ticks = 10

// What a picture needs to know about a hippo, beyond what the night does.
data Look { pose: Pose, afloat: F32 = 1, yawned_at: Size? = none }

pub type Film {
  pub readonly night: Night,
  looks: List<Look>,
  boat: Boat,
  camera: Camera,
  tick: Size = 0,
  worked_at: Size = 0,  // the last tick on which she rowed or brushed
  turned_at: Size = 0,  // the last tick on which she turned to a new patient
}
  claim @looks.size == @night.hippos.size

pub fn Film.new(
  seed: Int,
  style: camera.Style,
  stops: [Stop] = [],
  drowse: Drowse = usual_drowse,
) -> Film uses nothing {
  night = Night.new(seed, stops, drowse)
  looks = List.filled_by(night.hippos.size, index => {
    facing = direction((shading.random(index) * 360).to_radians())
    Look { pose: Pose { center: canvas.place(night.hippos[index].at), facing } }
  })

  boat = Boat { pose: Pose { center: canvas.place(night.her.at), facing: vec2(1, 0) } }
  var film = Film { night, looks, boat, camera: Camera.new(style, night) }
  film.make_room([boat])
  film
}

pub fn Film.advance(edit self) uses nothing {
  last_patient = @night.her.patient
  @night.tick()
  @tick += 1
  if @night.her.task is :rowing | :brushing(_) { @worked_at = @tick }
  if @night.her.patient != last_patient { @turned_at = @tick }
  @boat.follow(canvas.place(@night.her.at), @patient_home())
  for index, member in @night.hippos {
    edit look = @looks[index]
    if member.mood is :yawning(0) { look.yawned_at = @tick }
    is_dozing = member.yawns_left == 0 and not member.is_yawning()
    look.afloat = mix(look.afloat, if is_dozing { 0.5 } else { 1 }, 0.1)
  }

  @move_hippos()
  @camera.follow(@night, @yawners())
}

fn Film.patient_home(self) -> Vec2 { canvas.place(@night.hippos[@night.her.patient].at) }

fn Film.yawners(self) -> List<Vec2> {
  var places = List<Vec2>()
  for index, member in @night.hippos {
    if member.is_yawning() { places.push(@looks[index].pose.center) }
  }

  places
}

// A hippo that drifts home and is shoved back, tick after tick, shivers. So once she's at rest,
// nothing is shoved unless she turns on the spot. Then they make room for the whole turn at once,
// and lie still until it's over.
fn Film.move_hippos(edit self) {
  if @tick - @worked_at <= jostling_ticks {
    for index, member in @night.hippos {
      edit pose = @looks[index].pose
      pose.center = crowd.drift(pose.center, canvas.place(member.at))
    }

    @make_room([@boat])
  } else if @tick == @turned_at {
    @make_room(@boat.turn_toward(@patient_home()))
  } else if @tick - @turned_at >= boat.turning_ticks {
    @settle()
  }
}

// Her patient makes room first, since where it lies decides where her arm is. A route can
// name one that's right under the bow, and that mustn't yawn around her brush while it's idle.
// `boats` has the boat as it lies now, and then any later steps of its turn.
fn Film.make_room(edit self, boats: [Boat]) {
  require boats.size > 0

  patient = @night.her.patient
  var places = @looks.map(look => look.pose.center)
  homes = @night.hippos.map(member => canvas.place(member.at))
  seat = if @night.her.task is :rowing { none } else { some(@boat.pose.center) }
  keels = boats.map(one => one.long_keel())
  places[patient] = crowd.room_for_patient(places[patient], homes[patient], keels, seat)
  @looks[patient].pose.center = places[patient]

  // With no stops, the leash would very rarely be pulled, and those films mustn't change.
  is_leashed = not @night.stops.is_empty()
  lines = boats.flat_map(one => @keel_and_arm(one))
  crowd.make_room(edit places, homes, patient, lines, is_leashed, is_turning: boats.size > 1)
  for index, place in places { @looks[index].pose.center = place }
}

fn Film.settle(edit self) {
  var places = @looks.map(look => look.pose.center)
  homes = @night.hippos.map(member => canvas.place(member.at))
  crowd.settle(edit places, homes, @night.her.patient, @boat.long_keel(), @keel_and_arm(@boat))
  for index, place in places { @looks[index].pose.center = place }
}

fn Film.keel_and_arm(self, one: Boat) -> List<Line> {
  [one.keel(), one.arm(one.brush_place(@night.her.task, @tooth_place()))]
}

// Returns the current frame as a PPM file.
pub fn Film.frame(self, width: canvas.Width) -> List<u8> uses nothing {
  claim canvas.is_whole_ppm(result, width)

  canvas.picture(width, @camera.view(), (edit band) => @paint(edit band))
}

fn Film.paint(self, edit band: Canvas) {
  washes.paint_water(edit band)
  for look in @looks {
    if look.yawned_at is some(tick) {
      washes.paint_bloom(edit band, look.pose.center, @tick - tick)
    }
  }

  for look in @looks { hippo_art.paint_body(edit band, look.pose, look.afloat) }

  // Mouths are painted over the gleams, so that a ring never hides the start of a yawn.
  for index, member in @night.hippos {
    if member.seen_within() > hippo.plain_sight {
      washes.paint_gleam(edit band, @looks[index].pose.center, F32(member.seen_within()))
    }
  }

  for index, member in @night.hippos {
    hippo_art.paint_mouth(edit band, member, @looks[index].pose)
  }

  washes.paint_mist(edit band, @tick)
  @boat.paint(edit band, @night.her, @brush_place(), @tick)
  @boat.paint_lantern_light(edit band, @night.her, @tick)
  for index, member in @night.hippos { paint_shine(edit band, member, @looks[index].pose) }
}

fn Film.tooth_place(self) -> Vec2 {
  her = @night.her
  hippo_art.tooth_place(@night.hippos[her.patient], @looks[her.patient].pose, her.tooth)
}

fn Film.brush_place(self) -> Vec2 { @boat.brush_place(@night.her.task, @tooth_place()) }

// Clean teeth twinkle even in a shut mouth, which shows where she has been.
fn paint_shine(edit band: Canvas, member: Hippo, pose: Pose) {
  for tooth, shine in member.teeth {
    if shine == 0 { continue }
    radius = hippo_art.polish(member, tooth) * mix(26, 48, hippo_art.gape(member.mood))
    washes.paint_sparkle(edit band, hippo_art.tooth_place(member, pose, tooth), radius)
  }
}
