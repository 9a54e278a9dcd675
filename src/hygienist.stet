// The hygienist: whom she treats, when she dares to reach in, and what she does when all is still.
part proofs/hygienist

import ./herd
import ./hippo { Hippo, Tooth }
import ./lake { Spot }
import ./route { Stop }
import ./rules

pub const arm_length = 100
pub const strokes_per_tooth = 3
pub const usual_drowse = 30
pub const longest_drowse = 120
pub const yawn_ticks = 12
pub const widest_yawn = 8  // the age at which her patient notices her yawn

const rowing_speed = 48
const mooring_distance = 90
const favorite_trip = 1100

pub type StrokesLeft = Int where 1 <= it <= strokes_per_tooth
pub type Drowse = Int where 0 <= it <= longest_drowse
pub type Drowsiness = Int where 1 <= it <= longest_drowse
pub type YawnAge = Int where 0 <= it < yawn_ticks

pub type Task =
  | rowing
  | waiting                // beside her patient, for its mouth to open
  | brushing(StrokesLeft)  // This is the only time that her arm is in a mouth.
  | drowsing(Drowsiness)
  | yawning(YawnAge)

pub data Hygienist {
  at: Spot,
  patient: Size,
  tooth: Tooth = 0,  // the one that she's brushing, or will brush next
  task: Task = :rowing,
  stops_done: Size = 0,
  drowse: Drowse = usual_drowse,  // how many ticks she waits on a still lake before she yawns
}

// She likes dull teeth, a hippo that the wave has yet to reach, and a trip that's long enough to
// overtake that wave. She would rather not end up by the shore. The trip's length matters: after a
// short one, nobody behind the wave has rested by the time her patient gleams, and no spirals form.
fn reluctance(from: Spot, candidate: Hippo) -> Int {
  trip = (from.distance(candidate.at) - favorite_trip).abs()
  missed_wave = if candidate.is_ready() { 0 } else { 200 }
  candidate.shine() + missed_wave + trip + candidate.at.distance(lake.middle) / 4
}

// She only picks her own patient when her route has no stop left.
pub fn choose_patient(from: Spot, hippos: [Hippo], stop: Stop?) -> Size {
  require hippos.size > 0
  claim result < hippos.size

  if stop is some(planned) { return planned.place.nearest_hippo(hippos) }
  hippos.find_min_by(candidate => reluctance(from, candidate)) else panic("the herd isn't empty")
}

// She starts on a tooth only if the mouth will still be open on the tick after her last stroke.
fn has_time_for_a_tooth(patient: Hippo) -> Bool {
  patient.mood is :yawning(age) and hippo.open_from <= age <= hippo.open_until - strokes_per_tooth
}

// Takes her next turn, after the hippos have had theirs.
pub fn Hygienist.act(edit self, edit hippos: List<Hippo>, stops: [Stop]) {
  require @patient < hippos.size

  match @task {
    :brushing(left) if left > 1 => @task = :brushing(left - 1)
    :brushing(_) => {
      hippos[@patient].teeth[@tooth] = hippo.full_shine
      @move_to_next_tooth(hippos, stops)
      @take_up_task(hippos, stops)
    }
    :yawning(age) if age + 1 < yawn_ticks => @task = :yawning(age + 1)
    :yawning(_) => {
      if @is_on_wake_stop(stops) { @move_on(hippos, stops) }
      @take_up_task(hippos, stops)
    }
    :rowing | :waiting | :drowsing(_) => @take_up_task(hippos, stops)
  }
}

fn Hygienist.is_on_wake_stop(self, stops: [Stop]) -> Bool {
  stops.get(@stops_done) is some(stop) and stop.errand is :wake
}

// She lingers with a patient, however many yawns it takes, until she has done all of its teeth.
fn Hygienist.move_to_next_tooth(edit self, hippos: [Hippo], stops: [Stop]) {
  if @tooth + 1 < hippo.tooth_count {
    @tooth += 1
  } else {
    @tooth = 0
    @move_on(hippos, stops)
  }
}

fn Hygienist.move_on(edit self, hippos: [Hippo], stops: [Stop]) {
  if @stops_done < stops.size { @stops_done += 1 }
  @patient = choose_patient(@at, hippos, stops.get(@stops_done))
}

fn Hygienist.take_up_task(edit self, hippos: [Hippo], stops: [Stop]) {
  patient = hippos[@patient]
  if not @at.is_within(arm_length, patient.at) {
    @at = row(@at, patient.at)
    @task = :rowing
  } else if has_time_for_a_tooth(patient) and not @is_on_wake_stop(stops) {
    @task = :brushing(strokes_per_tooth)
  } else if herd.is_still(hippos) {
    @task = @sleepier(patient)
  } else {
    @task = :waiting
  }
}

fn Hygienist.sleepier(self, patient: Hippo) -> Task {
  drowsed = if @task is :drowsing(drowsiness) { drowsiness } else { 0 }
  if drowsed < @drowse { return :drowsing(drowsed + 1) }
  if patient.rest_left() <= widest_yawn { return :yawning(0) }

  // After a drowse of 0 or 1, her patient could be resting too long to notice. She holds her yawn.
  if @task is :drowsing(_) { @task } else { :waiting }
}

fn row(from: Spot, goal: Spot) -> Spot {
  proved require not rules.is_near(from, goal, 100)

  // Each stroke either brings her within reach, or a good way nearer.
  claim rules.is_near(result, goal, 100)
    or rules.dogleg(result, goal) <= rules.dogleg(from, goal) - 47

  distance = from.distance(goal)
  stroke = min(rowing_speed, distance - mooring_distance)
  proof stroke_gains(goal.x - from.x, goal.y - from.y, distance, stroke)
  Spot {
    x: from.x + (goal.x - from.x) * stroke / distance,
    y: from.y + (goal.y - from.y) * stroke / distance,
  }
}
