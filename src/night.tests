import shading
import ./place { Place }

test "she rows in, grows sleepy and yawns, and then one hippo opens" {
  var night = Night.new(each(1, 2), []), tasks = List<hygienist.Task>()
  while herd.is_still(night.hippos) {
    tasks.push(night.her.task)
    night.tick()
  }

  tasks.dedup()
  expect tasks[0] == :rowing
  expect tasks[1..31] == List.filled_by(30, index => hygienist.Task.drowsing(index + 1))
  expect tasks[31..] == List.filled_by(9, age => hygienist.Task.yawning(age))
  expect night.hippos.count(member => member.is_yawning()) == 1
  expect night.hippos[night.her.patient].is_yawning()
}

test "however long the night, the lake is never still for long, and each yawn of hers is caught" {
  set_time_limit(120s)
  var night = Night.new(each(5, 6), []), still_for = 0, rounds = 0
  for _ in 0..5000 {
    night.tick()
    still_for = if herd.is_still(night.hippos) { still_for + 1 } else { 0 }
    expect still_for <= 80
    if night.her.task == :yawning(9) {
      expect night.hippos[night.her.patient].mood == :yawning(0)
      rounds += 1
    }
  }

  expect rounds >= 7
}

// Everything that's needed to tell a spiral from a ring.
data History {
  spots: List<Spot>,
  yawn_starts: List<List<Int>>,
  her_yawns: List<Int> = [],
  treated: List<(Int, Spot)> = [],
}

fn record_history(take night: Night, ticks: Int, after_tick: fn(edit Night)) -> History {
  spots = night.hippos.map(member => member.at)
  var history = History { spots, yawn_starts: spots.map(_ => List<Int>()) }
  for tick in 0..ticks {
    night.tick()
    after_tick(edit night)
    for index, member in night.hippos {
      if member.mood == :yawning(0) { history.yawn_starts[index].push(tick) }
    }

    if night.her.task == :yawning(0) { history.her_yawns.push(tick) }
    if night.her.task is :brushing(_) { history.treated.push((tick, night.her.at)) }
  }

  history
}

// Follows one wave twice around a loop of hippos. A ring or a straight front leads back to the yawn
// that it started from. Only a wave that circles leads to the next yawn but one.
fn History.circles(self, loop_of_hippos: [Int], start: Int) -> Bool {
  var tick = start
  for step in 1..=loop_of_hippos.size * 2 {
    starts = @yawn_starts[loop_of_hippos[step % loop_of_hippos.size]]
    tick = starts.first_where(other => (other - tick).abs() <= 10) else return false
  }

  (tick - start).abs() >= 2 * (hippo.yawn_ticks + hippo.rest_ticks)
}

// Returns when and where waves circled.
fn History.spirals(self) -> List<(Int, Spot)> {
  var found = List<(Int, Spot)>()
  for x in 400..=4400 by 200 {
    for y in 400..=2400 by 200 {
      loop_of_hippos = List.filled_by(12, hour => {
        offset = shading.direction(F32(hour * 30).to_radians()) * 280
        mark = Spot { x: x + offset.x.to_int_clamped(), y: y + offset.y.to_int_clamped() }
        @spots.find_min_by(spot => spot.distance_squared(mark)) else panic("the lake is empty")
      })

      for start in @yawn_starts[loop_of_hippos[0]] {
        if @circles(loop_of_hippos, start) { found.push((start, Spot { x, y })) }
      }
    }
  }

  found
}

test "waves circle near the places where she has lingered" {
  history = record_history(Night.new(each(1, 2, 3, 4), []), 720, (edit _) => {})
  spirals = history.spirals()
  expect spirals.size >= 10

  // A spiral may wander later, but the first is born within a few lengths of a gleam's edge.
  (born, center) = spirals.min_by(spiral => spiral.0) else panic("there are spirals")
  expect history.treated.any(((tick, spot)) => tick < born and spot.is_within(900, center))
}

test "if her work leaves no shine, there are only rings" {
  history = record_history(Night.new(each(1, 2), []), 720, (edit night) => {
    for edit member in night.hippos { member.teeth = [0; 4] }
  })

  expect history.spirals() == []
  expect history.her_yawns.size >= 4
  for round in 1..history.her_yawns.size {
    for starts in history.yawn_starts {
      expect starts.count(tick => history.her_yawns[round - 1] < tick < history.her_yawns[round])
        == 1
    }
  }
}

fn night_on(plan: Str, drowse: Drowse = 30) -> Night { Night.new(1, route.parse(plan), drowse) }

fn Night.patient_place(self) -> Place { place.of(@hippos[@her.patient].at) }

// Returns the frame on which each stop is done.
fn Night.finish_route(edit self) -> List<Int> {
  var frames = List<Int>(), frame = 0
  while @her.stops_done < @stops.size {
    @tick()
    frame += 1
    frames.grow_to(@her.stops_done, frame)
  }

  frames
}

test "she heads for her first stop from the start" {
  expect night_on("clean 507 286").patient_place() == Place { x: 518, y: 284 }
}

test "a wake stop is done when her yawn is over, and she cleans nothing there" {
  var night = night_on("wake 480 288\nwake 0 0\nwake 959 575")
  expect night.finish_route() == [62, 229, 496]
  expect night.hippos.all(member => member.shine() == 0)

  // She's already rowing to a patient of her own.
  expect night.patient_place() == Place { x: 657, y: 363 } and night.her.task is :rowing
}

test "a clean stop is done with the fourth tooth, even if they all still shine" {
  var night = night_on("clean 480 288\nclean 480 288\nwake 200 200")
  expect night.finish_route() == [222, 375, 520]
}

test "the README's route makes spirals before it's done" {
  // The route is done on frame 281, but a spiral is only found once it has gone round twice.
  night = night_on("wake 100 288\nclean 480 288\nclean 700 200")
  spirals = record_history(night, 600, (edit _) => {}).spirals()
  expect spirals.size >= 10 and spirals.any(((born, _)) => born < 281)
}

// Returns her task on each frame from this one until her next yawn begins.
fn Night.tasks_before_her_yawn(edit self) -> List<hygienist.Task> {
  var tasks = List<hygienist.Task>()
  while @her.task != :yawning(0) {
    tasks.push(@her.task)
    @tick()
  }

  tasks
}

test "her first yawn of the default night begins at frame 22, plus her drowse" {
  drowse = each(0, 1, 2, 29, 31, 120)
  var night = night_on("", drowse)
  expect night.tasks_before_her_yawn().size == 22 + drowse
}

test "she holds her yawn just until a patient that was among the last to yawn could catch it" {
  // These three are the last that the first ring leaves, a frame apart.
  (patient, shortest_wait) = each(("933 274", 2), ("911 419", 1), ("919 206", 0))
  drowse = each(0, 1, 2, 3)
  var night = night_on("wake 480 288\nwake {patient}", drowse)
  while night.her.stops_done == 0 or not herd.is_still(night.hippos) { night.tick() }

  expect night.tasks_before_her_yawn() == List.filled_by(max(drowse, shortest_wait), frame => {
    if drowse == 0 { hygienist.Task.waiting } else { :drowsing(min(frame + 1, drowse)) }
  })

  for _ in 0..9 { night.tick() }
  expect night.hippos[night.her.patient].mood == :yawning(0)
}
