import ./hygienist { Drowse }
import ./lake
import ./route { Stop }

fn diary_of(seed: Int, stops: [Stop], frames: Int, drowse: Drowse = 30) -> List<Text> {
  var night = Night.new(seed, stops, drowse), text = ""
  for frame in 0..frames {
    text.add(lines(frame, night))
    night.tick()
  }

  text.lines().map(line => copy line)
}

fn words_for(member: Hippo) -> Text { "{member.at.x / 5} {member.at.y / 5}" }

// A slow model, written from "Reading the night" in README.md. It compares each frame with the
// last, and does its own counting of yawns, teeth and stops, so keep it apart from diary.stet.
fn watch(seed: Int, stops: [Stop], frames: Int, drowse: Drowse = 30) -> List<Text> {
  var night = Night.new(seed, stops, drowse), seen = List<Text>()
  var yawns = night.hippos.map(_ => 0), has_circled = false, done = 0, her_yawn_ends = -1
  for frame in 1..frames {
    before = copy night
    night.tick()

    var has_fourth_tooth = false, seconds = List<Hippo>()
    for index, member in night.hippos {
      for tooth in 0..4 {
        if member.teeth[tooth] <= before.hippos[index].teeth[tooth] { continue }
        seen.push("{frame} tooth {tooth + 1} {words_for(member)}")
        has_fourth_tooth = tooth == 3
      }

      if member.is_yawning() and not before.hippos[index].is_yawning() {
        yawns[index] += 1
        if yawns[index] == 2 { seconds.push(member) }
      }
    }

    if stops.get(done) is some(stop) {
      is_done = if stop.errand is :clean { has_fourth_tooth } else { frame == her_yawn_ends }
      if is_done {
        done += 1
        seen.push("{frame} done {done}")
      }
    }

    if not has_circled and seconds.min_by(one => (one.at.y / 5, one.at.x / 5)) is some(first) {
      seen.push("{frame} circles {words_for(first)}")
      has_circled = true
    }

    if herd.is_still(night.hippos) and not herd.is_still(before.hippos) {
      seen.push("{frame} still {yawns.sum()}")
    }

    if night.her.task is :yawning(_) and before.her.task is not :yawning(_) {
      seen.push("{frame} yawn {words_for(night.hippos[night.her.patient])}")
      yawns = night.hippos.map(_ => 0)
      has_circled = false
      her_yawn_ends = frame + 12
    }
  }

  seen
}

test "on any lake and route, the diary is what a watcher would write" (
  seed: Int,
  drawn: List<Stop>,
  drowse: Drowse,
) {
  set_time_limit(120s)
  stops = drawn.map(stop => Stop {
    ..stop,
    place: Place { x: stop.place.x % 960, y: stop.place.y % 576 },
  })

  expect diary_of(seed, stops, 400, drowse) == watch(seed, stops, 400, drowse)
}

test "if she doesn't drowse, the lake falls still before she yawns on the same frame" {
  diary = diary_of(1, [], 700, drowse: 0)
  expect diary == watch(1, [], 700, drowse: 0)
  expect diary[4..6] == ["154 still 801", "154 yawn 513 316"]
}

test "each round has its own count of yawns, and its own first circle" {
  diary = diary_of(1, [], 1300)
  expect diary == watch(1, [], 1300)
  expect diary.count(line => line.contains("circles")) >= 2
}

test "of hippos that begin a second yawn together, the smaller Y is named, and then the smaller X" {
  spots: List<(lake.Across, lake.Down)> = [(100, 600), (900, 500), (700, 504), (0, 0)]
  var hippos =
    spots.map(((x, y)) => Hippo { at: lake.Spot { x, y }, mood: :yawning(0), yawns_left: 8 })
  hippos[3].yawns_left = 9
  expect first_to_circle(hippos) == Place { x: 140, y: 100 }
}
