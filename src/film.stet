// Turns the night into frames. What's kept here is only for show, and never affects the night.
// A film may use no clock, chance or file, so the same options always give the same frames.
import shading { Vec2, mix, vec2 }
import ./boat { Boat }
import ./camera { Camera }
import ./canvas { Canvas }
import ./crowd { Crowd }
import ./hippo { Hippo }
import ./hippo_art { Pose }
import ./hygienist { Drowse }
import ./night { Night }
import ./route { Stop }
import ./washes

// What a picture needs to know about a hippo, beyond what the night and the crowd do.
data Look { afloat: F32 = 1, yawned_at: Size? = none }

pub type Film {
  pub readonly night: Night,
  pub readonly crowd: Crowd,
  pub readonly boat: Boat,
  pub readonly camera: Camera,
  pub readonly tick: Size = 0,
  looks: List<Look>,
}
  claim @looks.size == @night.hippos.size and @crowd.centers.size == @night.hippos.size

pub fn Film.new(seed: Int, style: camera.Style, stops: [Stop], drowse: Drowse) -> Film
    uses nothing {
  night = Night.new(seed, stops, drowse)
  boat = Boat { pose: Pose { center: canvas.point_of(night.her.at), facing: vec2(1, 0) } }
  Film {
    looks: List.filled(night.hippos.size, Look {}),
    crowd: Crowd.new(night, boat),
    camera: Camera.new(style, night),
    night,
    boat,
  }
}

pub fn Film.advance(edit self) uses nothing {
  @night.tick()
  @tick += 1
  @boat.follow(
    canvas.point_of(@night.her.at),
    canvas.point_of(@night.hippos[@night.her.patient].at),
  )
  @crowd.follow(@night, @boat, @tick)
  for index, member in @night.hippos {
    edit look = @looks[index]
    if member.mood is :yawning(0) { look.yawned_at = @tick }
    is_dozing = member.yawns_left == 0 and not member.is_yawning()
    look.afloat = mix(look.afloat, if is_dozing { 0.5 } else { 1 }, 0.1)
  }

  @camera.follow(@night, @yawners())
}

fn Film.yawners(self) -> List<Vec2> {
  var centers = List<Vec2>()
  for index, member in @night.hippos {
    if member.is_yawning() { centers.push(@crowd.centers[index]) }
  }

  centers
}

// Returns the current frame as a PPM file.
pub fn Film.frame(self, width: canvas.Width) -> List<u8> uses nothing {
  claim canvas.is_whole_ppm(result, width)

  canvas.picture(width, @camera.view(), (edit band) => @paint(edit band))
}

fn Film.paint(self, edit band: Canvas) {
  washes.paint_water(edit band)
  for index, look in @looks {
    if look.yawned_at is some(tick) {
      washes.paint_bloom(edit band, @crowd.centers[index], @tick - tick)
    }
  }

  for index, look in @looks {
    hippo_art.paint_body(edit band, @crowd.pose(index), look.afloat)
  }

  // Mouths are painted over the gleams, so that a ring never hides the start of a yawn.
  for index, member in @night.hippos {
    if member.seen_within() > hippo.plain_sight {
      washes.paint_gleam(edit band, @crowd.centers[index], F32(member.seen_within()))
    }
  }

  for index, member in @night.hippos {
    hippo_art.paint_mouth(edit band, member, @crowd.pose(index))
  }

  washes.paint_mist(edit band, @tick)
  @boat.paint(edit band, @night.her, @brush_point(), @tick)
  @boat.paint_lantern_light(edit band, @night.her, @tick)
  for index, member in @night.hippos { paint_shine(edit band, member, @crowd.pose(index)) }
}

pub fn Film.brush_point(self) -> Vec2 { @crowd.brush_point(@night, @boat) }

// Clean teeth twinkle even in a shut mouth, which shows where she has been.
fn paint_shine(edit band: Canvas, member: Hippo, pose: Pose) {
  for tooth, shine in member.teeth {
    if shine == 0 { continue }
    radius = hippo_art.polish(member, tooth) * mix(26, 48, hippo_art.gape(member.mood))
    washes.paint_sparkle(edit band, hippo_art.tooth_point(member, pose, tooth), radius)
  }
}
