// Turns the night into frames. What's kept here is only for show, and never affects the night.
import shading { direction, mix, rgb }
import ./canvas { Canvas }
import ./hippo_art { Pose }
import ./night { Night }

// What a picture needs to know about a hippo, beyond what the night does.
data Look { pose: Pose, afloat: F32 = 1 }

pub type Film { night: Night, looks: List<Look> }

pub fn Film.new(seed: Int) -> Film {
  night = Night.new(seed)
  looks = List.filled_by(night.hippos.size, index => {
    facing = direction((shading.random(index) * 360).to_radians())
    Look { pose: Pose { center: canvas.place(night.hippos[index].at), facing } }
  })

  Film { night, looks }
}

pub fn Film.advance(edit self) {
  @night.tick()
  for index, member in @night.hippos {
    edit look = @looks[index]
    is_dozing = member.yawns_left == 0 and not member.is_yawning()
    look.afloat = mix(look.afloat, if is_dozing { 0.5 } else { 1 }, 0.1)
  }
}

// Returns the current frame as a PPM file.
pub fn Film.frame(self, width: canvas.Width) -> List<u8> {
  canvas.picture(width, canvas.whole_lake, (edit band) => @paint(edit band))
}

fn Film.paint(self, edit band: Canvas) {
  band.paint_all((edit dab) => { dab.color = rgb(0.04, 0.07, 0.13) })
  for look in @looks { hippo_art.paint_body(edit band, look.pose, look.afloat) }
  for index, member in @night.hippos {
    hippo_art.paint_mouth(edit band, member, @looks[index].pose)
  }
}
