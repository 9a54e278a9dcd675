// What part of the lake each frame shows.
import shading { Vec2, mix, saturate, smoothstep, vec2 }
import ./canvas { View }
import ./herd
import ./hippo_art
import ./lake
import ./night { Night }

pub type Style =
  | story  // leans in as she grows sleepy, and draws back as her yawn spreads
  | wide   // always shows the whole lake
  | close  // always follows her

const close_zoom: F32 = 4
const lean_in: F32 = 1.0 / 30  // how much `closeness` changes in a tick
const draw_back: F32 = 1.0 / 48
const half_lake = vec2(F32(lake.width), F32(lake.height)) / 2

// `closeness` runs from 0 for the whole lake to 1 for a close view of `focus`.
pub type Camera { style: Style, focus: Vec2, closeness: F32 }

pub fn Camera.new(style: Style, night: Night) -> Camera {
  Camera {
    style,
    focus: canvas.point_of(night.her.at),
    closeness: if style is :close { 1 } else { 0 },
  }
}

// `yawners` has the point where each yawning hippo is drawn.
pub fn Camera.follow(edit self, night: Night, yawners: [Vec2]) {
  @focus = @focus.mix(canvas.point_of(night.her.at), 0.25)
  if @style is not :story { return }

  is_leaning_in = herd.is_still(night.hippos) and night.her.task is not :rowing
  @closeness = saturate(if is_leaning_in { @closeness + lean_in } else { @closeness - draw_back })

  // No yawn may be out of sight, or the next would seem to come from nowhere. The camera also turns
  // toward it, since near the shore it would otherwise have to leap back a long way.
  while @closeness > 0 {
    missed = yawners.first_where(mouth => not @shows_mouth_at(mouth)) else return
    @closeness = saturate(@closeness - draw_back)
    @focus = @focus.mix(missed, 0.1)
  }
}

fn Camera.shows_mouth_at(self, mouth: Vec2) -> Bool {
  view = @view()
  offset = ((mouth - view.center).abs() + vec2(1, 1) * hippo_art.mouth_radius) * view.zoom
  offset.x < half_lake.x and offset.y < half_lake.y
}

pub fn Camera.view(self) -> View {
  margin = half_lake / close_zoom
  close_center = @focus.max(margin).min(half_lake * 2 - margin)
  eased = smoothstep(0, 1, @closeness)
  View { center: half_lake.mix(close_center, eased), zoom: 1 / mix(1, 1 / close_zoom, eased) }
}
