// Looks at a frame as a viewer would, by its pixels alone.
import shading { Rgb, Vec2, direction, rgb, vec2 }
import ./canvas { View }

// `view` is the part of the lake that the test takes the picture to show.
pub data Picture { width: Int, height: Int, pixels: List<u8>, view: View }

pub fn open(file: [u8], view: View) -> Picture {
  size = file.split('\n').get(1) else panic("there's no header")
  [some(width), some(height)] = size.words().map(word => word.to_int()) else panic("a bad size")
  Picture { width, height, pixels: copy file.last_items(width * height * 3), view }
}

// How far across the lake a pixel reaches.
pub fn Picture.pixel_size(self) -> F32 { 4800 / @view.zoom / F32(@width) }

fn Picture.middle(self) -> Vec2 { vec2(F32(@width), F32(@height)) / 2 }

fn Picture.pixel(self, column: Int, row: Int) -> Rgb {
  require 0 <= column < @width and 0 <= row < @height

  at = (row * @width + column) * 3
  rgb(F32(@pixels[at]), F32(@pixels[at + 1]), F32(@pixels[at + 2])) / 255
}

pub fn Picture.shows(self, point: Vec2) -> Bool {
  offset = (point - @view.center).abs() / @pixel_size()
  offset.x < @middle().x and offset.y < @middle().y
}

pub fn Picture.color_at(self, point: Vec2) -> Rgb {
  at = (point - @view.center) / @pixel_size() + @middle()
  @pixel(at.x.floor().to_int_clamped(), at.y.floor().to_int_clamped())
}

// The points on the lake of all the pixels that have some kind of color.
pub fn Picture.points_of(self, is_wanted: fn(Rgb) -> Bool) -> List<Vec2> {
  var points = List<Vec2>()
  for row in 0..@height {
    for column in 0..@width {
      if not is_wanted(@pixel(column, row)) { continue }
      points.push(@view.center + (vec2(F32(column), F32(row)) + 0.5 - @middle()) * @pixel_size())
    }
  }

  points
}

// Twenty-four points, evenly spaced around a circle.
pub fn circle(center: Vec2, radius: F32) -> List<Vec2> {
  List.filled_by(24, step => center + direction(F32(step * 15).to_radians()) * radius)
}

// What each kind of thing looks like. Every test that knows a thing by its color asks here.

// Gold is redder than it's green too, but has far less blue.
pub fn is_pink(color: Rgb) -> Bool {
  color.r > 0.7 and color.r > color.g + 0.1 and color.b > color.g - 0.1
}

// A hue of 35 to 55 degrees, at least 170 of red, and at most half as much blue as red.
pub fn is_gold(color: Rgb) -> Bool {
  hue = 60 * (color.g - color.b) / (color.r - color.b)
  color.r >= 170.0 / 255 and color.b <= color.r / 2 and 35 <= hue <= 55
}

pub fn is_white(color: Rgb) -> Bool { min(min(color.r, color.g), color.b) > 0.7 }

// Water, mist, hide and lamplight all have more green than one of red and blue. The paint hasn't.
pub fn is_stained(color: Rgb) -> Bool { min(color.r, color.b) > color.g + 0.02 }

// A hippo's hide is paler and less blue than the water.
pub fn is_stone(color: Rgb) -> Bool { color.r > 0.17 and color.b - color.r < 0.15 }

pub fn is_lantern(color: Rgb) -> Bool { color.g > 0.95 and color.b < 0.9 }

// Her green sleeve and the brush's blue handle are the only cool, bright things on the lake.
pub fn is_her_arm(color: Rgb) -> Bool { color.b > 0.7 and color.g > color.r + 0.08 }

// Her skin is much redder than her hair, her smock or the planks.
pub fn is_her_skin(color: Rgb) -> Bool { color.r > 0.8 }

// Her own mouth is a deeper red than her skin, her hair or the planks.
pub fn is_her_mouth(color: Rgb) -> Bool { color.r > color.g + 0.3 and color.b > color.g - 0.1 }
