// Painting in the lake's own units, and saving the result as a PPM picture. Colors are mixed as
// they are shown, without gamma, which suits paint better than it would suit light.
import shading { Rgb, Vec2, black, mix, noise, saturate, vec2, white }
import ./lake

pub type Width = Int where 16 <= it <= 16_384  // The widest picture takes about 480 MB.

// The part of the lake that a picture shows. At a zoom of 1, that's all of it.
pub data View { center: Vec2, zoom: F32 }

pub const whole_lake = View { center: point_of(lake.middle), zoom: 1 }

const band_rows = 16

// A point is a position in the lake's units that needn't be whole, as a spot must.
pub fn point_of(spot: lake.Spot) -> Vec2 { vec2(F32(spot.x), F32(spot.y)) }

// A band of a picture's rows. Bands are painted side by side, each with the whole scene.
pub type Canvas {
  corner: Vec2,  // the top left of the picture, on the lake
  pixel_size: F32,
  columns: Width,
  first_row: Size,
  rows: Size,
  pixels: List<Rgb>,
  paper: List<F32>,
}
  claim @pixels.size == @rows * @columns and @paper.size == @pixels.size

// A header, and then three bytes for each pixel of a picture that's three fifths as high as wide.
pub spec fn is_whole_ppm(file: [u8], width: Width) -> Bool {
  height = width * 3 / 5
  header = "P6\n{width} {height}\n255\n"
  file.starts_with(header) and file.size == header.size + width * height * 3
}

// Returns a binary PPM file of whatever `paint` puts on the canvas.
pub fn picture(width: Width, view: View, paint: pure fn(edit Canvas)) -> List<u8> {
  claim is_whole_ppm(result, width)

  height = width * lake.height / lake.width
  pixel_size = F32(lake.width) / view.zoom / F32(width)
  corner = view.center - vec2(F32(width), F32(height)) * (pixel_size / 2)
  row_bytes = width * 3

  var file = concat(["P6\n{width} {height}\n255\n"])
  header_size = file.size
  file.grow_by(height * row_bytes, 0)
  file[header_size..].parallel_chunks(band_rows * row_bytes, (start, edit band) => {
    rows = band.size / row_bytes
    var canvas = Canvas {
      corner,
      pixel_size,
      columns: width,
      first_row: start / row_bytes,
      rows,
      pixels: List.filled(rows * width, black),
      paper: List.filled(rows * width, F32(0)),
    }

    canvas.lay_paper()
    paint(edit canvas)
    for index, color in canvas.pixels {
      band[index * 3] = to_byte(color.r)
      band[index * 3 + 1] = to_byte(color.g)
      band[index * 3 + 2] = to_byte(color.b)
    }
  })

  file
}

// The paper belongs to the lake and not to the picture, so its grain stays put as the view moves.
fn Canvas.lay_paper(edit self) {
  for row in @first_row..@first_row + @rows {
    for column in 0..@columns {
      at = @pixel_center(column, row)
      aslant = at.rotate(vec2(0.8, 0.6))  // This hides the noise's square grid.
      thirst = noise(aslant / 70) * 0.5 + noise(at / 23) * 0.32 + noise(aslant / 7) * 0.18
      @paper[(row - @first_row) * @columns + column] = thirst
    }
  }
}

inline fn Canvas.pixel_center(self, column: Int, row: Int) -> Vec2 {
  @corner + (vec2(F32(column), F32(row)) + 0.5) * @pixel_size
}

fn to_byte(level: F32) -> u8 { u8((level * 255 + 0.5).to_int_clamped(0, 255)) }

// One pixel, as a brush sees it. `paper` is how thirsty the paper is there, from 0 to 1.
pub data Dab { at: Vec2, size: F32, paper: F32, color: Rgb }

// Covers the pixel if it's inside a shape, given its distance outside that shape's edge.
pub inline fn Dab.fill(edit self, distance: F32, color: Rgb, opacity: F32 = 1) {
  @tint(color, saturate(0.5 - distance / @size) * opacity)
}

pub inline fn Dab.tint(edit self, color: Rgb, amount: F32) { @color = @color.mix(color, amount) }

// Adds light, which brightens dark pixels the most.
pub inline fn Dab.glow(edit self, light: Rgb) { @color = @color + light * (white - @color) }

// Runs a brush over the square around a circle.
pub inline fn Canvas.paint(edit self, center: Vec2, radius: F32, brush: fn(edit Dab)) {
  low = (center - vec2(radius, radius) - @corner) / @pixel_size
  high = (center + vec2(radius, radius) - @corner) / @pixel_size + 1
  end_row = @first_row + @rows
  for row in low.y.to_int_clamped(@first_row, end_row)..high.y.to_int_clamped(@first_row, end_row) {
    for column in low.x.to_int_clamped(0, @columns)..high.x.to_int_clamped(0, @columns) {
      index = (row - @first_row) * @columns + column
      at = @pixel_center(column, row)
      var dab = Dab { at, size: @pixel_size, paper: @paper[index], color: @pixels[index] }
      brush(edit dab)
      @pixels[index] = dab.color
    }
  }
}

pub inline fn Canvas.paint_all(edit self, brush: fn(edit Dab)) {
  @paint(whole_lake.center, F32(lake.width), brush)
}

// Each shape gives a point's distance outside its edge, which is negative inside.

pub inline fn disc(point: Vec2, center: Vec2, radius: F32) -> F32 {
  (point - center).length() - radius
}

pub inline fn oval(point: Vec2, center: Vec2, radii: Vec2) -> F32 {
  (((point - center) / radii).length() - 1) * min(radii.x, radii.y)
}

// A line with round ends, which tapers from one radius to the other.
pub inline fn stroke(point: Vec2, from: Vec2, to: Vec2, from_radius: F32, to_radius: F32) -> F32 {
  along = saturate((point - from).dot(to - from) / (to - from).length_squared())
  disc(point, from.mix(to, along), mix(from_radius, to_radius, along))
}
