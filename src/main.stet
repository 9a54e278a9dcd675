// The command. Only this module reaches the outside world.
import cli
import io
import random
import shading { gray, vec2 }
import ./canvas
import ./lake

// Paints a lake of hippos at night, as a PPM picture.
data Options {
  seed: Int = 1,              // choose another lake
  width: canvas.Width = 960,  // in pixels
}

Options is cli.Cli

fn main() -> u8 {
  options = cli.read<Options>("hippos") catch e { return cli.report(e) }
  var rng = random.new(options.seed)
  stones = lake.scatter(edit rng).map(canvas.place)
  file = canvas.picture(options.width, canvas.whole_lake, (edit band) => {
    for stone in stones {
      band.paint(stone, 40, (edit dab) => {
        dab.fill(canvas.oval(dab.at, stone, vec2(38, 28)), gray(0.3))
      })
    }
  })

  io.write_stdout(file) catch e { return io.report(1, "hippos: {e}") }
  0
}
