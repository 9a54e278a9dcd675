// The command. Only this module reaches the outside world.
must only panic explicitly

import cli
import io
import ./camera
import ./canvas
import ./diary
import ./film { Film }
import ./hygienist
import ./route { Stop }

// Paints a night on a lake of yawning hippos, as PPM frames to be played at 12 a second.
data Options {
  out: cli.File?,             // save the frames in this folder, and don't print them
  frames: FrameCount = 720,   // how many frames to paint
  start: FrameNumber = 0,     // the number of the first frame to paint
  seed: Int = 1,              // choose another lake
  width: canvas.Width = 960,  // of each frame, in pixels
  // wide shows the whole lake, close follows her, and story does both
  camera: camera.Style = :story,
  // a file of stops for her to keep, one to a line: "clean X Y" or "wake X Y", from 0 0 to 959 575
  route: cli.File?,
  // how many frames she waits on a still lake before she yawns
  drowse: hygienist.Drowse = hygienist.usual_drowse,
  diary: Bool,  // print what happens in the frames, in place of the pictures
} where frames <= Int.max_value() - start, "--start and --frames add up to too much"

type FrameCount = Int where it >= 1
type FrameNumber = Int where it >= 0

Options is cli.Cli {
  out as "-o --out FOLDER", camera as "--camera", route as "--route FILE"
}

fn read_route(file: cli.File?) -> List<Stop> {
  if file is some(given) { route.parse(io.read(given.path())) } else { [] }
}

fn make_film(options: Options, stops: [Stop]) {
  if options.out is some(folder) { io.make_folders(folder.path()) }
  var film = Film.new(options.seed, options.camera, stops, options.drowse)
  for number in 0..options.start + options.frames {
    if number >= options.start {
      write_frame(options, film, number)
      if options.diary { io.write_stdout(diary.lines(number, film.night)) }
    }

    film.advance()
  }
}

fn write_frame(options: Options, film: Film, number: Int) {
  if options.out is some(folder) {
    // A frame can be painted again, so it isn't worth waiting for the disk.
    io.save("{folder.path()}/{number.zero_pad(5)}.ppm", film.frame(options.width), durable: false)
  } else if not options.diary {
    io.write_stdout(film.frame(options.width))
  }
}

fn main() -> u8 {
  options = cli.read<Options>("hippos") catch e { return cli.report(e) }
  if options.out is none and not options.diary and Terminal.is_terminal(:output) {
    return cli.report(cli.invalid("hippos", "give --out a folder, or pipe the frames to a player"))
  }

  stops = read_route(options.route) catch e { return io.report(2, "hippos: {e}") }
  make_film(options, stops) catch e { return io.report(1, "hippos: {e}") }
  0
}
