// These tests run the real main on a simulated machine.
import server/scenarios { CommandResult, read_file_bytes, run_command, write_file }

fn with_tool(scene: fn()) {
  scenarios.run(main, autostart: false, files: [("taken", "")], scene)
}

test "frames are saved under their numbers, and are the same wherever the run starts"
    with scenarios {
  with_tool(() => {
    expect run_command("--out a/b --width 50 --start 70 --frames 3") == CommandResult {}
    expect run_command("--out c --width 50 --start 72 --frames 1") == CommandResult {}
    expect run_command("--out d --width 50 --start 72 --frames 1 --seed 2") == CommandResult {}

    frame = read_file_bytes("a/b/00072.ppm") else panic("the last frame is missing")
    expect frame.starts_with("P6\n50 30\n255\n") and frame.size == 13 + 50 * 30 * 3
    expect read_file_bytes("a/b/00069.ppm") is none and read_file_bytes("a/b/00073.ppm") is none
    expect read_file_bytes("a/b/00070.ppm") is some(earlier) and earlier != frame
    expect read_file_bytes("c/00072.ppm") == frame
    expect read_file_bytes("d/00072.ppm") is some(other_lake) and other_lake != frame
  })
}

fn frame_of(
  seed: Int,
  style: camera.Style,
  number: Int,
  width: canvas.Width,
  plan: Str = "",
) -> List<u8> {
  var film = Film.new(seed, style, route.parse(plan))
  for _ in 0..number { film.advance() }
  film.frame(width)
}

test "each camera gives its own view, and the story is the default" with scenarios {
  with_tool(() => {
    // By frame 40 the story has begun to lean in, so the three views all differ.
    var frames = List<List<u8>>()
    for option in ["--camera wide", "--camera close", "--camera story", ""] {
      expect run_command("--out a --width 50 --start 40 --frames 1 {option}") == CommandResult {}
      frames.push(read_file_bytes("a/00040.ppm") else panic("the frame is missing"))
    }

    styles: List<camera.Style> = [:wide, :close, :story, :story]
    expect frames == styles.map(style => frame_of(1, style, 40, 50))
    expect Set.of(frames).size == 3
  })
}

test "each file holds the frame of its number, on the lake that was asked for" with scenarios {
  with_tool(() => {
    expect run_command("--out a --width 16 --frames 2 --seed -7") == CommandResult {}
    expect read_file_bytes("a/00000.ppm") == frame_of(-7, :story, 0, 16)
    expect read_file_bytes("a/00001.ppm") == frame_of(-7, :story, 1, 16)
  })
}

test "frames are never printed to a terminal, but can be saved from one" with scenarios {
  with_tool(() => {
    refused = run_command("--width 16 --frames 1", has_terminal: true)
    expect refused.exit_code == 2
    shown = refused.stdout + refused.stderr
    expect shown.contains("give --out a folder") and not shown.contains("P6")

    expect run_command("--width 16 --frames 1 --out a", has_terminal: true) == CommandResult {}
    expect read_file_bytes("a/00000.ppm") is not none
  })
}

test "a value that's out of range is refused" with scenarios {
  with_tool(() => {
    (option, value) = each(
      ("--width", "15"),
      ("--width", "16385"),
      ("--width", "wide"),
      ("--frames", "0"),
      ("--camera", "sideways"),
      ("--start", "-1"),
      ("--start", "9223372036854775807"),
    )

    refused = run_command("{option} {value}")
    expect refused.exit_code == 2 and refused.stdout == "" and refused.stderr.contains(option)
  })
}

test "a folder that can't be made is reported" with scenarios {
  with_tool(() => {
    failed = run_command("--out taken")
    expect failed.exit_code == 1 and failed.stderr.starts_with("hippos: \"taken\"")
  })
}

test "a route reaches the frames, and one with no stops changes nothing" with scenarios {
  with_tool(() => {
    (plan, has_stops) = each(("wake 0 0\n", true), ("# no stops yet\n\n", false))
    write_file("route.txt", plan)
    expect run_command("--route route.txt --out a --width 50 --start 70 --frames 1")
      == CommandResult {}
    frame = read_file_bytes("a/00070.ppm") else panic("the frame is missing")
    expect frame == frame_of(1, :story, 70, 50, plan)
    expect (frame != frame_of(1, :story, 70, 50)) == has_stops
  })
}

test "a route that's wrong or can't be read is named, and nothing is printed or saved"
    with scenarios {
  with_tool(() => {
    write_file("route.txt", "# the east shore\nclean 959 288\nclean 960 288\n")
    (file, named) = each(("route.txt", "line 3"), ("missing.txt", "missing.txt"))
    output = each("", "--out a")
    refused = run_command("--route {file} --frames 1 --width 16 {output}")
    expect refused.exit_code == 2 and refused.stdout == "" and refused.stderr.contains(named)
    expect read_file_bytes("a/00000.ppm") is none
  })
}
