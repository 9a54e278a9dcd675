// These tests run the real main on a simulated machine. They're grouped by option, and each
// group ends with what's refused.
import server/scenarios { CommandResult, read_file_bytes, run_command, write_file }
import ./film { film_at }

with scenarios

fn with_tool(scene: fn()) {
  scenarios.run(main, autostart: false, files: [("taken", "")], scene)
}

// Expects `--diary` to succeed with these options and any route. Returns all that it printed, but
// for the last line end.
fn diary_of(options: Str, plan: Str? = none) -> Text {
  var lines = ""
  with_tool(() => {
    told = run_command("--diary {route_option(plan)} {options}")
    lines = told.stdout.trim_suffix("\n")
    expect told == CommandResult { stdout: if lines.is_empty() { "" } else { "{lines}\n" } }
  })

  lines
}

// Expects these options and any route to be refused by a message that contains `named`. Whichever
// output was asked for, nothing may be printed or saved.
fn check_refused(options: Str, named: Str, plan: Str? = none) {
  with_tool(() => {
    for output in ["", "--out a", "--diary"] {
      refused = run_command("{output} {route_option(plan)} {options}")
      expect refused.exit_code == 2 and refused.stdout == "" and refused.stderr.contains(named)
      expect read_file_bytes("a/00000.ppm") is none
    }
  })
}

// Saves the route, if there is one, and returns the option that names it.
fn route_option(plan: Str?) -> Text {
  text = plan else return ""
  write_file("route.txt", text)
  "--route route.txt"
}

// --out

test "frames are saved under their numbers, and are the same wherever the run starts" {
  with_tool(() => {
    expect run_command("--out a/b --width 50 --start 70 --frames 3") == CommandResult {}
    expect run_command("--out c --width 50 --start 72 --frames 1") == CommandResult {}
    expect run_command("--out d --width 50 --start 72 --frames 1 --seed 2") == CommandResult {}

    frame = read_file_bytes("a/b/00072.ppm") else panic("the last frame is missing")
    expect frame.starts_with("P6\n50 30\n255\n") and frame.size == 13 + 50 * 30 * 3
    expect read_file_bytes("a/b/00069.ppm") is none and read_file_bytes("a/b/00073.ppm") is none
    expect read_file_bytes("a/b/00070.ppm") is some(earlier) and earlier != frame
    expect read_file_bytes("c/00072.ppm") == frame
    expect read_file_bytes("d/00072.ppm") is some(other_lake) and other_lake != frame
  })
}

test "frames are never printed to a terminal, but can be saved from one" {
  with_tool(() => {
    refused = run_command("--width 16 --frames 1", has_terminal: true)
    expect refused.exit_code == 2
    shown = refused.stdout + refused.stderr
    expect shown.contains("give --out a folder") and not shown.contains("P6")

    expect run_command("--width 16 --frames 1 --out a", has_terminal: true) == CommandResult {}
    expect read_file_bytes("a/00000.ppm") is not none
  })
}

test "a folder that can't be made is reported" {
  with_tool(() => {
    failed = run_command(each("--out taken", "--out taken --frames 1 --width 16"))
    expect failed.exit_code == 1 and failed.stdout == ""
    expect failed.stderr.starts_with("hippos: \"taken\"")
  })
}

// --start and --frames

test "--start only hides earlier lines, even on the frame of a line" {
  with_tool(() => {
    write_file("route.txt", "wake 100 288\nclean 480 288\n")
    (start, line) = each((64, "64 done 1\n"), (65, ""), (163, "163 circles 412 309\n"), (164, ""))
    expect run_command("--diary --route route.txt --seed 7 --start {start} --frames 1")
      == CommandResult { stdout: line }
  })
}

test "a diary from --start, on a route with no stops" {
  expect diary_of("--start 184 --frames 94", "# no stops yet\n\n") == """
    184 still 801
    214 yawn 513 316
    229 tooth 4 513 316
    273 tooth 1 376 134
    276 tooth 2 376 134
    277 circles 428 185
    """
}

test "the diary of frames in which nothing is told is empty" {
  expect diary_of("--start 74 --frames 110") == ""
}

test "a wrong --frames or --start is refused" {
  check_refused("--frames 0", "--frames")
  check_refused("--start {each("-1", "9223372036854775807")}", "--start")
  check_refused("--start 9223372036854775807 --frames 1", "--start")
}

// --seed

test "each file holds the frame of its number, on the lake that was asked for" {
  with_tool(() => {
    expect run_command("--out a --width 16 --frames 2 --seed -7") == CommandResult {}
    expect read_file_bytes("a/00000.ppm") == film_at(0, :story, seed: -7).frame(16)
    expect read_file_bytes("a/00001.ppm") == film_at(1, :story, seed: -7).frame(16)
  })
}

// --camera and --width

test "each camera gives its own view, and the story is the default" {
  with_tool(() => {
    // By frame 40 the story has begun to lean in, so the three views all differ.
    var frames = List<List<u8>>()
    for option in ["--camera wide", "--camera close", "--camera story", ""] {
      expect run_command("--out a --width 50 --start 40 --frames 1 {option}") == CommandResult {}
      frames.push(read_file_bytes("a/00040.ppm") else panic("the frame is missing"))
    }

    styles: List<camera.Style> = [:wide, :close, :story, :story]
    expect frames == styles.map(style => film_at(40, style).frame(50))
    expect Set.of(frames).size == 3
  })
}

test "a diary beside saved frames, whose places ignore the camera and the width" {
  plan = "wake 100 288\nclean 480 288\nclean 700 200\n"
  expect diary_of("--seed 7 --frames 320 --camera close --width 16 --out frames", plan) == """
    52 yawn 104 282
    64 done 1
    159 tooth 1 480 288
    162 tooth 2 480 288
    163 circles 412 309
    165 tooth 3 480 288
    201 tooth 4 480 288
    201 done 2
    243 tooth 1 708 200
    246 tooth 2 708 200
    249 tooth 3 708 200
    283 tooth 4 708 200
    283 done 3
    317 tooth 1 573 393
    """
}

test "the diary beside close frames of a hippo that's crowded against her boat" {
  expect diary_of("--seed 141 --start 44 --frames 10 --camera close --out frames")
    == "52 yawn 505 285"
}

test "a wrong --width or --camera is refused" {
  check_refused("--width {each("15", "16385", "wide")}", "--width")
  check_refused("--camera sideways", "--camera")
}

// --diary, through which the other groups also read the night

test "the default night's diary" {
  expect diary_of("") == """
    52 yawn 513 316
    67 tooth 1 513 316
    70 tooth 2 513 316
    73 tooth 3 513 316
    184 still 801
    214 yawn 513 316
    229 tooth 4 513 316
    273 tooth 1 376 134
    276 tooth 2 376 134
    277 circles 428 185
    279 tooth 3 376 134
    313 tooth 4 376 134
    355 tooth 1 553 290
    358 tooth 2 553 290
    361 tooth 3 553 290
    396 tooth 4 553 290
    435 tooth 1 327 359
    438 tooth 2 327 359
    441 tooth 3 327 359
    481 tooth 4 327 359
    519 tooth 1 556 271
    522 tooth 2 556 271
    525 tooth 3 556 271
    567 tooth 4 556 271
    650 still 7931
    680 yawn 493 486
    695 tooth 1 493 486
    698 tooth 2 493 486
    701 tooth 3 493 486
    """
}

test "the diary may go to a terminal, and changes no frame that's saved" {
  with_tool(() => {
    told = run_command("--diary --start 52 --frames 1", has_terminal: true)
    expect told.exit_code == 0 and told.stdout.trim() == "52 yawn 513 316"

    expect run_command("--diary --start 52 --frames 2 --width 50 --out a")
      == CommandResult { stdout: "52 yawn 513 316\n" }
    expect read_file_bytes("a/00052.ppm") == film_at(52, :story).frame(50)
    expect read_file_bytes("a/00053.ppm") == film_at(53, :story).frame(50)
  })
}

// --route

test "a route reaches the frames, and one with no stops changes nothing" {
  with_tool(() => {
    (plan, has_stops) = each(("wake 0 0\n", true), ("# no stops yet\n\n", false))
    write_file("route.txt", plan)
    expect run_command("--route route.txt --out a --width 50 --start 70 --frames 1")
      == CommandResult {}
    frame = read_file_bytes("a/00070.ppm") else panic("the frame is missing")
    expect frame == film_at(70, :story, plan: plan).frame(50)
    expect (frame != film_at(70, :story).frame(50)) == has_stops
  })
}

test "the diary of three wake stops, two of them at the shore" {
  plan = "# rings only\r\nwake 480 288\r\n\r\n  wake\t0 0\r\nwake 959 575"
  expect diary_of("--frames 563", plan) == """
    50 yawn 480 288
    62 done 1
    187 still 801
    217 yawn 88 105
    229 done 2
    454 still 801
    484 yawn 874 464
    496 done 3
    558 tooth 1 657 363
    561 tooth 2 657 363
    562 circles 738 357
    """
}

test "the diary of a route that names hippos twice running" {
  plan = "clean 480 288\nclean 480 288\nwake 200 200\nclean 200 200\n"
  expect diary_of("--frames 680", plan) == """
    50 yawn 480 288
    65 tooth 1 480 288
    68 tooth 2 480 288
    71 tooth 3 480 288
    177 still 801
    207 yawn 480 288
    222 tooth 4 480 288
    222 done 1
    225 tooth 1 480 288
    228 tooth 2 480 288
    327 still 801
    357 yawn 480 288
    372 tooth 3 480 288
    375 tooth 4 480 288
    375 done 2
    478 still 801
    508 yawn 203 205
    520 done 3
    523 tooth 1 203 205
    526 tooth 2 203 205
    529 tooth 3 203 205
    """
}

test "the diary of a stop that's equally near to two hippos" {
  expect diary_of("--frames 70", "clean 507 286\n") == """
    54 yawn 518 284
    69 tooth 1 518 284
    """
}

test "just the frames that were asked for are saved while she turns on the spot" {
  with_tool(() => {
    night = "{route_option("wake 293 193\nwake 283 211\n")} --seed 15 --drowse 2"
    frames = "--start 28 --frames 20 --camera close --width 48 --out frames"
    expect run_command("--diary {night} {frames}") == CommandResult { stdout: "30 done 1\n" }
    for number in 27..=48 {
      saved = read_file_bytes("frames/000{number}.ppm")
      expect (saved is not none) == (28 <= number <= 47)
      if saved is some(frame) {
        expect frame.starts_with("P6\n48 28\n255\n") and frame.size == 13 + 48 * 28 * 3
      }
    }
  })
}

test "a route may begin with a byte-order mark, and its numbers with zeros" {
  expect diary_of("--seed -7 --frames 130", "\u{feff}clean 0300 007\n") == """
    63 yawn 302 40
    78 tooth 1 302 40
    81 tooth 2 302 40
    84 tooth 3 302 40
    """
}

test "a route whose lines end in CR alone keeps the stops after its comment" {
  expect diary_of("--frames 200", "# Start a wave\rwake 100 288\rclean 480 288\r") == """
    52 yawn 94 291
    64 done 1
    158 tooth 1 480 288
    161 tooth 2 480 288
    164 tooth 3 480 288
    165 circles 392 233
    198 tooth 4 480 288
    198 done 2
    """
}

test "a CR alone parts two stops, and the last needs no line end" {
  expect diary_of("--frames 160", "wake 480 288\rclean 400 250") == """
    50 yawn 480 288
    62 done 1
    85 tooth 1 400 258
    88 tooth 2 400 258
    91 tooth 3 400 258
    92 circles 490 269
    125 tooth 4 400 258
    125 done 2
    """
}

test "a CR alone ends a comment among lines that end in LF and CR LF" {
  expect diary_of("--frames 260", "wake 100 288\n# then the east\rclean 700 200\r\n") == """
    52 yawn 94 291
    64 done 1
    216 tooth 1 704 199
    219 tooth 2 704 199
    220 circles 629 168
    222 tooth 3 704 199
    256 tooth 4 704 199
    256 done 2
    """
}

test "a route's lines may end in CR CR LF" {
  expect diary_of("--frames 230", "wake 480 288\r\r\nwake 0 0\r\r\n") == """
    50 yawn 480 288
    62 done 1
    187 still 801
    217 yawn 88 105
    229 done 2
    """
}

test "a route that's wrong or can't be read is refused" {
  plan = "# the east shore\nclean 959 288\nclean 960 288\n"
  check_refused("--frames 60 --width 16", "line 3", plan)
  check_refused("", "line 3", "wake 100 288\n\nclean 480 288 # the middle\n")
  check_refused("--route missing.txt --frames 60 --width 16", "missing.txt")
}

test "an error's line number counts CR LF as one line end, and CR CR or LF CR as two" {
  check_refused("", "line 4 ", "# the east shore\r\nwake 959 288\r\rclean 960 288\r")
  check_refused("", "line 4 ", "# one\n\r# three\rsleep 1 2\n")
}

// --drowse

test "--drowse reaches the frames, and 30 changes nothing" {
  with_tool(() => {
    drowse = each(0, 30, 120)
    expect run_command("--drowse {drowse} --out a --width 50 --start 45 --frames 1")
      == CommandResult {}
    frame = read_file_bytes("a/00045.ppm") else panic("the frame is missing")
    expect frame == film_at(45, :story, drowse: drowse).frame(50)
    expect (frame == film_at(45, :story).frame(50)) == (drowse == 30)
  })
}

test "the diary of no drowse, where she yawns as the lake falls still" {
  expect diary_of("--drowse 0 --frames 230") == """
    22 yawn 513 316
    37 tooth 1 513 316
    40 tooth 2 513 316
    43 tooth 3 513 316
    154 still 801
    154 yawn 513 316
    169 tooth 4 513 316
    209 tooth 1 376 134
    212 tooth 2 376 134
    213 circles 428 185
    215 tooth 3 376 134
    """
}

test "with no drowse, her wait gives way to her patient's rest" {
  set_time_limit(120s)
  expect diary_of("--seed 2 --drowse 0 --start 3820 --frames 6") == """
    3822 still 7960
    3824 yawn 475 191
    """
}

test "with no drowse, she holds her yawn at each shore until her patient could catch it" {
  expect diary_of("--drowse 0 --frames 540", "wake 0 288\nwake 959 288\nwake 0 288\n") == """
    30 yawn 26 275
    42 done 1
    274 still 801
    276 yawn 933 274
    288 done 2
    521 still 801
    522 yawn 26 275
    534 done 3
    """
}

test "the diary of a drowse of one frame, at wake stops" {
  plan = "wake 480 288\nwake 480 288\nclean 400 250\n"
  expect diary_of("--drowse 1 --frames 420", plan) == """
    21 yawn 480 288
    33 done 1
    158 still 801
    159 yawn 480 288
    171 done 2
    194 tooth 1 400 258
    197 tooth 2 400 258
    200 tooth 3 400 258
    201 circles 490 269
    234 tooth 4 400 258
    234 done 3
    273 tooth 1 607 369
    276 tooth 2 607 369
    279 tooth 3 607 369
    314 tooth 4 607 369
    356 tooth 1 408 217
    359 tooth 2 408 217
    362 tooth 3 408 217
    403 tooth 4 408 217
    """
}

test "the diary of a short drowse" {
  expect diary_of("--drowse 6 --frames 260") == """
    28 yawn 513 316
    43 tooth 1 513 316
    46 tooth 2 513 316
    49 tooth 3 513 316
    160 still 801
    166 yawn 513 316
    181 tooth 4 513 316
    221 tooth 1 376 134
    224 tooth 2 376 134
    225 circles 428 185
    227 tooth 3 376 134
    """
}

test "the diary of a drowse on another lake, from --start" {
  plan = "wake 100 288\nclean 480 288\n"
  expect diary_of("--drowse 12 --frames 200 --seed 7 --start 40", plan) == """
    46 done 1
    141 tooth 1 480 288
    144 tooth 2 480 288
    145 circles 412 309
    147 tooth 3 480 288
    183 tooth 4 480 288
    183 done 2
    229 tooth 1 535 82
    232 tooth 2 535 82
    235 tooth 3 535 82
    """
}

test "the diary of a drowse of 30 is the default night's" {
  expect diary_of("--drowse 30 --frames 230") == """
    52 yawn 513 316
    67 tooth 1 513 316
    70 tooth 2 513 316
    73 tooth 3 513 316
    184 still 801
    214 yawn 513 316
    229 tooth 4 513 316
    """
}

test "the diary of the longest drowse, beside saved frames" {
  expect diary_of("--drowse 120 --frames 420 --width 16 --out frames") == """
    142 yawn 513 316
    157 tooth 1 513 316
    160 tooth 2 513 316
    163 tooth 3 513 316
    274 still 801
    394 yawn 513 316
    409 tooth 4 513 316
    """
}

test "a wrong --drowse is refused" {
  value = each("121", "2.5", "-1", "long", "99999999999999999999", "")
  check_refused("--width 16 --drowse {value}", "--drowse")
}
