// These tests run the real main on a simulated machine.
import server/scenarios { CommandResult, read_file_bytes, run_command }

fn with_tool(scene: fn()) {
  scenarios.run(main, autostart: false, files: [("taken", "")], scene)
}

test "frames are saved under their numbers, and are the same wherever the run starts"
    with scenarios {
  with_tool(() => {
    expect run_command("--out a/b --width 50 --start 70 --frames 3") == CommandResult {}
    expect run_command("--out c --width 50 --start 72 --frames 1") == CommandResult {}
    expect run_command("--out d --width 50 --start 72 --frames 1 --seed 2") == CommandResult {}

    frame = read_file_bytes("a/b/00072.ppm") else panic("the last frame is missing")
    expect frame.starts_with("P6\n50 30\n255\n") and frame.size == 13 + 50 * 30 * 3
    expect read_file_bytes("a/b/00069.ppm") is none and read_file_bytes("a/b/00073.ppm") is none
    expect read_file_bytes("a/b/00070.ppm") is some(earlier) and earlier != frame
    expect read_file_bytes("c/00072.ppm") == frame
    expect read_file_bytes("d/00072.ppm") is some(other_lake) and other_lake != frame
  })
}

test "a value that's out of range is refused" with scenarios {
  with_tool(() => {
    (option, value) = each(
      ("--width", "15"),
      ("--width", "16385"),
      ("--width", "wide"),
      ("--frames", "0"),
      ("--camera", "sideways"),
      ("--start", "-1"),
      ("--start", "9223372036854775807"),
    )

    refused = run_command("{option} {value}")
    expect refused.exit_code == 2 and refused.stdout == "" and refused.stderr.contains(option)
  })
}

test "a folder that can't be made is reported" with scenarios {
  with_tool(() => {
    failed = run_command("--out taken")
    expect failed.exit_code == 1 and failed.stderr.starts_with("hippos: \"taken\"")
  })
}
