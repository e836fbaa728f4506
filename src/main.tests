// These tests run the real main, and the real C code, on a simulated machine. This file has what
// they share and the command's usage, and each other subject has a main_*.tests file.

import file_details
import server/scenarios { CommandResult, read_file, read_file_bytes, run_command, write_file }

pub const triangle = "points 3\nlimit 100\ncolor blue\n07:00 0\n12:00 90\n19:00 0\n"
pub const steady = "points 1\nlimit 90\ncolor blue\n12:00 100\ncolor white\n12:00 50\n"
pub const yesterday = "RL, and the rest of yesterday's schedule"

pub const two_colors = """
  points 4
  limit 200
  color blue
  08:00 0
  10:00 80
  18:00 80
  20:00 0
  color white
  08:00 0
  10:00 40
  18:00 30
  20:00 0
  """

// The longest ramps are drawn in ramp.tests, and run by test/ramp.sh.
pub type FewWeeks = Int where 1 <= it <= 5

// Few letters, so that a drawn file often begins as a schedule does, or nearly.
pub table Letter | byte: u8 {
  upper_r        | 'R'
  upper_l        | 'L'
  lower_l        | 'l'
  zero           | 0
}

pub fn with_tool(scene: fn()) {
  files: List<(Str, [u8])> = [("triangle", triangle), ("steady", steady), ("out", yesterday)]
  scenarios.run(main, autostart: false, files: files, scene)
}

pub fn expect_report(text: Str, expected: Str, options: Str = "") {
  with_tool(() => {
    write_file("design", text)
    expect run_command("design out {options}") == CommandResult { stdout: expected }
  })
}

pub fn saved_at(name: Str) -> List<u8> { read_file_bytes("./{name}") else panic("it was written") }

pub fn link(name: Path, to: Path) {
  scenarios.main_host().edit_disk(disk => {
    with Fs, Disk, FileInfo, FileControl = edit disk { file_details.make_symlink(to, name) }
  })
}

pub fn set_mode(name: Path, mode: Int) {
  scenarios.main_host().edit_disk(disk => {
    with Fs, Disk, FileInfo, FileControl = edit disk { file_details.chmod(name, mode) }
  })
}

test "it explains how to run it" with scenarios {
  with_tool(() => {
    help = run_command("--help").stdout
    expect help.contains("usage") and help.contains("--floor PERCENT")
    expect run_command("triangle").exit_code == 2
  })
}

test "a run that fails says why, and leaves the files alone" with scenarios {
  with_tool(() => {
    write_file("typo", "points 3\nlimit 100\ncolor blue\n25:00 0\n")
    write_file("empty", "")
    (arguments, exit_code, message) = each(
      ("typo out", u8(1), "line 4: a time must be from 00:00 to 23:59"),
      ("empty out", u8(1), "there's no points line, such as: points 12"),
      ("missing out", u8(2), `"missing": no such file or folder`),
      ("typo steady", u8(1), "line 4: a time must be from 00:00 to 23:59"),
      ("triangle ./triangle", u8(2), "the schedule would overwrite the design"),
      ("triangle nowhere/out", u8(3), `"nowhere/out": no such file or folder`),
    )
    expect run_command(arguments) == CommandResult { exit_code, stderr: "reefpack: {message}\n" }
    expect read_file("out") == yesterday and read_file("triangle") == triangle
  })
}

test "a time that's out of order is reported with its line, and nothing is written" with scenarios {
  with_tool(() => {
    write_file(
      "design",
      "# my tank\npoints 4\nlimit 100\n\ncolor blue\n08:00 0\n12:00 50\n10:00 40\n",
    )
    stderr = "reefpack: line 8: a color's times must go once round the clock, in order\n"
    expect run_command("design new") == CommandResult { exit_code: 1, stderr }
    expect read_file("new") is none
  })
}
