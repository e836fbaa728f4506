// Runs the command over files that it may replace, and files that it has to leave.

import system
import server/scenarios { CommandResult, read_file, read_file_bytes, run_command, write_file }
import ./design
import ./legacy
import ./main { Letter, link, saved_at, set_mode, with_tool }
import ./main { steady, triangle, two_colors, yesterday }

const not_a_schedule = "reefpack: the SCHEDULE file isn't a schedule, so it wasn't replaced\n"

test "another design that's given as SCHEDULE is left, and still packs" with scenarios {
  expected = """
    The schedule uses 3 of 3 points, in 18 bytes.

    time    blue
    08:00   0.0%
    13:00  60.0%
    18:00   0.0%

                                  old packer  new packer
    worst error                        45.0%        0.0%
      in                                blue           -
      at                               13:00           -
    mean error                        10.50%       0.00%
    minutes of light in darkness         359           0
    highest combined brightness        24.0%       60.0%

    """
  with_tool(() => {
    write_file("summer.txt", "points 3\nlimit 100\ncolor blue\n06:00 0\n13:00 90\n21:00 0\n")
    write_file("winter.txt", "points 3\nlimit 100\ncolor blue\n08:00 0\n13:00 60\n18:00 0\n")
    expect run_command("summer.txt winter.txt")
      == CommandResult { exit_code: 2, stderr: not_a_schedule }
    expect run_command("winter.txt schedule.bin") == CommandResult { stdout: expected }
  })
}

test "any file is replaced if it's empty or begins with RL, and otherwise left" (
  letters: List<Letter>,
  by_minute: Bool,
) with scenarios {
  set_time_limit(120s)
  contents = letters.map(letter => letter.byte)
  with_tool(() => {
    write_file("mine", contents)
    ran = run_command(if by_minute { "triangle mine --minutes" } else { "triangle mine" })
    left = read_file_bytes("mine") else panic("it's always there")
    if contents.is_empty() or contents.starts_with("RL") {
      expect ran.exit_code == 0 and legacy.play(left) == design.parse(triangle).curves
    } else {
      expect ran == CommandResult { exit_code: 2, stderr: not_a_schedule } and left == contents
    }
  })
}

test "a file that can be written but not read is left" with scenarios {
  with_tool(() => {
    set_mode("out", 0o200)
    expect run_command("triangle out")
      == CommandResult { exit_code: 3, stderr: "reefpack: \"out\": access is denied\n" }
    expect read_file("out") == yesterday
  })
}

test "a ramp replaces an empty file, and leaves notes in the next week's place" with scenarios {
  weeks = each(1..=4)
  options = "--acclimate 50 --weeks {weeks} {each("", "--floor 5")}"
  with_tool(() => {
    write_file("new.week1", "")
    write_file("new.week{weeks + 1}", "notes on a later week\n")
    stdout = run_command("triangle clean {options}").stdout
    expect run_command("triangle new {options}") == CommandResult { stdout }
    expect saved_at("new.week1") == saved_at("clean.week1")
    expect read_file("new.week{weeks + 1}") == "notes on a later week\n"
  })
}

test "the first file that's refused is reported, and none is written" with scenarios {
  overwrites = "reefpack: the schedule would overwrite the design\n"
  week_two = "reefpack: the file for week 2 isn't a schedule, so nothing was written\n"
  (source, others, stderr) = each(
    ("triangle", "out.week2", week_two),
    ("triangle", "out.week2 out.week4", week_two),
    ("triangle", "out out.week1", not_a_schedule),
    ("out.week3", "", overwrites),
    ("out.week3", "out.week4", overwrites),
    ("out.week3", "out.week2", week_two),
    ("out", "out.week1", overwrites),
  )
  names = ["out", "out.week1", "out.week2", "out.week3", "out.week4"]
  with_tool(() => {
    write_file("./{source}", two_colors)
    for name in others.words() { write_file("./{name}", steady) }
    before = names.map(name => read_file("./{name}"))
    expect run_command("{source} out --acclimate 50 --weeks 4")
      == CommandResult { exit_code: 2, stderr }
    expect names.map(name => read_file("./{name}")) == before
  })
}

test "a design that's named like a week's file is read like any other" with scenarios {
  with_tool(() => {
    expect run_command("reef.bin.week1 other.bin") == CommandResult {
      exit_code: 2,
      stderr: "reefpack: \"reef.bin.week1\": no such file or folder\n",
    }
  })
}

test "a week's file that's a link counts as the file that it leads to" with scenarios {
  with_tool(() => {
    link("out.week1", to: "card")
    link("out.week2", to: "steady")
    expect run_command("steady out --acclimate 50 --weeks 2") == CommandResult {
      exit_code: 2,
      stderr: "reefpack: the schedule would overwrite the design\n",
    }

    expect run_command("triangle out --acclimate 50 --weeks 2").exit_code == 2
    expect read_file("card") is none and read_file("steady") == steady

    expect run_command("triangle out --acclimate 50 --weeks 1").exit_code == 0
    expect legacy.play(saved_at("card"))[0][720] == 450
  })
}

test "two files that a link makes one are refused, even if it isn't there yet" with scenarios {
  (name, target) = each(("new", "new.week2"), ("new.week2", "new"), ("new.week1", "new.week2"))
  contents: Str? = each(none, yesterday)
  with_tool(() => {
    if contents is some(text) { write_file("./{target}", text) }
    link("./{name}", to: system.any_path(target))
    message = "the file for week 2 is also another of this run's files, so nothing was written"
    expect run_command("triangle new --acclimate 50 --weeks 3")
      == CommandResult { exit_code: 2, stderr: "reefpack: {message}\n" }
    expect read_file("./{target}") == contents and read_file("new.week3") is none
  })
}
