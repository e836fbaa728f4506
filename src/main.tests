// These tests run the real main, and the real C code, on a simulated machine.
import file_details
import tasks
import server/scenarios { CommandResult, check_all_or_nothing, check_concurrent }
import server/scenarios { read_file, read_file_bytes, run_command, write_file }
import ./legacy
import ./model_ramp

pub const triangle = "points 3\nlimit 100\ncolor blue\n07:00 0\n12:00 90\n19:00 0\n"
pub const steady = "points 1\nlimit 90\ncolor blue\n12:00 100\ncolor white\n12:00 50\n"
pub const yesterday = "RL, and the rest of yesterday's schedule"

pub const two_colors = """
  points 4
  limit 200
  color blue
  08:00 0
  10:00 80
  18:00 80
  20:00 0
  color white
  08:00 0
  10:00 40
  18:00 30
  20:00 0
  """

// The longest ramps are drawn in ramp.tests, and run by test/ramp.sh.
pub type FewWeeks = Int where 1 <= it <= 5

pub fn with_tool(scene: fn()) {
  files: List<(Str, [u8])> = [("triangle", triangle), ("steady", steady), ("out", yesterday)]
  scenarios.run(main, autostart: false, files: files, scene)
}

pub fn expect_report(text: Str, expected: Str, options: Str = "") {
  with_tool(() => {
    write_file("design", text)
    expect run_command("design out {options}") == CommandResult { stdout: expected }
  })
}

pub fn saved_at(name: Str) -> List<u8> { read_file_bytes("./{name}") else panic("it was written") }

fn link(name: Path, to: Path) {
  scenarios.main_host().edit_disk(disk => {
    with Fs, Disk, FileInfo, FileControl = edit disk { file_details.make_symlink(to, name) }
  })
}

fn set_mode(name: Path, mode: Int) {
  scenarios.main_host().edit_disk(disk => {
    with Fs, Disk, FileInfo, FileControl = edit disk { file_details.chmod(name, mode) }
  })
}

test "a run that fails says why, and leaves the files alone" with scenarios {
  with_tool(() => {
    write_file("typo", "points 3\nlimit 100\ncolor blue\n25:00 0\n")
    write_file("empty", "")
    (arguments, exit_code, message) = each(
      ("typo out", u8(1), "line 4: a time must be from 00:00 to 23:59"),
      ("empty out", u8(1), "there's no points line, such as: points 12"),
      ("missing out", u8(2), `"missing": no such file or folder`),
      ("typo steady", u8(1), "line 4: a time must be from 00:00 to 23:59"),
      ("triangle ./triangle", u8(2), "the schedule would overwrite the design"),
      ("triangle nowhere/out", u8(3), `"nowhere/out": no such file or folder`),
    )
    expect run_command(arguments) == CommandResult { exit_code, stderr: "reefpack: {message}\n" }
    expect read_file("out") == yesterday and read_file("triangle") == triangle
  })
}

const not_a_schedule = "reefpack: the SCHEDULE file isn't a schedule, so it wasn't replaced\n"

test "another design that's given as SCHEDULE is left, and still packs" with scenarios {
  expected = """
    The schedule uses 3 of 3 points, in 18 bytes.

    time    blue
    08:00   0.0%
    13:00  60.0%
    18:00   0.0%

                                  old packer  new packer
    worst error                        45.0%        0.0%
      in                                blue           -
      at                               13:00           -
    mean error                        10.50%       0.00%
    minutes of light in darkness         359           0
    highest combined brightness        24.0%       60.0%

    """
  with_tool(() => {
    write_file("summer.txt", "points 3\nlimit 100\ncolor blue\n06:00 0\n13:00 90\n21:00 0\n")
    write_file("winter.txt", "points 3\nlimit 100\ncolor blue\n08:00 0\n13:00 60\n18:00 0\n")
    expect run_command("summer.txt winter.txt")
      == CommandResult { exit_code: 2, stderr: not_a_schedule }
    expect run_command("winter.txt schedule.bin") == CommandResult { stdout: expected }
  })
}

// Few letters, so that a drawn file often begins as a schedule does, or nearly.
table Letter | byte: u8 {
  upper_r    | 'R'
  upper_l    | 'L'
  lower_l    | 'l'
  zero       | 0
}

test "any file is replaced if it's empty or begins with RL, and otherwise left" (
  letters: List<Letter>,
  by_minute: Bool,
) with scenarios {
  set_time_limit(120s)
  contents = letters.map(letter => letter.byte)
  with_tool(() => {
    write_file("mine", contents)
    ran = run_command(if by_minute { "triangle mine --minutes" } else { "triangle mine" })
    left = read_file_bytes("mine") else panic("it's always there")
    if contents.is_empty() or contents.starts_with("RL") {
      expect ran.exit_code == 0 and legacy.play(left) == design.parse(triangle).curves
    } else {
      expect ran == CommandResult { exit_code: 2, stderr: not_a_schedule } and left == contents
    }
  })
}

test "a file that can be written but not read is left" with scenarios {
  with_tool(() => {
    set_mode("out", 0o200)
    expect run_command("triangle out")
      == CommandResult { exit_code: 3, stderr: "reefpack: \"out\": access is denied\n" }
    expect read_file("out") == yesterday
  })
}

test "it explains how to run it" with scenarios {
  with_tool(() => {
    help = run_command("--help").stdout
    expect help.contains("usage") and help.contains("--floor PERCENT")
    expect run_command("triangle").exit_code == 2
  })
}

test "whatever fails, the schedule is the old one or the new one" with scenarios {
  with_tool(() => check_all_or_nothing("triangle out"))
}

test "two runs at once act as if one ran after the other" with scenarios {
  with_tool(() => check_concurrent("triangle out", "steady out"))
}

test "a ramp replaces an empty file, and leaves notes in the next week's place" with scenarios {
  weeks = each(1..=4)
  options = "--acclimate 50 --weeks {weeks} {each("", "--floor 5")}"
  with_tool(() => {
    write_file("new.week1", "")
    write_file("new.week{weeks + 1}", "notes on a later week\n")
    stdout = run_command("triangle clean {options}").stdout
    expect run_command("triangle new {options}") == CommandResult { stdout }
    expect saved_at("new.week1") == saved_at("clean.week1")
    expect read_file("new.week{weeks + 1}") == "notes on a later week\n"
  })
}

test "the first file that's refused is reported, and none is written" with scenarios {
  overwrites = "reefpack: the schedule would overwrite the design\n"
  week_two = "reefpack: the file for week 2 isn't a schedule, so nothing was written\n"
  (source, others, stderr) = each(
    ("triangle", "out.week2", week_two),
    ("triangle", "out.week2 out.week4", week_two),
    ("triangle", "out out.week1", not_a_schedule),
    ("out.week3", "", overwrites),
    ("out.week3", "out.week4", overwrites),
    ("out.week3", "out.week2", week_two),
    ("out", "out.week1", overwrites),
  )
  names = ["out", "out.week1", "out.week2", "out.week3", "out.week4"]
  with_tool(() => {
    write_file("./{source}", two_colors)
    for name in others.words() { write_file("./{name}", steady) }
    before = names.map(name => read_file("./{name}"))
    expect run_command("{source} out --acclimate 50 --weeks 4")
      == CommandResult { exit_code: 2, stderr }
    expect names.map(name => read_file("./{name}")) == before
  })
}

test "a design that's named like a week's file is read like any other" with scenarios {
  with_tool(() => {
    expect run_command("reef.bin.week1 other.bin") == CommandResult {
      exit_code: 2,
      stderr: "reefpack: \"reef.bin.week1\": no such file or folder\n",
    }
  })
}

test "a week's file that's a link counts as the file that it leads to" with scenarios {
  with_tool(() => {
    link("out.week1", to: "card")
    link("out.week2", to: "steady")
    expect run_command("steady out --acclimate 50 --weeks 2") == CommandResult {
      exit_code: 2,
      stderr: "reefpack: the schedule would overwrite the design\n",
    }

    expect run_command("triangle out --acclimate 50 --weeks 2").exit_code == 2
    expect read_file("card") is none and read_file("steady") == steady

    expect run_command("triangle out --acclimate 50 --weeks 1").exit_code == 0
    expect legacy.play(saved_at("card"))[0][720] == 450
  })
}

test "two files that a link makes one are refused, even if it isn't there yet" with scenarios {
  (name, target) = each(("new", "new.week2"), ("new.week2", "new"), ("new.week1", "new.week2"))
  contents: Str? = each(none, yesterday)
  with_tool(() => {
    if contents is some(text) { write_file("./{target}", text) }
    link("./{name}", to: system.any_path(target))
    message = "the file for week 2 is also another of this run's files, so nothing was written"
    expect run_command("triangle new --acclimate 50 --weeks 3")
      == CommandResult { exit_code: 2, stderr: "reefpack: {message}\n" }
    expect read_file("./{target}") == contents and read_file("new.week3") is none
  })
}

const bright_blue = "points 4\nlimit 200\ncolor blue\n08:00 0\n10:00 80\n17:00 80\n19:00 0\n"
const low_blue = "points 4\nlimit 30\ncolor blue\n08:00 0\n10:00 30\n17:00 30\n19:00 0\n"

fn left_over(week: Int) -> CommandResult {
  message = "the file for week {week} is left from an earlier run, so nothing was written"
  CommandResult { exit_code: 2, stderr: "reefpack: {message}\n" }
}

test "a shorter ramp is refused over a longer one's files, and one as long replaces them"
    with scenarios {
  bright = """
    The schedule uses 4 of 4 points, in 22 bytes.

    time    blue
    08:00   0.0%
    10:00  80.0%
    17:00  80.0%
    19:00   0.0%

                                  old packer  new packer
    worst error                        33.4%        0.0%
      in                                blue           -
      at                               17:00           -
    mean error                        11.67%       0.00%
    minutes of light in darkness         420           0
    highest combined brightness        80.0%       80.0%

    week  share  daily light  highest  worst error
    1       50%        49.9%    40.0%         0.0%
    2       62%        61.9%    49.6%         0.1%
    3       75%        75.0%    60.0%         0.1%
    4       87%        86.9%    69.6%         0.1%
    full   100%       100.0%    80.0%         0.0%

    """
  low = """
    The schedule uses 4 of 4 points, in 22 bytes.

    time    blue
    08:00   0.0%
    10:00  30.0%
    17:00  30.0%
    19:00   0.0%

                                  old packer  new packer
    worst error                        12.5%        0.0%
      in                                blue           -
      at                               16:58           -
    mean error                         4.38%       0.00%
    minutes of light in darkness         417           0
    highest combined brightness        30.0%       30.0%

    week  share  daily light  highest  worst error
    1       50%        49.9%    15.0%         0.0%
    2       62%        61.9%    18.6%         0.1%
    3       75%        74.9%    22.5%         0.1%
    4       87%        86.9%    26.1%         0.1%
    full   100%       100.0%    30.0%         0.0%

    """
  names = ["reef.bin", "reef.bin.week1", "reef.bin.week2", "reef.bin.week3", "reef.bin.week4"]
  with_tool(() => {
    write_file("bright.txt", bright_blue)
    write_file("low.txt", low_blue)
    expect run_command("bright.txt reef.bin --acclimate 50 --weeks 4")
      == CommandResult { stdout: bright }

    before = names.map(name => saved_at(name))
    expect run_command("low.txt reef.bin --acclimate 50 --weeks 2") == left_over(3)
    expect names.map(name => saved_at(name)) == before

    expect run_command("low.txt reef.bin --acclimate 50 --weeks 4") == CommandResult { stdout: low }
  })
}

test "a leftover week is found past other files and gaps, but only by a ramp" with scenarios {
  with_tool(() => {
    write_file("low.txt", low_blue)
    write_file("reef.bin.week3", "")
    write_file("reef.bin.week4", "notes on week 4\n")
    write_file("reef.bin.week52", "RL")
    expect run_command("low.txt reef.bin --acclimate 50 --weeks 2 --minutes") == left_over(52)
    expect run_command("low.txt reef.bin").exit_code == 0
  })
}

type Stray =
  | schedule
  | link_to_schedule
  | unreadable
  | text(List<Letter>)
  | folder
  | link_to_design
  | dangling_link
  | link_to_itself

fn Stray.put(self, name: Str) {
  path = system.any_path(name)
  match self {
    :schedule => write_file(name, yesterday)
    :link_to_schedule => link(path, to: "out")
    :unreadable => {
      write_file(name, "notes")
      set_mode(path, 0o200)
    }
    :text(letters) => write_file(name, letters.map(letter => letter.byte))
    :folder => write_file("{name}/inside", yesterday)
    :link_to_design => link(path, to: "triangle")
    :dangling_link => link(path, to: "nowhere")
    :link_to_itself => link(path, to: path)
  }
}

// How a ramp ends if this is in a later week's place, unless it's ignored.
fn Stray.refusal(self, week: Int) -> CommandResult? {
  match self {
    :schedule | :link_to_schedule => left_over(week)
    :text(letters) if letters.first_items(2) == [:upper_r, :upper_l] => left_over(week)
    :unreadable => CommandResult {
      exit_code: 3,
      stderr: "reefpack: \"./out.week{week}\": access is denied\n",
    }
    :text(_) | :folder | :link_to_design | :dangling_link | :link_to_itself => none
  }
}

test "any ramp succeeds just if no later week's file may be a schedule" (
  weeks: FewWeeks,
  next: Stray?,
  others: List<(model_ramp.Weeks, Stray)>,
) with scenarios {
  set_time_limit(120s)
  var strays = others.first_items(4).filter(((week, _)) => week > weeks)
  if next is some(stray) { strays.push((weeks + 1, stray)) }
  strays.sort_by(((week, _)) => week)
  strays.dedup_by(((week, _)) => week)
  with_tool(() => {
    for (week, stray) in strays { stray.put("out.week{week}") }
    ran = run_command("triangle out --acclimate 50 --weeks {weeks}")
    if strays.filter_map(((week, stray)) => stray.refusal(week)).first() is some(refusal) {
      expect ran == refusal and read_file("out") == yesterday and read_file("out.week1") is none
    } else {
      expect ran.exit_code == 0 and ran.stderr == ""
    }
  })
}

test "a leftover week is reported after every other refusal" with scenarios {
  with_tool(() => {
    command = "triangle out --acclimate 50 --weeks 2"
    write_file("out.week3", yesterday)
    link("out.week1", to: "out")
    expect run_command(command).stderr.contains("week 1 is also another of this run's files")
    write_file("out.week2", steady)
    expect run_command(command).stderr.contains("week 2 isn't a schedule")
  })
}

test "a failed write stops the run, after the earlier weeks and before SCHEDULE" with scenarios {
  with_tool(() => {
    write_file("out.week2", yesterday)
    set_mode("out.week2", 0o400)
    expect run_command("triangle out --acclimate 50 --weeks 3")
      == CommandResult { exit_code: 3, stderr: "reefpack: \"./out.week2\": access is denied\n" }
    expect legacy.play(saved_at("out.week1"))[0][720] == 450
    expect read_file("out.week2") == yesterday and read_file("out.week3") is none
    expect read_file("out") == yesterday
  })
}

const ramp_suffixes: List<Text> = [".week1", ".week2", ""]

// A two-week ramp's files, in the order in which they're written.
fn ramp_at(name: Str) -> List<List<u8>> { ramp_suffixes.map(suffix => saved_at("{name}{suffix}")) }

test "whatever fails, each file of a ramp is whole, and they're replaced in order" with scenarios {
  set_time_limit(120s)
  with_tool(() => {
    expect run_command("triangle wanted --acclimate 50 --weeks 2").exit_code == 0
    for suffix in ramp_suffixes { write_file("./out{suffix}", yesterday) }
    ran = simulate(() => run_command("triangle out --acclimate 50 --weeks 2"))

    (found, wanted) = (ramp_at("out"), ramp_at("wanted"))
    done = found.count(contents => contents != yesterday.bytes)
    expect found[..done] == wanted[..done]
    expect done == 3 or (ran.exit_code != 0 and ran.stdout == "")
  })
}

test "two ramps at once leave each file whole, from one or the other" with scenarios {
  set_time_limit(120s)
  designs = ["triangle", "steady"]
  with_tool(() => {
    for name in designs {
      expect run_command("{name} {name}.bin --acclimate 50 --weeks 2").exit_code == 0
    }

    runs = simulate(only: [], () => tasks.map_index(2, index => {
      run_command("{designs[index]} out --acclimate 50 --weeks 2")
    }))

    expect runs.all(ran => ran.exit_code == 0)
    for index, contents in ramp_at("out") {
      expect designs.any(name => ramp_at("{name}.bin")[index] == contents)
    }
  })
}

test "a ramp and a plain run at once act as if one ran after the other" with scenarios {
  set_time_limit(120s)
  with_tool(() => check_concurrent("triangle out --acclimate 50 --weeks 2", "steady out"))
}
