// Runs a ramp with files in the later weeks' places.

import system
import server/scenarios { CommandResult, read_file, run_command, write_file }
import ./main { FewWeeks, Letter, link, saved_at, set_mode, steady, with_tool, yesterday }
import ./model_ramp

const bright_blue = "points 4\nlimit 200\ncolor blue\n08:00 0\n10:00 80\n17:00 80\n19:00 0\n"
const low_blue = "points 4\nlimit 30\ncolor blue\n08:00 0\n10:00 30\n17:00 30\n19:00 0\n"

fn left_over(week: Int) -> CommandResult {
  message = "the file for week {week} is left from an earlier run, so nothing was written"
  CommandResult { exit_code: 2, stderr: "reefpack: {message}\n" }
}

test "a shorter ramp is refused over a longer one's files, and one as long replaces them"
    with scenarios {
  bright = """
    The schedule uses 4 of 4 points, in 22 bytes.

    time    blue
    08:00   0.0%
    10:00  80.0%
    17:00  80.0%
    19:00   0.0%

                                  old packer  new packer
    worst error                        33.4%        0.0%
      in                                blue           -
      at                               17:00           -
    mean error                        11.67%       0.00%
    minutes of light in darkness         420           0
    highest combined brightness        80.0%       80.0%

    week  share  daily light  highest  worst error
    1       50%        49.9%    40.0%         0.0%
    2       62%        61.9%    49.6%         0.1%
    3       75%        75.0%    60.0%         0.1%
    4       87%        86.9%    69.6%         0.1%
    full   100%       100.0%    80.0%         0.0%

    """
  low = """
    The schedule uses 4 of 4 points, in 22 bytes.

    time    blue
    08:00   0.0%
    10:00  30.0%
    17:00  30.0%
    19:00   0.0%

                                  old packer  new packer
    worst error                        12.5%        0.0%
      in                                blue           -
      at                               16:58           -
    mean error                         4.38%       0.00%
    minutes of light in darkness         417           0
    highest combined brightness        30.0%       30.0%

    week  share  daily light  highest  worst error
    1       50%        49.9%    15.0%         0.0%
    2       62%        61.9%    18.6%         0.1%
    3       75%        74.9%    22.5%         0.1%
    4       87%        86.9%    26.1%         0.1%
    full   100%       100.0%    30.0%         0.0%

    """
  names = ["reef.bin", "reef.bin.week1", "reef.bin.week2", "reef.bin.week3", "reef.bin.week4"]
  with_tool(() => {
    write_file("bright.txt", bright_blue)
    write_file("low.txt", low_blue)
    expect run_command("bright.txt reef.bin --acclimate 50 --weeks 4")
      == CommandResult { stdout: bright }

    before = names.map(name => saved_at(name))
    expect run_command("low.txt reef.bin --acclimate 50 --weeks 2") == left_over(3)
    expect names.map(name => saved_at(name)) == before

    expect run_command("low.txt reef.bin --acclimate 50 --weeks 4") == CommandResult { stdout: low }
  })
}

test "a leftover week is found past other files and gaps, but only by a ramp" with scenarios {
  with_tool(() => {
    write_file("low.txt", low_blue)
    write_file("reef.bin.week3", "")
    write_file("reef.bin.week4", "notes on week 4\n")
    write_file("reef.bin.week52", "RL")
    expect run_command("low.txt reef.bin --acclimate 50 --weeks 2 --minutes") == left_over(52)
    expect run_command("low.txt reef.bin").exit_code == 0
  })
}

test "a run without --weeks leaves an old week's file as it is" with scenarios {
  text = """
    points 4  # the old board
    limit 150%

    color royal blue
    08:00 0
    09:00 60%
    17:00 60
    18:00 0
    """
  expected = """
    The schedule uses 4 of 4 points, in 22 bytes.

    time   royal blue
    08:00        0.0%
    09:00       60.0%
    17:00       60.0%
    18:00        0.0%

                                  old packer  new packer
    worst error                        50.0%        0.0%
      in                          royal blue           -
      at                               17:00           -
    mean error                         9.51%       0.00%
    minutes of light in darkness         120           0
    highest combined brightness        60.0%       60.0%

    """
  with_tool(() => {
    write_file("design", text)
    write_file("new.week3", "RL")
    expect run_command("design new") == CommandResult { stdout: expected }
    expect read_file("new.week3") == "RL"
  })
}

type Stray =
  | schedule
  | link_to_schedule
  | unreadable
  | text(List<Letter>)
  | folder
  | link_to_design
  | dangling_link
  | link_to_itself

fn Stray.put(self, name: Str) {
  path = system.any_path(name)
  match self {
    :schedule => write_file(name, yesterday)
    :link_to_schedule => link(path, to: "out")
    :unreadable => {
      write_file(name, "notes")
      set_mode(path, 0o200)
    }
    :text(letters) => write_file(name, letters.map(letter => letter.byte))
    :folder => write_file("{name}/inside", yesterday)
    :link_to_design => link(path, to: "triangle")
    :dangling_link => link(path, to: "nowhere")
    :link_to_itself => link(path, to: path)
  }
}

// How a ramp ends if this is in a later week's place, unless it's ignored.
fn Stray.refusal(self, week: Int) -> CommandResult? {
  match self {
    :schedule | :link_to_schedule => left_over(week)
    :text(letters) if letters.first_items(2) == [:upper_r, :upper_l] => left_over(week)
    :unreadable => CommandResult {
      exit_code: 3,
      stderr: "reefpack: \"./out.week{week}\": access is denied\n",
    }
    :text(_) | :folder | :link_to_design | :dangling_link | :link_to_itself => none
  }
}

test "any ramp succeeds just if no later week's file may be a schedule" (
  weeks: FewWeeks,
  next: Stray?,
  others: List<(model_ramp.Weeks, Stray)>,
) with scenarios {
  set_time_limit(120s)
  var strays = others.first_items(4).filter(((week, _)) => week > weeks)
  if next is some(stray) { strays.push((weeks + 1, stray)) }
  strays.sort_by(((week, _)) => week)
  strays.dedup_by(((week, _)) => week)
  with_tool(() => {
    for (week, stray) in strays { stray.put("out.week{week}") }
    ran = run_command("triangle out --acclimate 50 --weeks {weeks}")
    if strays.filter_map(((week, stray)) => stray.refusal(week)).first() is some(refusal) {
      expect ran == refusal and read_file("out") == yesterday and read_file("out.week1") is none
    } else {
      expect ran.exit_code == 0 and ran.stderr == ""
    }
  })
}

test "a leftover week is reported after every other refusal" with scenarios {
  with_tool(() => {
    command = "triangle out --acclimate 50 --weeks 2"
    write_file("out.week3", yesterday)
    link("out.week1", to: "out")
    expect run_command(command).stderr.contains("week 1 is also another of this run's files")
    write_file("out.week2", steady)
    expect run_command(command).stderr.contains("week 2 isn't a schedule")
  })
}
