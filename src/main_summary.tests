// Runs the command, and reads its summary and its CSV.

import server/scenarios { CommandResult, run_command, write_file }
import ./design
import ./legacy
import ./main { expect_report, saved_at, triangle, with_tool }
import ./model { Sketch }
import ./model_report

test "it writes the schedule, and compares both packers" with scenarios {
  with_tool(() => {
    expected = """
      The schedule uses 3 of 3 points, in 18 bytes.

      time    blue
      07:00   0.0%
      12:00  90.0%
      19:00   0.0%

                                    old packer  new packer
      worst error                        61.8%        0.0%
        in                                blue           -
        at                               12:00           -
      mean error                        16.91%       0.00%
      minutes of light in darkness         717           0
      highest combined brightness        38.5%       90.0%

      """
    expect run_command("triangle out") == CommandResult { stdout: expected }

    saved = saved_at("out")
    expect legacy.play(saved) == design.parse(triangle).curves
  })
}

test "three times survive three points" with scenarios {
  expected = """
    The schedule uses 3 of 3 points, in 18 bytes.

    time    blue
    06:30   0.0%
    12:30  10.0%
    20:00   0.0%

                                  old packer  new packer
    worst error                         6.0%        0.0%
      in                                blue           -
      at                               12:30           -
    mean error                         1.75%       0.00%
    minutes of light in darkness         609           0
    highest combined brightness         5.3%       10.0%

    """
  expect_report("points 3\nlimit 300\ncolor blue\n06:30 0\n12:30 10\n20:00 0\n", expected)
}

test "two colors that share three times survive three points" with scenarios {
  expected = """
    The schedule uses 3 of 3 points, in 24 bytes.

    time    blue  white
    06:30   0.0%   0.0%
    12:30  15.0%  10.0%
    19:00   0.0%   0.0%

                                  old packer  new packer
    worst error                         9.5%        0.0%
      in                                blue           -
      at                               12:28           -
    mean error                         2.31%       0.00%
    minutes of light in darkness         678           0
    highest combined brightness        11.5%       25.0%

    """
  expect_report(
    "points 3\nlimit 300\ncolor blue\n06:30 0\n12:30 15\n19:00 0\n"
      + "color white\n06:30 0\n12:30 10\n19:00 0\n",
    expected,
  )
}

test "five times survive five points" with scenarios {
  expected = """
    The schedule uses 5 of 5 points, in 26 bytes.

    time    blue
    07:00   0.0%
    08:00  10.0%
    14:00  20.0%
    18:30  10.0%
    20:30   0.0%

                                  old packer  new packer
    worst error                         5.7%        0.0%
      in                                blue           -
      at                               06:59           -
    mean error                         1.20%       0.00%
    minutes of light in darkness         337           0
    highest combined brightness        19.1%       20.0%

    """
  expect_report(
    "points 5\nlimit 300\ncolor blue\n07:00 0\n08:00 10\n14:00 20\n18:30 10\n20:30 0\n",
    expected,
  )
}

test "colors that cross over are stored as written" with scenarios {
  expected = """
    The schedule uses 3 of 3 points, in 24 bytes.

    time    blue  violet
    07:00  30.0%    0.0%
    09:30  25.0%    2.0%
    19:00   0.0%   20.0%

                                  old packer  new packer
    worst error                         9.5%        0.0%
      in                                blue           -
      at                               18:58           -
    mean error                         2.04%       0.00%
    minutes of light in darkness          16           0
    highest combined brightness        28.8%       30.0%

    """
  expect_report(
    "points 3\nlimit 100\ncolor blue\n07:00 30\n09:30 25\n19:00 0\n"
      + "color violet\n07:00 0\n09:30 2\n19:00 20\n",
    expected,
  )
}

test "a day that just reaches its limit is stored as written" with scenarios {
  expected = """
    The schedule uses 2 of 2 points, in 18 bytes.

    time   blue  moon
    02:30  5.0%  2.0%
    12:30  0.0%  0.0%

                                  old packer  new packer
    worst error                         1.8%        0.0%
      in                                blue           -
      at                               02:30           -
    mean error                         0.37%       0.00%
    minutes of light in darkness          71           0
    highest combined brightness         5.7%        7.0%

    """
  expect_report(
    "points 2\nlimit 7\ncolor blue\n02:30 5\n12:30 0\ncolor moon\n02:30 2\n12:30 0\n",
    expected,
  )
}

test "--minutes prints both playbacks" with scenarios {
  with_tool(() => {
    lines = run_command("triangle out --minutes").stdout.lines().map(line => "{line}")
    expect lines.size == 1441
    expect lines[0]
      == "time,wanted blue,old blue,new blue,combined wanted,combined old,combined new"
    expect lines[721] == "12:00,90.0,28.2,90.0,90.0,28.2,90.0"
    expect run_command("steady out --minutes").stdout
      .ends_with("\n23:59,100.0,60.0,60.0,50.0,30.0,30.0,150.0,90.0,90.0\n")
  })
}

test "it says when the design was dimmed, and counts that as error" with scenarios {
  with_tool(() => {
    lines = run_command("steady out").stdout.lines().map(line => line.words().list().join(" "))
    expect lines.has("worst error 40.0% 40.0%")
    expect lines.has("worst error, apart from dimming 0.0% 0.0%")
    expect lines.has("The design asks for up to 150.0%, so it's dimmed to 90.0%.")
  })
}

test "any design's report is the model's, for the schedule that was saved" (
  sketch: Sketch,
  by_minute: Bool,
) with scenarios {
  set_time_limit(120s)
  with_tool(() => {
    write_file("design", sketch.text())
    ran = run_command(if by_minute { "design out --minutes" } else { "design out" })
    saved = saved_at("out")
    expect ran.exit_code == 0 and ran.stderr == ""
    if by_minute {
      expect ran.stdout == model_report.minutes(sketch, saved)
    } else {
      expect ran.stdout == model_report.summary(sketch, saved)
    }
  })
}
