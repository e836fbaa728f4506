// Runs the command with --acclimate and --weeks, and reads the weeks' files and figures.

import server/scenarios { CommandResult, read_file, run_command, write_file }
import ./main { FewWeeks, expect_report, saved_at, steady, two_colors, with_tool, yesterday }
import ./model { Sketch }
import ./model_ramp
import ./model_report

test "it writes a file for each week, and the same SCHEDULE as without them" with scenarios {
  with_tool(() => {
    write_file("reef.txt", two_colors)
    write_file("out.week1", "")
    write_file("out.week2", yesterday)
    write_file("out.week5", steady)
    expect run_command("reef.txt out --acclimate 50 --weeks 4").exit_code == 0
    for index, (blue, white) in [(400, 150), (496, 186), (600, 225), (696, 261)] {
      points = model_report.points_in(saved_at("out.week{index + 1}"))
      expect points.map(point => point.minute) == [480, 600, 1080, 1200]
      expect points[2].levels == [blue, white]
    }

    expect read_file("out.week5") == steady
    expect run_command("reef.txt plain").exit_code == 0
    expect saved_at("out") == saved_at("plain") and read_file("plain.week1") is none
  })
}

test "each week has a row, and then the full schedule has" with scenarios {
  expected = """
    The schedule uses 4 of 4 points, in 30 bytes.

    time    blue  white
    08:00   0.0%   0.0%
    10:00  80.0%  40.0%
    18:00  80.0%  30.0%
    20:00   0.0%   0.0%

                                  old packer  new packer
    worst error                        53.3%        0.0%
      in                                blue           -
      at                               20:00           -
    mean error                         7.10%       0.00%
    minutes of light in darkness         360           0
    highest combined brightness       117.5%      120.0%

    week  share  daily light  highest  worst error
    1       50%        49.9%    60.0%         0.0%
    2       62%        61.9%    74.4%         0.1%
    3       75%        74.9%    90.0%         0.1%
    4       87%        86.9%   104.4%         0.1%
    full   100%       100.0%   120.0%         0.0%

    """
  expect_report(two_colors, expected, "--acclimate 50 --weeks 4")
}

test "moons and a steady glow aren't dimmed, but a faint red at noon is" with scenarios {
  text = """
    points 7
    limit 200
    color blue
    08:00 0
    10:00 80
    18:00 80
    20:00 0
    22:00 0
    00:30 4
    03:00 0
    color red
    08:00 0
    10:00 8
    18:00 8
    20:00 0
    color moon
    22:00 0
    00:30 2
    03:00 0
    color glow
    00:00 0.5
    """
  expected = """
    The schedule uses 7 of 7 points, in 76 bytes.

    time    blue   red  moon  glow
    00:30   4.0%  0.0%  2.0%  0.5%
    03:00   0.0%  0.0%  0.0%  0.5%
    08:00   0.0%  0.0%  0.0%  0.5%
    10:00  80.0%  8.0%  0.0%  0.5%
    18:00  80.0%  8.0%  0.0%  0.5%
    20:00   0.0%  0.0%  0.0%  0.5%
    22:00   0.0%  0.0%  0.0%  0.5%

                                  old packer  new packer
    worst error                        26.7%        0.0%
      in                                blue           -
      at                               08:00           -
    mean error                         0.85%       0.00%
    minutes of light in darkness         218           0
    highest combined brightness        88.5%       88.5%

    week  share  daily light  highest  worst error
    1       40%        41.7%    35.7%         0.1%
    2       60%        61.1%    53.3%         0.1%
    3       80%        80.5%    70.9%         0.1%
    full   100%       100.0%    88.5%         0.0%

    """
  expect_report(text, expected, "--acclimate 40 --weeks 3")
}

test "a faint color stays lit in the first week" with scenarios {
  text = """
    points 3
    limit 100
    color blue
    07:00 0
    13:00 60
    19:00 0
    color violet
    07:00 0
    13:00 0.6
    19:00 0
    """
  expected = """
    The schedule uses 3 of 3 points, in 24 bytes.

    time    blue  violet
    07:00   0.0%    0.0%
    13:00  60.0%    0.6%
    19:00   0.0%    0.0%

                                  old packer  new packer
    worst error                        37.5%        0.0%
      in                                blue           -
      at                               13:00           -
    mean error                         5.45%       0.00%
    minutes of light in darkness         774           0
    highest combined brightness        30.3%       60.6%

    week  share  daily light  highest  worst error
    1       10%         9.7%     6.1%         0.1%
    2       55%        54.7%    33.3%         0.1%
    full   100%       100.0%    60.6%         0.0%

    """
  expect_report(text, expected, "--acclimate 10 --weeks 2")
}

test "the weeks follow the warnings, and are measured from the dimmed design" with scenarios {
  text = """
    points 4
    limit 90
    color blue
    08:00 0
    10:00 80
    18:00 80
    20:00 0
    color white
    08:00 0
    10:00 40
    18:00 40
    20:00 0
    color moon
    22:00 0
    00:00 2
    02:00 0
    """
  expected = """
    The schedule uses 4 of 4 points, in 38 bytes.

    time    blue  white  moon
    08:00   0.0%   0.0%  0.0%
    09:30  60.0%  30.0%  0.0%
    18:32  59.6%  29.8%  0.0%
    19:59   0.0%   0.0%  0.0%

                                     old packer  new packer
    worst error                           40.0%       20.4%
      in                                   blue        blue
      at                                  10:00       16:17
    mean error                            7.32%       3.66%
    minutes of light in darkness            690           0
    highest combined brightness           90.0%       90.0%
    worst error, apart from dimming       40.0%        2.0%

    The design asks for up to 120.0%, so it's dimmed to 90.0%.

    The color moon stays off from 22:06 to 01:54. It needs more points, or a higher limit.

    week  share  daily light  highest  worst error
    1       60%        59.4%    54.0%         2.0%
    2       80%        79.3%    72.0%         2.0%
    full   100%        99.2%    90.0%         2.0%

    """
  expect_report(text, expected, "--acclimate 60 --weeks 2")
}

test "a dark design has no daily light" with scenarios {
  text = """
    points 2
    limit 100
    color blue
    00:00 0
    """
  expected = """
    The schedule uses 1 of 2 points, in 10 bytes.

    time   blue
    00:00  0.0%

                                  old packer  new packer
    worst error                         0.0%        0.0%
      in                                   -           -
      at                                   -           -
    mean error                         0.00%       0.00%
    minutes of light in darkness           0           0
    highest combined brightness         0.0%        0.0%

    week  share  daily light  highest  worst error
    1       99%            -     0.0%         0.0%
    full   100%            -     0.0%         0.0%

    """
  expect_report(text, expected, "--acclimate 99 --weeks 1")
}

test "--minutes ends each row with the weeks" with scenarios {
  with_tool(() => {
    printed = run_command("triangle out --acclimate 50 --weeks 2 --minutes").stdout
    lines = printed.lines()
    expect lines.size == 1441
    expect lines[0].ends_with(",combined new,combined week 1,combined week 2")
    expect lines[721] == "12:00,90.0,28.2,90.0,90.0,28.2,90.0,45.0,67.5"
  })
}

test "any ramp's files and report are the model's" (
  sketch: Sketch,
  acclimate: model_ramp.Percent,
  weeks: FewWeeks,
  floor: model_ramp.FloorTenths?,
  by_minute: Bool,
) with scenarios {
  set_time_limit(120s)
  plan = model_ramp.Ramp { acclimate, weeks }
  with_tool(() => {
    write_file("design", sketch.text())
    var command = "design out --acclimate {acclimate} --weeks {weeks}"
    if floor is some(tenths) { command.add(" --floor {model.tenths_text(tenths)}") }
    ran = run_command(if by_minute { "{command} --minutes" } else { command })
    expect ran.exit_code == 0 and ran.stderr == ""

    full = saved_at("out")
    images = List.filled_by(weeks, index => saved_at("out.week{index + 1}"))
    for index, saved in images {
      expect model_report.points_in(saved) == model_ramp.scaled(
        sketch,
        model_report.points_in(full),
        plan.share(index + 1),
        floor else 1,
      )
    }

    if by_minute {
      expect ran.stdout == model_report.minutes(sketch, full, images)
    } else {
      expect ran.stdout
        == model_report.summary(sketch, full) + model_ramp.table_text(sketch, plan, images + [full])
    }
  })
}

test "a ramp's options go together, and are whole numbers in range" with scenarios {
  with_tool(() => {
    options = each(
      "--acclimate 50",
      "--weeks 4",
      "--acclimate 9 --weeks 4",
      "--acclimate 100 --weeks 4",
      "--acclimate 50.5 --weeks 4",
      "--acclimate 50% --weeks 4",
      "--acclimate 50 --weeks 0",
      "--acclimate 50 --weeks -1",
      "--acclimate 50 --weeks 53",
    )
    ran = run_command("triangle out {options}")
    expect ran.exit_code == 2 and ran.stdout == ""
    expect read_file("out") == yesterday and read_file("out.week1") is none
  })
}

test "--weeks by itself says what's missing, and nothing is written" with scenarios {
  with_tool(() => {
    write_file("design", "points 4\nlimit 100\ncolor blue\n08:00 0\n09:00 60\n17:00 60\n18:00 0\n")
    stderr = "reefpack: --acclimate and --weeks have to be given together (see --help)\n"
    expect run_command("design new --weeks 4") == CommandResult { exit_code: 2, stderr }
    expect read_file("new") is none and read_file("new.week1") is none
  })
}
