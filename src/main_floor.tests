// Runs the command with --floor.

import server/scenarios { CommandResult, read_file, run_command, write_file }
import ./design
import ./legacy
import ./main { expect_report, saved_at, with_tool, yesterday }
import ./model_report

const faint_red = """
  points 4
  limit 200
  color blue
  08:00 0
  10:00 80
  18:00 80
  20:00 0
  color red
  08:00 0
  10:00 8
  18:00 8
  20:00 0
  """

test "a floor holds a faint color up, and the error shows what it adds" with scenarios {
  expected = """
    The schedule uses 4 of 4 points, in 30 bytes.

    time    blue   red
    08:00   0.0%  0.0%
    10:00  80.0%  8.0%
    18:00  80.0%  8.0%
    20:00   0.0%  0.0%

                                  old packer  new packer
    worst error                        53.3%        0.0%
      in                                blue           -
      at                               20:00           -
    mean error                         5.49%       0.00%
    minutes of light in darkness         362           0
    highest combined brightness        88.0%       88.0%

    week  share  daily light  highest  worst error
    1       30%        32.9%    29.0%         2.6%
    2       47%        48.3%    42.6%         1.3%
    3       65%        64.9%    57.2%         0.1%
    4       82%        81.9%    72.1%         0.1%
    full   100%       100.0%    88.0%         0.0%

    """
  expect_report(faint_red, expected, "--acclimate 30 --weeks 4 --floor 5")
}

test "a floor leaves the moon below it" with scenarios {
  text = """
    points 7
    limit 200
    color blue
    08:00 0
    10:00 80
    18:00 60
    20:00 0
    color red
    08:00 0
    10:00 6
    18:00 20
    20:00 0
    color moon
    22:00 0
    00:00 2
    02:00 0
    """
  expected = """
    The schedule uses 7 of 7 points, in 62 bytes.

    time    blue    red  moon
    00:00   0.0%   0.0%  2.0%
    01:54   0.0%   0.0%  0.1%
    08:00   0.0%   0.0%  0.0%
    10:00  80.0%   6.0%  0.0%
    18:00  60.0%  20.0%  0.0%
    20:00   0.0%   0.0%  0.0%
    21:59   0.0%   0.0%  0.0%

                                  old packer  new packer
    worst error                        26.5%        0.0%
      in                                blue           -
      at                               08:00           -
    mean error                         1.05%       0.00%
    minutes of light in darkness         265           0
    highest combined brightness        85.6%       86.0%

    week  share  daily light  highest  worst error
    1       20%        22.5%    20.5%         3.3%
    2       46%        47.2%    41.3%         1.8%
    3       73%        73.1%    62.9%         0.2%
    full   100%       100.0%    86.0%         0.0%

    """
  expect_report(text, expected, "--acclimate 20 --weeks 3 --floor 4.5")
}

test "the highest floor raises bright colors too" with scenarios {
  text = """
    points 4
    limit 200
    color blue
    08:00 0
    10:00 80
    18:00 80
    20:00 0
    color white
    08:00 0
    10:00 25
    18:00 40
    20:00 0
    """
  expected = """
    The schedule uses 4 of 4 points, in 30 bytes.

    time    blue  white
    08:00   0.0%   0.0%
    10:00  80.0%  25.0%
    18:00  80.0%  40.0%
    20:00   0.0%   0.0%

                                  old packer  new packer
    worst error                        53.3%        0.0%
      in                                blue           -
      at                               20:00           -
    mean error                         7.15%       0.00%
    minutes of light in darkness         360           0
    highest combined brightness       120.0%      120.0%

    week  share  daily light  highest  worst error
    1       10%        35.5%    40.0%        17.5%
    2       55%        57.7%    66.0%         6.3%
    full   100%       100.0%   120.0%         0.0%

    """
  expect_report(text, expected, "--acclimate 10 --weeks 2 --floor 20")
}

test "the lowest floor is the same as none" with scenarios {
  expected = """
    The schedule uses 4 of 4 points, in 30 bytes.

    time    blue   red
    08:00   0.0%  0.0%
    10:00  80.0%  8.0%
    18:00  80.0%  8.0%
    20:00   0.0%  0.0%

                                  old packer  new packer
    worst error                        53.3%        0.0%
      in                                blue           -
      at                               20:00           -
    mean error                         5.49%       0.00%
    minutes of light in darkness         362           0
    highest combined brightness        88.0%       88.0%

    week  share  daily light  highest  worst error
    1       30%        29.9%    26.4%         0.1%
    2       47%        46.9%    41.3%         0.1%
    3       65%        64.9%    57.2%         0.1%
    4       82%        81.9%    72.1%         0.1%
    full   100%       100.0%    88.0%         0.0%

    """
  options = each("--floor 0.1", "")
  expect_report(faint_red, expected, "--acclimate 30 --weeks 4 {options}")
}

test "a floor is stored in the weeks, but never above the full schedule, which stays as it was"
    with scenarios {
  (floor, reds) = each(("5", [50, 50, 52, 65]), ("8", [80; 4]), ("8.1", [80; 4]), ("20", [80; 4]))
  with_tool(() => {
    write_file("reef.txt", faint_red)
    expect run_command("reef.txt out --acclimate 30 --weeks 4 --floor {floor}").exit_code == 0
    for index, red in reds {
      points = model_report.points_in(saved_at("out.week{index + 1}"))
      expect points.map(point => point.minute) == [480, 600, 1080, 1200]
      expect points.map(point => point.levels[1]) == [0, red, red, 0]
    }

    expect run_command("reef.txt plain").exit_code == 0 and saved_at("out") == saved_at("plain")
  })
}

test "a color that's stored below the floor stays there, with no warning" with scenarios {
  text = """
    points 4
    limit 200
    color blue
    08:00 0
    09:00 60
    17:00 60
    18:00 0
    color red
    08:00 0
    09:00 3
    17:00 3
    18:00 0
    """
  expected = """
    The schedule uses 4 of 4 points, in 30 bytes.

    time    blue   red
    08:00   0.0%  0.0%
    09:00  60.0%  3.0%
    17:00  60.0%  3.0%
    18:00   0.0%  0.0%

                                  old packer  new packer
    worst error                        50.0%        0.0%
      in                                blue           -
      at                               17:00           -
    mean error                         5.00%       0.00%
    minutes of light in darkness         121           0
    highest combined brightness        63.0%       63.0%

    week  share  daily light  highest  worst error
    1       30%        33.3%    21.0%         2.1%
    2       65%        66.6%    42.0%         1.1%
    full   100%       100.0%    63.0%         0.0%

    """
  with_tool(() => {
    write_file("design", text)
    expect run_command("design out --acclimate 30 --weeks 2 --floor 5")
      == CommandResult { stdout: expected }
    for name in ["out.week1", "out.week2"] {
      expect model_report.points_in(saved_at(name)).map(point => point.levels[1]) == [0, 30, 30, 0]
    }
  })
}

test "a floor doesn't pass the limit, or light a dark minute" with scenarios {
  text = each(
    "points 1\nlimit 30\ncolor blue\n12:00 15\ncolor white\n12:00 15\n",
    // Red's gentle fades round down to 0 for their first and last half hours.
    "points 3\nlimit 100\ncolor blue\n12:00 20\ncolor red\n07:00 0\n13:00 1.2\n19:00 0\n",
  )
  with_tool(() => {
    write_file("design", text)
    expect run_command("design out --acclimate 10 --weeks 1 --floor 20").exit_code == 0
    expect legacy.play(saved_at("out.week1")) == design.parse(text).curves
  })
}

test "a floor needs a ramp, and is from 0.1 to 20 with at most one decimal" with scenarios {
  needs_ramp = "needs --acclimate and --weeks"
  (out_of_range, no_number) =
    ("must be 0.1 to 20", "has to be a number with at most 1 decimal places")
  (options, problem) = each(
    ("--floor 5", needs_ramp),
    ("--floor 0.1", needs_ramp),
    ("--acclimate 30 --floor 5", needs_ramp),
    ("--weeks 4 --floor 5", needs_ramp),
    ("--acclimate 30 --weeks 4 --floor 0", out_of_range),
    ("--acclimate 30 --weeks 4 --floor -5", out_of_range),
    ("--acclimate 30 --weeks 4 --floor 20.1", out_of_range),
    ("--acclimate 30 --weeks 4 --floor 2.55", no_number),
    ("--acclimate 30 --weeks 4 --floor 5%", no_number),
  )
  with_tool(() => {
    write_file("reef.txt", faint_red)
    expect run_command("reef.txt out {options}")
      == CommandResult { exit_code: 2, stderr: "reefpack: --floor {problem} (see --help)\n" }
    expect read_file("out") == yesterday and read_file("out.week1") is none
  })
}
