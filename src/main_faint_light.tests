// Runs the command on designs with a faint glow or moon.

import server/scenarios { run_command, write_file }
import ./main { expect_report, with_tool }

test "a steady night light of 0.1% is on all day" with scenarios {
  text = """
    points 3
    limit 300
    color blue
    08:00 0
    14:00 80 smooth
    20:00 0 smooth
    color night
    00:00 0.1
    """
  expected = """
    The schedule uses 3 of 3 points, in 24 bytes.

    time    blue  night
    08:26   0.0%   0.1%
    14:00  86.2%   0.1%
    19:34   0.0%   0.1%

                                  old packer  new packer
    worst error                        37.8%        6.2%
      in                                blue        blue
      at                               13:16       14:00
    mean error                         6.12%       0.64%
    minutes of light in darkness         254           0
    highest combined brightness        59.3%       86.3%

    """
  expect_report(text, expected)
}

test "a moon of 0.1% gets the points that are left over" with scenarios {
  text = """
    points {each(48, 59)}
    limit 200
    color blue
    08:00 0
    10:00 80 smooth
    17:00 80
    19:00 0 smooth
    color moon
    22:00 0
    22:01 0.1
    04:00 0.1
    04:01 0
    """
  with_tool(() => {
    write_file("design", text)
    ran = run_command("design out")
    expect ran.exit_code == 0 and not ran.stdout.contains("The color")
    expect ran.stdout.lines()
      .any(line => line.starts_with("worst error") and line.ends_with(" 0.1%"))
  })
}

test "a steady glow is dimmed with a day that's over its limit" with scenarios {
  text = """
    points 4
    limit 80
    color blue
    08:00 0
    08:01 99
    17:00 99
    17:01 0
    color glow
    00:00 1
    """
  expected = """
    The schedule uses 4 of 4 points, in 30 bytes.

    time    blue  glow
    08:00   0.0%  1.0%
    08:01  79.2%  0.8%
    17:00  79.2%  0.8%
    17:01   0.0%  1.0%

                                     old packer  new packer
    worst error                           85.8%       19.8%
      in                                   blue        blue
      at                                  17:00       08:01
    mean error                           10.08%       3.75%
    minutes of light in darkness            179           0
    highest combined brightness           80.0%       80.0%
    worst error, apart from dimming       66.0%        0.0%

    The design asks for up to 100.0%, so it's dimmed to 80.0%.

    """
  expect_report(text, expected)
}
