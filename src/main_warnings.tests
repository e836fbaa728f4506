// Runs the command, and reads its warnings of light that's off, too low or too bright.

import server/scenarios { run_command, write_file }
import ./main { expect_report, triangle, with_tool }

test "it says when a color is lost" with scenarios {
  with_tool(() => {
    write_file("tight", triangle.replace("points 3", "points 2"))
    expect run_command("tight out").stdout.contains("The color blue stays off from 07:01 to 18:59.")
  })
}

test "it says when a color barely comes on" with scenarios {
  text = """
    points 6
    limit 300
    color blue
    07:00 0
    08:00 60
    20:00 60
    21:00 0
    color white
    09:00 0
    10:00 30
    18:00 30
    19:00 0
    """
  expected = """
    The schedule uses 6 of 6 points, in 42 bytes.

    time    blue  white
    07:00   0.0%   0.0%
    08:00  59.8%   0.0%
    08:07  59.4%   0.0%
    13:27  61.6%   0.6%
    20:06  57.4%   0.0%
    20:58   0.0%   0.0%

                                  old packer  new packer
    worst error                        45.0%       29.9%
      in                                blue       white
      at                               07:00       17:54
    mean error                         4.79%       5.82%
    minutes of light in darkness         480           0
    highest combined brightness        90.0%       62.2%

    The color white peaks at 0.6%, not 30.0%, from 09:01 to 18:59. It needs more points.

    """
  expect_report(text, expected)
}

test "warnings go in the order of the colors, whatever their kind" with scenarios {
  text = """
    points 6
    limit 300
    color blue
    08:00 0
    09:00 60
    18:00 60
    19:00 0
    color white
    10:00 0
    11:00 30
    16:00 30
    17:00 0
    color red
    11:00 0
    12:00 20
    16:00 20
    17:00 0
    """
  expected = """
    The schedule uses 6 of 6 points, in 54 bytes.

    time    blue  white   red
    08:00   0.0%   0.0%  0.0%
    08:59  59.4%   0.0%  0.0%
    09:01  59.5%   0.0%  0.0%
    13:05  64.8%   0.4%  0.0%
    18:17  52.3%   0.0%  0.0%
    18:54   0.0%   0.0%  0.0%

                                  old packer  new packer
    worst error                        45.0%       29.9%
      in                                blue       white
      at                               09:00       11:00
    mean error                         3.75%       4.26%
    minutes of light in darkness         360           0
    highest combined brightness       110.0%       65.2%

    The color white peaks at 0.4%, not 30.0%, from 10:01 to 16:59. It needs more points.

    The color red stays off from 11:01 to 16:59. It needs more points, or a higher limit.

    """
  expect_report(text, expected)
}

test "it says when a color loses most of its light, and then that it's too bright" with scenarios {
  text = """
    points 4
    limit 200
    color blue
    08:00 0
    08:10 30
    18:50 30
    19:00 0
    color white
    12:00 0
    12:10 90
    14:00 90
    14:10 0
    """
  expected = """
    The schedule uses 4 of 4 points, in 30 bytes.

    time    blue  white
    12:00   0.0%   0.0%
    12:07  40.6%  80.4%
    14:03  40.6%  79.9%
    14:10   0.0%   0.0%

                                  old packer  new packer
    worst error                        90.0%       30.0%
      in                               white        blue
      at                               12:10       08:10
    mean error                         6.13%       6.34%
    minutes of light in darkness         418           0
    highest combined brightness        30.0%      121.0%

    The color blue gets 25.6% of its light, from 08:01 to 18:59. It needs more points.

    The color blue reaches 40.6%, above its 30.0%, from 08:01 to 18:59. It needs more points.

    """
  expect_report(text, expected)
}

test "it says when a color is driven far above its design" with scenarios {
  text = """
    points 5
    limit 200
    color blue
    08:00 0
    10:00 80
    17:00 80
    19:00 0
    color white
    08:00 0
    10:00 1
    12:00 1
    12:01 90
    12:02 1
    17:00 1
    19:00 0
    """
  expected = """
    The schedule uses 5 of 5 points, in 36 bytes.

    time     blue  white
    08:00    0.0%   0.0%
    11:44  100.0%   0.0%
    12:01   66.8%  36.9%
    13:12  100.0%   0.0%
    19:00    0.0%   0.0%

                                  old packer  new packer
    worst error                        89.1%       53.1%
      in                               white       white
      at                               12:01       12:01
    mean error                         4.99%       4.38%
    minutes of light in darkness         215           0
    highest combined brightness        81.0%      103.7%

    The color blue reaches 100.0%, above its 80.0%, from 08:01 to 18:59. It needs more points.

    The color white peaks at 36.9%, not 90.0%, from 08:12 to 18:48. It needs more points.

    """
  expect_report(text, expected)
}

test "exactly 10% above the design gets no warning" with scenarios {
  text = """
    points 4
    limit 200
    color blue
    08:00 0
    08:10 27.1
    18:50 27.1
    19:00 0
    color white
    12:00 0
    12:10 90
    14:00 90
    14:10 0
    """
  expected = """
    The schedule uses 4 of 4 points, in 30 bytes.

    time    blue  white
    12:00   0.0%   0.0%
    12:08  36.8%  85.0%
    14:03  37.1%  79.2%
    14:10   0.0%   0.0%

                                  old packer  new packer
    worst error                        90.0%       27.1%
      in                               white        blue
      at                               12:10       08:10
    mean error                         5.90%       5.70%
    minutes of light in darkness         418           0
    highest combined brightness        27.1%      121.8%

    The color blue gets 25.6% of its light, from 08:01 to 18:59. It needs more points.

    """
  expect_report(text, expected)
}

test "a color's share of its light is measured from the dimmed design" with scenarios {
  text = """
    points 4
    limit 100
    color blue
    08:00 0
    10:00 80
    17:00 80
    19:00 0
    color white
    09:00 0
    11:00 60
    16:00 60
    18:00 0
    """
  expected = """
    The schedule uses 4 of 4 points, in 30 bytes.

    time    blue  white
    08:19   0.0%   0.0%
    08:59  57.1%   0.0%
    17:29  65.1%  34.9%
    18:00   0.0%   0.0%

                                     old packer  new packer
    worst error                           45.8%       51.8%
      in                                  white       white
      at                                  16:00       11:00
    mean error                           13.23%       9.68%
    minutes of light in darkness            480           0
    highest combined brightness           99.9%      100.0%
    worst error, apart from dimming       37.4%       40.0%

    The design asks for up to 140.0%, so it's dimmed to 100.0%.

    The color white gets 49.8% of its light, from 09:01 to 17:59. It needs more points.

    """
  expect_report(text, expected)
}

test "a limit of 0 puts all the light out, with a warning" with scenarios {
  text = """
    points 4
    limit 0
    color blue
    08:00 0
    09:00 60
    17:00 60
    18:00 0
    """
  expected = """
    The schedule uses 1 of 4 points, in 10 bytes.

    time   blue
    00:00  0.0%

                                     old packer  new packer
    worst error                           60.0%       60.0%
      in                                   blue        blue
      at                                  09:00       09:00
    mean error                           22.50%      22.50%
    minutes of light in darkness              0           0
    highest combined brightness            0.0%        0.0%
    worst error, apart from dimming        0.0%        0.0%

    The design asks for up to 60.0%, so it's dimmed to 0.0%.

    The color blue stays off from 08:01 to 17:59. It needs more points, or a higher limit.

    """
  expect_report(text, expected)
}
