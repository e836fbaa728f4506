// Runs the command on designs whose flashes don't all fit.

import server/scenarios
import ./main { expect_report }

test "a flash at night doesn't put out the day" with scenarios {
  text = """
    points 5
    limit 300
    color blue
    08:00 0
    09:00 80
    19:00 80
    20:00 0
    color white
    22:00 0
    22:01 90
    22:02 0
    """
  expected = """
    The schedule uses 4 of 5 points, in 30 bytes.

    time    blue  white
    08:00   0.0%   0.0%
    09:00  80.0%   0.0%
    19:00  80.0%   0.0%
    20:00   0.0%   0.0%

                                  old packer  new packer
    worst error                        90.0%       90.0%
      in                               white       white
      at                               22:01       22:01
    mean error                         5.79%       0.03%
    minutes of light in darkness         432           0
    highest combined brightness        80.0%       80.0%

    The color white stays off from 22:01 to 22:01. It needs more points, or a higher limit.

    """
  expect_report(text, expected)
}

test "a flash by day doesn't bend the day" with scenarios {
  text = """
    points 6
    limit 300
    color blue
    08:00 0
    09:00 60
    19:00 60
    20:00 0
    color white
    15:00 0
    15:01 90
    15:02 0
    """
  expected = """
    The schedule uses 4 of 6 points, in 30 bytes.

    time    blue  white
    08:00   0.0%   0.0%
    09:00  60.0%   0.0%
    19:00  60.0%   0.0%
    20:00   0.0%   0.0%

                                  old packer  new packer
    worst error                        90.0%       90.0%
      in                               white       white
      at                               15:01       15:01
    mean error                         3.79%       0.03%
    minutes of light in darkness           0           0
    highest combined brightness        60.0%       60.0%

    The color white stays off from 15:01 to 15:01. It needs more points, or a higher limit.

    """
  expect_report(text, expected)
}

test "the brighter flash gets the three points that are left" with scenarios {
  text = """
    points 8
    limit 300
    color blue
    08:00 0
    09:00 60
    19:00 60
    20:00 0
    color white
    21:00 0
    21:01 70
    21:02 0
    21:20 0
    21:21 90
    21:22 0
    """
  expected = """
    The schedule uses 7 of 8 points, in 48 bytes.

    time    blue  white
    08:00   0.0%   0.0%
    09:00  60.0%   0.0%
    19:00  60.0%   0.0%
    20:00   0.0%   0.0%
    21:20   0.0%   0.0%
    21:21   0.0%  90.0%
    21:22   0.0%   0.0%

                                  old packer  new packer
    worst error                        90.0%       70.0%
      in                               white       white
      at                               21:21       21:01
    mean error                         1.93%       0.02%
    minutes of light in darkness         180           0
    highest combined brightness        60.0%       90.0%

    The color white stays off from 21:01 to 21:01. It needs more points, or a higher limit.

    """
  expect_report(text, expected)
}

test "a flash is dropped for light of 0.1%, with a warning" with scenarios {
  text = """
    points 7
    limit 300
    color blue
    08:00 0
    09:00 60
    17:00 60
    18:00 0
    color faint
    22:00 0
    22:01 0.1
    23:00 0.1
    23:01 0
    color white
    20:00 0
    20:01 90
    20:02 0
    """
  expected = """
    The schedule uses 6 of 7 points, in 54 bytes.

    time    blue  faint  white
    08:00   0.0%   0.0%   0.0%
    09:00  60.0%   0.0%   0.0%
    17:00  60.0%   0.0%   0.0%
    18:00   0.0%   0.0%   0.0%
    22:01   0.0%   0.1%   0.0%
    23:00   0.0%   0.1%   0.0%

                                  old packer  new packer
    worst error                        90.0%       90.0%
      in                               white       white
      at                               20:01       20:01
    mean error                         1.64%       0.02%
    minutes of light in darkness         223           0
    highest combined brightness        60.0%       60.0%

    The color white stays off from 20:01 to 20:01. It needs more points, or a higher limit.

    """
  expect_report(text, expected)
}
