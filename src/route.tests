import ./design

fn times_for(budget: PointCount, colors: Str) -> List<Minute> {
  parsed = design.parse("points {budget}\nlimit 200\n{colors}")
  choose(Target.of(parsed.curves, parsed.limit), budget)[0].map(point => point.minute)
}

test "the corners of straight fades are found, and no more points are used" {
  keys = "07:13 0\n09:01 80\n17:40 80\n19:29 0"
  expect times_for(each(4, 12), "color blue\n{keys}") == [433, 541, 1060, 1169]
}

test "no point is spent on midnight" {
  expect times_for(3, "color moon\n22:07 0\n23:11 90\n00:40 0") == [40, 1327, 1391]
}

test "a steady lamp takes one point" { expect times_for(8, "color blue\n12:00 30").size == 1 }

test "a sudden switch gets a point on each side" {
  keys = "07:59 0\n08:00 50\n19:59 50\n20:00 0"
  expect times_for(4, "color white\n{keys}") == [479, 480, 1199, 1200]
}

test "colors share the points" {
  colors = "color a\n8:00 0\n9:00 90\n10:00 0\ncolor b\n10:00 0\n11:00 90\n12:00 0"
  expect times_for(5, colors) == [480, 540, 600, 660, 720]
}

test "too few points still give a route" {
  expect times_for(1, "color white\n08:00 0\n12:00 100\n20:00 0").size == 1
}
