import ./day { Curve, Day, Level, PointCount, day_minutes }
import ./legacy

test "given the older packer's points, the bytes are the older packer's" (count: PointCount) {
  rising: Curve = List.filled_by(day_minutes, minute => Level(minute / 2))
  jagged: Curve = List.filled_by(day_minutes, minute => Level(minute * 37 % 1001))
  points = List.filled_by(count, index => {
    minute = index * day_minutes / count
    Point { minute, levels: [rising[minute], jagged[minute]] }
  })

  wanted: Day = [rising, jagged]
  expect encode(points) == legacy.pack(wanted, count, 2000)
}
