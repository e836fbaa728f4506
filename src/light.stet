// A stretch of one color's light, such as a day, a moon or a flash.

import ./audit { Stretch }
import ./day { Day, Minute }
import ./design { Design }

// One where it comes on, one at its peak and one where it goes off.
pub const points_per_light = 3

pub data Light { color: Size, lit: Stretch }

// By color, and then by time.
pub fn lights_in(wanted: Day) -> List<Light> {
  var lights = List<Light>()
  for color, curve in wanted {
    for lit in audit.lit_stretches(curve) { lights.push(Light { color, lit }) }
  }

  lights
}

// The lights in `wanted` that never come on. What's wanted decides how dimming counts:
// - In the written design, a light that the limit puts out is lost like any other.
// - In the dimmed design there's no such light, and one that the limit puts out for a while is two
//   lights, either of which can be lost.
pub fn lost_lights(wanted: Day, played: Day) -> List<Light> {
  var lost = List<Light>()
  for color, curve in wanted {
    for lit in audit.lost_stretches(curve, played[color]) { lost.push(Light { color, lit }) }
  }

  lost
}

// A third way to count dimming. Each light is whole, as it was written, but one that the limit puts
// out altogether is left out.
pub fn lost_though_allowed(written: Day, dimmed: Day, played: Day) -> List<Light> {
  lost_lights(written, played).filter(light => not light.is_off_in(dimmed))
}

pub fn design_without(design: Design, lights: [Light]) -> Design {
  var curves = copy design.curves
  for light in lights {
    for minute in light.lit.minutes() { curves[light.color][minute] = 0 }
  }

  Design { ..design, curves }
}

pub fn Light.peak_in(self, levels: Day) -> Minute { @lit.peak_in(levels[@color]) }

pub fn Light.is_off_in(self, levels: Day) -> Bool { @lit.highest_in(levels[@color]) == 0 }

// Whether it stays off, or below half of the peak that's wanted.
pub fn Light.falls_short(self, wanted: Day, played: Day) -> Bool {
  @lit.falls_short(wanted[@color], played[@color])
}
