import ./design_helpers { design_of, light_keys }
import ./target

fn times_of(lights: [Light]) -> List<(Minute, Minute)> {
  lights.map(light => (light.lit.first, light.lit.last))
}

test "the three kinds of lost light differ where the limit puts light out" {
  // White leaves no room for any of the short light, or for the middle of the long one.
  faint = "color short\n{light_keys(709, 1, 10, 1)}color long\n{light_keys(599, 1, 300, 1)}"
  wanted = design_of(4, "color white\n{light_keys(699, 1, 100, 900)}{faint}", limit: 80)
  dimmed = target.dimmed_day(wanted.curves, wanted.limit)
  played = design_without(wanted, lights_in(wanted.curves)[1..]).curves

  expect times_of(lost_lights(wanted.curves, played)) == [(710, 720), (600, 900)]
  expect times_of(lost_lights(dimmed, played)) == [(600, 699), (801, 900)]
  expect times_of(lost_though_allowed(wanted.curves, dimmed, played)) == [(600, 900)]
}
