import ./climate { Climate }
import ./example_walls { Sketch, bridged_wall, layered_wall }

const january = Climate { indoor: 20.0, outdoor: -10.0, humidity: 50.0 }

fn solved(section: Wall, climate: Climate) -> Temperatures {
  Temperatures(Scene { wall: section, climate }, solver.solve(section, 50_000))
}

test "a layered wall, worked by hand" {
  section = layered_wall(3)
  temperatures = solved(section, january)
  flow = 30.0 / (0.13 + 0.01 / 0.25 + 0.09 / 0.037 + 0.04 / 0.77 + 0.04)
  expect temperatures.surface[1].is_near(20.0 - flow * 0.13, 1e-4)
  expect temperatures.cells[13][1].is_near(-10.0 + flow * (0.04 + 0.005 / 0.77), 1e-4)
  expect temperatures.wet_surface() == []

  // The wool passes the dew point of 9.3 °C at 29 mm, so six of its nine rows are colder.
  exposures = temperatures.exposures(section)
  expect exposures.map(found => (found.name, found.cells_at_risk, found.cells))
    == [("plasterboard", 0, 3), ("mineral_wool", 18, 27), ("brick", 12, 12)]
  expect exposures[1].coldest.is_near(20.0 - flow * (0.17 + 0.085 / 0.037), 1e-4)
}

test "the surface is wet over a steel bridge, and dry away from it" {
  [wet] = solved(bridged_wall(30, 14, "steel"), Climate { ..january, humidity: 60.0 }).wet_surface()
    else panic("expected one stretch")
  expect 8 < wet.start <= 14 and wet.end == 30 - wet.start
}

test "nothing is at risk when it's no colder outdoors, even in saturated air" (
  sketch: Sketch,
  is_hot: Bool,
) {
  section = sketch.wall(6, 6)
  climate = Climate { indoor: 21.3, outdoor: if is_hot { 35.0 } else { 21.3 }, humidity: 100.0 }
  temperatures = solved(section, climate)
  expect temperatures.wet_surface() == []
  expect temperatures.exposures(section).all(found => found.cells_at_risk == 0)
}
