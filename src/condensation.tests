import ./climate { Climate }
import ./example_walls { Sketch, bridged_wall, layered_wall }

const january = Climate { indoor: 20.0, outdoor: -10.0, humidity: 50.0 }

fn solved(section: Wall) -> Solution { solver.solve(section, 50_000) }

test "a layered wall, worked by hand" {
  section = layered_wall(3)
  solution = solved(section)
  temperatures = Temperatures(Scene { wall: section, climate: january }, solution)
  flow = 30.0 / (0.13 + 0.01 / 0.25 + 0.09 / 0.037 + 0.04 / 0.77 + 0.04)
  expect temperatures.surface[1].is_near(20.0 - flow * 0.13, 1e-4)
  expect temperatures.row(13)[1].is_near(-10.0 + flow * (0.04 + 0.005 / 0.77), 1e-4)
  expect temperatures.wet_surface() == []

  // The wool passes the dew point of 9.3 °C at 29 mm, so six of its nine rows are colder.
  exposures = temperatures.exposures()
  expect exposures.map(found => (found.name, found.cells_at_risk, found.cells))
    == [("plasterboard", 0, 3), ("mineral_wool", 18, 27), ("brick", 12, 12)]
  expect exposures[1].coldest.is_near(20.0 - flow * (0.17 + 0.085 / 0.037), 1e-4)
}

test "the surface is wet over a steel bridge, and dry away from it" {
  scene = Scene {
    wall: bridged_wall(30, 14, "steel"),
    climate: Climate { ..january, humidity: 60.0 },
  }

  solution = solved(scene.wall)
  [wet] = Temperatures(scene, solution).wet_surface() else panic("expected one stretch")
  expect 8 < wet.start <= 14 and wet.end == 30 - wet.start
}

test "nothing is at risk when it's no colder outdoors, even in saturated air" (
  sketch: Sketch,
  is_hot: Bool,
) {
  section = sketch.wall(6, 6)
  climate = Climate { indoor: 21.3, outdoor: if is_hot { 35.0 } else { 21.3 }, humidity: 100.0 }
  solution = solved(section)
  temperatures = Temperatures(Scene { wall: section, climate }, solution)
  expect temperatures.wet_surface() == []
  expect temperatures.exposures().all(found => found.cells_at_risk == 0)
}

test "each material's figures match a count of its cells" (sketch: Sketch, sweeps: u8) {
  section = sketch.wall(40, 8)
  solution = solver.solve(section, sweeps)
  exposures = Temperatures(Scene { wall: section, climate: january }, solution).exposures()
  var by_name = Map<Text, List<F64>>()
  for row in 0..section.rows {
    for column in 0..section.columns {
      temperature = january.temperature(solution.warmth.get(column, row))
      by_name.get_or_insert(section.material(column, row).name, []).push(temperature)
    }
  }

  expect exposures == by_name.map((name, cells) => {
    cells_at_risk = cells.count(cell => cell < january.dew_point())
    Exposure { name, cells: cells.size, cells_at_risk, coldest: cells.min() else F64.nan() }
  })
}
