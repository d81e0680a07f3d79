import ./climate { Climate }
import ./example_walls { Sketch, Stuff, bridged_wall, january, layered_wall, material }
import ./materials { Material }
import ./plain_places
import ./wall { Films }

fn solved(section: Wall) -> Solution { solver.solve(section, 50_000) }

test "a layered wall, worked by hand" {
  section = layered_wall(3)
  solution = solved(section)
  temperatures = Temperatures(Scene { wall: section, climate: january }, solution)
  flow = 30.0 / (0.13 + 0.01 / 0.25 + 0.09 / 0.037 + 0.04 / 0.77 + 0.04)
  expect temperatures.surface[1].is_near(20.0 - flow * 0.13, 1e-4)
  expect temperatures.centers(13)[1].is_near(-10.0 + flow * (0.04 + 0.005 / 0.77), 1e-4)
  expect temperatures.wet_surface() == []

  // The wool passes the dew point of 9.3 °C at 29 mm, so six of its nine rows are colder.
  exposures = temperatures.exposures()
  expect exposures.map(found => (found.name, found.cells_at_risk, found.cells))
    == [("plasterboard", 0, 3), ("mineral_wool", 18, 27), ("brick", 12, 12)]
  expect exposures[1].coldest.is_near(20.0 - flow * (0.17 + 0.09 / 0.037), 1e-4)
}

test "plain layers are as cold as they are by hand, whatever the size of the cells" (
  first: Stuff,
  others: List<Stuff>,
  has_films: Bool,
  is_hot: Bool,
) {
  // Each layer is 20 mm deep.
  layers = [material(first.name)] + others.first_items(5).map(stuff => material(stuff.name))
  films = if has_films { Films {} } else { Films { indoor: 0.0, outdoor: 0.0 } }
  climate = if is_hot { Climate { ..january, outdoor: 38.0 } } else { january }
  resistance = films.indoor + layers.sum(layer => 0.02 / layer.conductivity) + films.outdoor
  flow = climate.difference() / resistance
  depth = each(1, 2, 5)
  var section = Wall(2, depth * layers.size, 20_000 / depth, films, layers[0])
  var by_hand = Map<Text, F64>(), face: F64 = climate.indoor - flow * films.indoor
  for i, layer in layers {
    section.fill(Span { start: 0, end: 2 }, Span { start: i * depth, end: (i + 1) * depth }, layer)
    next_face = face - flow * 0.02 / layer.conductivity
    edit coldest = by_hand.get_or_insert(layer.name, face)
    coldest = min(coldest, min(face, next_face))
    face = next_face
  }

  solution = solved(section)
  exposures = Temperatures(Scene { wall: section, climate }, solution).exposures()
  expect solution.is_settled and exposures.map(found => found.name) == by_hand.keys()
  for found in exposures {
    expect found.coldest.is_near(by_hand[found.name], solver.tolerance * climate.difference().abs())
    expect (found.cells_at_risk > 0) == (by_hand[found.name] < climate.dew_point())
  }
}

test "the surface is wet over a steel bridge, and dry away from it" {
  scene = Scene {
    wall: bridged_wall(30, 14, "steel"),
    climate: Climate { ..january, humidity: 60.0 },
  }

  solution = solved(scene.wall)
  [wet] = Temperatures(scene, solution).wet_surface() else panic("expected one stretch")
  expect 8 < wet.start <= 14 and wet.end == 30 - wet.start
}

test "nothing is at risk when it's no colder outdoors, even in saturated air" (
  sketch: Sketch,
  is_hot: Bool,
) {
  section = sketch.wall(6, 6)
  climate = Climate { indoor: 21.3, outdoor: if is_hot { 35.0 } else { 21.3 }, humidity: 100.0 }
  solution = solved(section)
  temperatures = Temperatures(Scene { wall: section, climate }, solution)
  expect temperatures.wet_surface() == []
  expect temperatures.exposures().all(found => found.cells_at_risk == 0)
}

test "each cell's coldest place is the slow model's" (sketch: Sketch, sweeps: u8, is_hot: Bool) {
  section = sketch.wall(20, 8)
  climate = if is_hot { Climate { ..january, outdoor: 38.0 } } else { january }
  solution = solver.solve(section, sweeps)
  temperatures = Temperatures(Scene { wall: section, climate }, solution)
  for row in 0..section.rows {
    for column, found in temperatures.coldest_places(row) {
      expect found.is_near(plain_places.coldest(section, climate, solution, column, row), 1e-9)
    }
  }
}

test "materials that differ only in name have a joint" {
  var section = Wall(1, 2, 20_000, Films { indoor: 0.0, outdoor: 0.0 }, material("softwood"))
  section.fill(
    Span { start: 0, end: 1 },
    Span { start: 1, end: 2 },
    Material { ..material("softwood"), name: "pine" },
  )
  solution = solved(section)
  inner = Temperatures(Scene { wall: section, climate: january }, solution).exposures()[0]
  expect inner.coldest.is_near(5.0, 1e-4) and inner.cells_at_risk == 1
}

test "each material's figures match a count of its cells" (sketch: Sketch, sweeps: u8) {
  section = sketch.wall(40, 8)
  solution = solver.solve(section, sweeps)
  temperatures = Temperatures(Scene { wall: section, climate: january }, solution)
  var by_name = Map<Text, List<F64>>()
  for row in 0..section.rows {
    for column, temperature in temperatures.coldest_places(row) {
      by_name.get_or_insert(section.material(column, row).name, []).push(temperature)
    }
  }

  expect temperatures.exposures() == by_name.map((name, cells) => {
    cells_at_risk = cells.count(cell => cell < january.dew_point())
    Exposure { name, cells: cells.size, cells_at_risk, coldest: cells.min() else F64.nan() }
  })
}
