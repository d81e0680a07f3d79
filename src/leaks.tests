import ./climate { Climate }
import ./example_designs { Design }
import ./example_files { opening }
import ./example_walls { Stuff, bridged_wall, january, layered_wall, material, span_within }
import ./plain_leaks
import ./scene { Scene }
import ./solver
import ./wall { Films }
import ./wall_file

// A wall's survey, with the U-value of each column and of the worst.
data Surveyed { sound: F64, leaks: List<Leak>, u_values: List<F64>, worst: F64 }

fn survey(section: Wall, air: Climate = january) -> Surveyed {
  scene = Scene { wall: section, climate: air }
  solution = solver.solve(section, 50_000)
  temperatures = Temperatures(scene, solution)
  Survey { sound, leaks } = Survey(temperatures)
  worst = temperatures.peak_u_value(Span { start: 0, end: section.columns })
  Surveyed { sound, leaks, u_values: temperatures.u_values, worst }
}

test "a wall of plain layers has no leaks" {
  found = survey(layered_wall(6))
  expect found.leaks == [] and found.worst.is_near(found.sound, 1e-5)
}

test "each bridge is found and named, and the steel one is worse" {
  var section = bridged_wall(70, 10, "softwood")
  section.fill(Span { start: 68, end: 70 }, Span { start: 1, end: 10 }, material("steel"))
  [wood, steel] = survey(section).leaks else panic("expected two leaks")
  expect wood.causes == ["softwood"] and steel.causes == ["steel"]
  expect 6 <= wood.columns.start <= 10 and 12 <= wood.columns.end <= 16
  expect 55 <= steel.columns.start <= 68 and steel.columns.end == 70
  expect steel.peak > 3.0 * wood.peak and steel.share > wood.share

  // A leak has more than its width's share of the loss.
  expect wood.share > F64(wood.columns.end - wood.columns.start) / 70.0
  expect wood.share + steel.share < 1.0
}

test "the sound wall on each side of a bare post isn't a leak" {
  scene = wall_file.parse("""
    {opening(width: 1200)}
    layer mineral_wool 100
    stud steel 100 at 550
    layer polyiso 100
    layer brick 100
    """)

  expect survey(scene.wall).leaks.map(leak => leak.causes) == [["steel"]]
}

test "a bridge makes a leak just where much more heat passes than did without it" (
  has_films: Bool,
  layer: Stuff,
  layer_rows: (u8, u8),
  bridge_columns: (u8, u8),
  bridge_rows: (u8, u8),
) {
  films = if has_films { Films {} } else { Films { indoor: 0.0, outdoor: 0.0 } }
  var section = Wall(24, 8, 20_000, films, material("polyiso"))
  section.set_layer(span_within(layer_rows, 8), material(layer.name))
  sound = survey(section).worst

  section.fill(span_within(bridge_columns, 12), span_within(bridge_rows, 8), material("aluminum"))
  found = survey(section)
  for column, u_value in found.u_values {
    is_listed = found.leaks.any(leak => leak.columns.start <= column < leak.columns.end)
    if u_value < 1.499 * sound { expect not is_listed }
    if u_value > 1.501 * sound { expect is_listed }
  }
}

test "the leaks are just the stretches that pass over 1.5 times the sound wall's heat" (
  design: Design,
) {
  scene = wall_file.parse(design.text())
  found = survey(scene.wall, scene.climate)
  sound = plain_leaks.sound_u_value(design)
  degrees = scene.climate.difference().abs()
  is_leaking = found.u_values.map(u_value => u_value * degrees > 1.5 * sound * degrees)
  expect found.leaks.map(leak => leak.columns) == wall.stretches(is_leaking)
  expect found.sound.is_near(sound, 1e-9)
}

test "a leak is blamed on just what conducts better than the sound wall there" (design: Design) {
  for leak in survey(wall_file.parse(design.text()).wall).leaks {
    expect leak.causes == plain_leaks.suspects(design, leak.columns)
  }
}

test "a wall that loses over 1.5 times what its layers would is never free of leaks" (
  design: Design,
) {
  text = design.text()
  (whole, layers) = (wall_file.parse(text).wall, wall_file.parse(text, :all_parts).wall)
  (loss, layers_loss) = (solver.solve(whole, 50_000), solver.solve(layers, 50_000))
  if loss.u_value(whole) > 1.501 * layers_loss.u_value(layers) {
    expect not survey(whole).leaks.is_empty()
  }
}
