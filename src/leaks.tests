import ./example_walls { bridged_wall, layered_wall, material }
import ./wall_file

fn survey(section: Wall) -> Survey { Survey(section, solver.solve(section, 50_000)) }

test "a wall of plain layers has no leaks" {
  found = survey(layered_wall(6))
  expect found.leaks == [] and found.worst.is_near(found.best, 1e-5)
}

test "each bridge is found and named, and the steel one is worse" {
  var section = bridged_wall(70, 10, "softwood")
  section.fill(Span { start: 68, end: 70 }, Span { start: 1, end: 10 }, material("steel"))
  [wood, steel] = survey(section).leaks else panic("expected two leaks")
  expect wood.causes == ["softwood"] and steel.causes == ["steel"]
  expect 6 <= wood.columns.start <= 10 and 12 <= wood.columns.end <= 16
  expect 55 <= steel.columns.start <= 68 and steel.columns.end == 70
  expect steel.peak > 3.0 * wood.peak and steel.share > wood.share

  // A leak has more than its width's share of the loss.
  expect wood.share > F64(wood.columns.end - wood.columns.start) / 70.0
  expect wood.share + steel.share < 1.0
}

test "the sound wall on each side of a bare post isn't a leak" {
  scene = wall_file.parse("""
    indoor 20
    outdoor -10
    humidity 50
    width 1200
    cell 10
    layer mineral_wool 100
    stud steel 100 at 550
    layer polyiso 100
    layer brick 100
    """)

  expect survey(scene.wall).leaks.map(leak => leak.causes) == [["steel"]]
}
