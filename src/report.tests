import ./example_walls { Stuff, january, material, span_within }
import ./wall { Films }

test "every leak's line says what it goes through" (
  has_films: Bool,
  base: Stuff,
  post_columns: (u8, u8),
  cover: Stuff,
  cover_rows: (u8, u8),
) {
  films = if has_films { Films {} } else { Films { indoor: 0.0, outdoor: 0.0 } }
  var wall = Wall(24, 8, 20_000, films, material(base.name))
  post = span_within(post_columns, 24)
  wall.fill(post, Span { start: 0, end: 8 }, material("steel"))
  wall.fill(post, span_within(cover_rows, 8), material(cover.name))
  scene = Scene { wall, climate: january }
  solution = solver.solve(wall, 50_000)
  temperatures = Temperatures(scene, solution)
  listed = leak_list(temperatures)
  rows = listed.lines().filter(line => line.contains(" mm "))
  expect rows.size == Survey(temperatures).leaks.size
  for row in rows {
    expect row.cut('%').1 is some(through) and not through.is_blank()
  }
}
