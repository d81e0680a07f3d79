// A slow model of a cell's places, which follows the heat through one resistance at a time.
import ./climate { Climate }
import ./grid
import ./solver { Solution }
import ./wall { Wall }

// Returns the temperature of a cell's coldest place.
pub fn coldest(wall: Wall, climate: Climate, solution: Solution, column: Size, row: Size) -> F64 {
  own = wall.material(column, row)
  center = climate.temperature(grid.warmth_at(solution.warmth, column, row))
  half_cell = wall.cell_meters() / 2.0

  // What's beyond each side where the material ends, and the resistance from that side to it.
  var beyond = List<(F64, F64)>()
  if row == 0 { beyond.push((climate.indoor, wall.films.indoor)) }
  if row == wall.rows - 1 { beyond.push((climate.outdoor, wall.films.outdoor)) }
  for (x, y) in [(column - 1, row), (column + 1, row), (column, row - 1), (column, row + 1)] {
    if not (0 <= x < wall.columns and 0 <= y < wall.rows) { continue }
    other = wall.material(x, y)
    if other.name == own.name { continue }
    beyond.push(
      (climate.temperature(grid.warmth_at(solution.warmth, x, y)), half_cell / other.conductivity)
    )
  }

  inside = half_cell / own.conductivity
  var lowest = center
  for (temperature, outside) in beyond {
    flow = (center - temperature) / (inside + outside)
    lowest = min(lowest, center - flow * inside)
  }

  lowest
}
