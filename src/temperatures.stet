// The temperatures in a solved wall, with the wall and the climate that they're for.
part condensation

import ./climate { Climate }
import ./grid { Grid }
import ./scene { Scene }
import ./solver { Solution }
import ./wall { Span, Wall }

// In °C. The cells' temperatures are worked out a row at a time, so there's no second whole grid.
pub type Temperatures {
  pub readonly dew_point: F64,
  pub readonly surface: List<F64>,  // The face that the room touches, for each column.
  pub readonly climate: Climate,
  pub readonly wall: read Wall,
  pub readonly warmth: read Grid,
} where wall.columns == warmth.columns and wall.rows == warmth.rows
  claim identical(@dew_point, @climate.dew_point()), @surface.size == @warmth.columns
  claim @warmth.is_cell_by_cell

pub fn Temperatures.new(scene: Scene, solution: Solution) -> Temperatures {
  claim identical(result.climate, scene.climate), identical(result.warmth, solution.warmth)
  claim identical(result.wall, scene.wall)

  // The surface is colder than the room by the drop across the air's film.
  claim every column, temperature in result.surface {
    per_area = solution.warmth.flows_in()[column] / (F64(scene.wall.cell_size) / 1e6)
    Climate { indoor, outdoor, .. } = scene.climate
    identical(temperature, indoor - per_area * scene.wall.films.indoor * (indoor - outdoor))
  }

  Scene { wall, climate, .. } = scene
  surface = solution.warmth.heat_entering().map(heat => {
    per_area = heat / wall.cell_meters()
    climate.indoor - per_area * wall.films.indoor * climate.difference()
  })

  Temperatures { dew_point: climate.dew_point(), surface, climate, wall, warmth: solution.warmth }
}

pub fn Temperatures.centers(self, row: Size) -> List<F64> {
  claim result.size == @warmth.columns

  var cells = @warmth.row(row)
  for edit cell in cells { cell = @climate.temperature(cell) }
  cells
}
