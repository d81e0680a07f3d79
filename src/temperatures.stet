// The temperatures in a solved wall, with the wall and the climate that they're for.
part condensation

import ./climate { Climate }
import ./grid { Grid }
import ./scene { Scene }
import ./solver { Solution }
import ./wall { MaterialIndex, Span, Wall }

// In °C. The cells' temperatures are worked out a row at a time, so there's no second whole grid.
pub type Temperatures {
  pub readonly dew_point: F64,
  pub readonly surface: List<F64>,  // The face that the room touches, for each column.
  // The heat that each column takes from the room, in W/(m²·K).
  pub readonly u_values: List<F64>,
  pub readonly climate: Climate,
  pub readonly wall: read Wall,
  pub readonly warmth: read Grid,
} where wall.columns == warmth.columns and wall.rows == warmth.rows
  claim identical(@dew_point, @climate.dew_point()), @surface.size == @warmth.columns
  claim @warmth.is_cell_by_cell
  claim @u_values.size == @warmth.columns and every column, flow in @warmth.flows_in() {
    identical(@u_values[column], flow / (F64(@wall.cell_size) / 1e6))
  }

pub fn Temperatures.new(scene: Scene, solution: Solution) -> Temperatures {
  claim identical(result.climate, scene.climate), identical(result.warmth, solution.warmth)
  claim identical(result.wall, scene.wall)

  // The surface is colder than the room by the drop across the air's film.
  claim every column, temperature in result.surface {
    per_area = solution.warmth.flows_in()[column] / (F64(scene.wall.cell_size) / 1e6)
    Climate { indoor, outdoor, .. } = scene.climate
    identical(temperature, indoor - per_area * scene.wall.films.indoor * (indoor - outdoor))
  }

  Scene { wall, climate, .. } = scene
  u_values = solution.warmth.heat_entering().map(heat => heat / wall.cell_meters())
  surface =
    u_values.map(u_value => climate.indoor - u_value * wall.films.indoor * climate.difference())
  Temperatures {
    dew_point: climate.dew_point(),
    surface,
    u_values,
    climate,
    wall,
    warmth: solution.warmth,
  }
}

// Returns the highest U-value of these columns.
pub fn Temperatures.peak_u_value(self, columns: Span) -> F64 {
  @u_values[columns.start..columns.end].max_by(u_value => u_value)
    else panic("a stretch is never empty")
}

pub fn Temperatures.centers(self, row: Size) -> List<F64> {
  claim result.size == @warmth.columns

  var cells = @warmth.row(row)
  for edit cell in cells { cell = @climate.temperature(cell) }
  cells
}
