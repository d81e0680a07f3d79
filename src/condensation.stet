// The temperatures in a solved wall, and which of them are below the indoor dew point.
import ./climate { Climate }
import ./grid { Grid }
import ./solver { Solution }
import ./wall { Span, Wall }
import ./wall_file { Scene }

// In °C. The cells' temperatures are worked out a row at a time, so there's no second whole grid.
pub type Temperatures {
  pub readonly dew_point: F64,
  pub readonly surface: List<F64>,  // The face that the room touches, for each column.
  pub readonly climate: Climate,
  pub readonly warmth: read Grid,
}
  claim identical(@dew_point, @climate.dew_point()), @surface.size == @warmth.columns

// Whether a cell is colder than the dew point.
pub spec fn Temperatures.is_cold(self, column: Int, row: Int) -> Bool {
  @climate.outdoor + @warmth.at(column, row) * (@climate.indoor - @climate.outdoor) < @dew_point
}

pub fn Temperatures.new(scene: Scene, solution: Solution) -> Temperatures {
  claim identical(result.climate, scene.climate), identical(result.warmth, solution.warmth)

  // The surface is colder than the room by the drop across the air's film.
  claim every column, temperature in result.surface {
    per_area = solution.warmth.flows_in()[column] / (F64(scene.wall.cell_size) / 1e6)
    Climate { indoor, outdoor, .. } = scene.climate
    identical(temperature, indoor - per_area * scene.wall.films.indoor * (indoor - outdoor))
  }

  Scene { wall, climate } = scene
  surface = solution.warmth.heat_entering().map(heat => {
    per_area = heat / wall.cell_meters()
    climate.indoor - per_area * wall.films.indoor * climate.difference()
  })

  Temperatures { dew_point: climate.dew_point(), surface, climate, warmth: solution.warmth }
}

pub fn Temperatures.row(self, row: Size) -> List<F64> {
  claim result.size == @warmth.columns
  claim every column, cell in result { (cell < @dew_point) == @is_cold(column, row) }

  var cells = @warmth.row(row)
  for edit cell in cells { cell = @climate.temperature(cell) }
  cells
}

pub fn Temperatures.is_at_risk(self, temperature: F64) -> Bool { temperature < @dew_point }

// Returns the stretches of the room's surface where water will form.
pub fn Temperatures.wet_surface(self) -> List<Span> {
  wall.stretches(@surface.map(temperature => @is_at_risk(temperature)))
}

// How one material fares, over all the cells that are made of it.
pub data Exposure { name: Text, cells: Int = 0, cells_at_risk: Int = 0, coldest: F64 }

// Lists the materials in the order that they're met, going from the room outward.
pub fn Temperatures.exposures(self, section: Wall) -> List<Exposure> {
  var by_material = Map<Size, Exposure>()
  for band in section.bands {
    runs = band.cells.chunks_by(material => material)
    for row in band.rows.start..band.rows.end {
      temperatures = @row(row)
      var column = 0
      for run in runs {
        edit exposure = by_material.get_or_insert_by(run[0], () => {
          Exposure { name: section.materials[run[0]].name, coldest: temperatures[column] }
        })

        exposure.add(temperatures[column..][..run.size], @dew_point)
        column += run.size
      }
    }
  }

  by_material.values()
}

simd fn Exposure.add(edit self, temperatures: [F64], dew_point: F64) {
  var at_risk = 0, coldest = @coldest
  for temperature in temperatures {
    at_risk += Int(temperature < dew_point)
    coldest = min(coldest, temperature)
  }

  @cells += temperatures.size
  @cells_at_risk += at_risk
  @coldest = coldest
}
