// The temperatures in a solved wall, and which of them are below the indoor dew point.
import ./solver { Solution }
import ./wall { Span, Wall }
import ./wall_file { Scene }

// In °C.
pub data Temperatures {
  dew_point: F64,
  surface: List<F64>,      // The face that the room touches, for each column.
  cells: List<List<F64>>,  // As `cells[row][column]`.
}

pub fn Temperatures.new(scene: Scene, solution: Solution) -> Temperatures {
  Scene { wall, climate } = scene
  surface = List.filled_by(wall.columns, column => {
    per_area = solver.heat_entering(wall, solution.warmth, column) / wall.cell_meters()
    climate.indoor - per_area * wall.films.indoor * climate.difference()
  })

  cells = List.filled_by(wall.rows, row => {
    List.filled_by(wall.columns, column => climate.temperature(solution.warmth.get(column, row)))
  })

  Temperatures { dew_point: climate.dew_point(), surface, cells }
}

pub fn Temperatures.is_at_risk(self, temperature: F64) -> Bool { temperature < @dew_point }

// Returns the stretches of the room's surface where water will form.
pub fn Temperatures.wet_surface(self) -> List<Span> {
  wall.stretches(@surface.map(temperature => @is_at_risk(temperature)))
}

// How one material fares, over all the cells that are made of it.
pub data Exposure { name: Text, cells: Int = 0, cells_at_risk: Int = 0, coldest: F64 }

// Lists the materials in the order that they're met, going from the room outward.
pub fn Temperatures.exposures(self, section: Wall) -> List<Exposure> {
  var by_material = Map<Size, Exposure>()
  for row, temperatures in @cells {
    for column, material in section.row(row) {
      temperature = temperatures[column]
      edit exposure = by_material.get_or_insert_by(material, () => {
        Exposure { name: section.materials[material].name, coldest: temperature }
      })

      exposure.cells += 1
      exposure.cells_at_risk += Int(@is_at_risk(temperature))
      exposure.coldest = min(exposure.coldest, temperature)
    }
  }

  by_material.values()
}
