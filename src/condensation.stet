// The temperatures in a solved wall, and which of them are below the indoor dew point.
import ./climate { Climate }
import ./grid { Grid }
import ./solver { Solution }
import ./wall { Span, Wall }
import ./wall_file { Scene }

// In °C. The cells' temperatures are worked out a row at a time, so there's no second whole grid.
pub type Temperatures {
  pub readonly dew_point: F64,
  pub readonly surface: List<F64>,  // The face that the room touches, for each column.
  pub readonly climate: Climate,
  pub readonly wall: read Wall,
  pub readonly warmth: read Grid,
}
  claim identical(@dew_point, @climate.dew_point()), @surface.size == @warmth.columns

// Whether a cell is colder than the dew point.
pub spec fn Temperatures.is_cold(self, column: Int, row: Int) -> Bool {
  @climate.outdoor + @warmth.at(column, row) * (@climate.indoor - @climate.outdoor) < @dew_point
}

pub fn Temperatures.new(scene: Scene, solution: Solution) -> Temperatures {
  claim identical(result.climate, scene.climate), identical(result.warmth, solution.warmth)

  // The surface is colder than the room by the drop across the air's film.
  claim every column, temperature in result.surface {
    per_area = solution.warmth.flows_in()[column] / (F64(scene.wall.cell_size) / 1e6)
    Climate { indoor, outdoor, .. } = scene.climate
    identical(temperature, indoor - per_area * scene.wall.films.indoor * (indoor - outdoor))
  }

  Scene { wall, climate } = scene
  surface = solution.warmth.heat_entering().map(heat => {
    per_area = heat / wall.cell_meters()
    climate.indoor - per_area * wall.films.indoor * climate.difference()
  })

  Temperatures { dew_point: climate.dew_point(), surface, climate, wall, warmth: solution.warmth }
}

pub fn Temperatures.row(self, row: Size) -> List<F64> {
  claim result.size == @warmth.columns
  claim every column, cell in result { (cell < @dew_point) == @is_cold(column, row) }

  var cells = @warmth.row(row)
  for edit cell in cells { cell = @climate.temperature(cell) }
  cells
}

pub fn Temperatures.is_at_risk(self, temperature: F64) -> Bool { temperature < @dew_point }

// Returns the stretches of the room's surface where water will form.
pub fn Temperatures.wet_surface(self) -> List<Span> {
  claim every span in result { span.start < span.end <= @surface.size }
  claim every column, temperature in @surface {
    (temperature < @dew_point) == any span in result { span.has(column) }
  }

  wall.stretches(@surface.map(temperature => @is_at_risk(temperature)))
}

// How one material fares, over all the cells that are made of it.
pub data Exposure { name: Text, cells: Int = 0, cells_at_risk: Int = 0, coldest: F64 }

// Whether a cell is made of the material that has this place in the wall's list.
spec fn is_made_of(section: Wall, material: Int, column: Int, row: Int) -> Bool {
  0 <= column < section.columns and 0 <= row < section.rows and section.row(row)[column] == material
}

// How many cells of a material there are, before some column of a row.
spec fn cells_in_row(section: Wall, material: Int, row: Int, end: Int) -> Int {
  range_list(0, end).count(column => is_made_of(section, material, column, row))
}

// How many of those are below the dew point.
spec fn Temperatures.cold_in_row(self, material: Int, row: Int, end: Int) -> Int {
  range_list(0, end)
    .count(column => is_made_of(@wall, material, column, row) and @is_cold(column, row))
}

// Whether an exposure has a material's name, and the counts of its cells in the first `rows` rows.
pub spec fn Temperatures.counts(self, material: Int, rows: Int, exposure: Exposure) -> Bool {
  0 <= material < @wall.materials.size
    and exposure.name == @wall.materials[material].name
    and exposure.cells
      == range_list(0, rows).sum(row => cells_in_row(@wall, material, row, @wall.columns))
    and exposure.cells_at_risk
      == range_list(0, rows).sum(row => @cold_in_row(material, row, @wall.columns))
}

// Lists the materials in the order that they're met, going from the room outward.
pub fn Temperatures.exposures(self) -> List<Exposure> {
  claim result.size == @wall.materials_in_use().size
  claim every i, material in @wall.materials_in_use() { @counts(material, @wall.rows, result[i]) }

  spans = @wall.column_spans()
  var by_material =
    @wall.materials.map(material => Exposure { name: material.name, coldest: F64.infinity() })
  for row in 0..@wall.rows {
    invariant every material, exposure in by_material { @counts(material, row, exposure) }

    @add_row(edit by_material, spans, row)
  }

  @wall.materials_in_use().map(material => by_material[material])
}

fn Temperatures.add_row(self, edit by_material: [Exposure], spans: [Span], row: Size) {
  require row < @wall.rows
  proved require wall.are_in_line(spans, @wall.columns)
  proved require every span in spans { @wall.is_uniform(span) }

  claim every material, exposure in by_material {
    @adds_row(material, row, @wall.columns, (old by_material)[material], exposure)
  }

  (temperatures, cells) = (@row(row), @wall.row(row))
  for i, span in spans {
    invariant every material, exposure in by_material {
      end = if i == 0 { 0 } else { spans[i - 1].end }
      @adds_row(material, row, end, (old by_material)[material], exposure)
    }

    prove every column in span.start..span.end { cells[column] == cells[span.start] }
    prove every material in 0..by_material.size {
      every end in span.start..span.end + 1 {
        cells_in_row(@wall, material, row, end) - cells_in_row(@wall, material, row, span.start)
          == if material == cells[span.start] { end - span.start } else { 0 }
      }
    }

    by_material[cells[span.start]].add(temperatures[span.start..span.end], @dew_point)
    prove every material in 0..by_material.size {
      every end in span.start..span.end + 1 {
        @cold_in_row(material, row, end) - @cold_in_row(material, row, span.start)
          == if material == cells[span.start] {
            temperatures[span.start..end].count(cell => cell < @dew_point)
          } else {
            0
          }
      }
    }
  }
}

// Whether `after` counts a material's cells before some column of a row, on top of `before`.
spec fn Temperatures.adds_row(
  self,
  material: Int,
  row: Int,
  end: Int,
  before: Exposure,
  after: Exposure,
) -> Bool {
  after.name == before.name
    and after.cells == before.cells + cells_in_row(@wall, material, row, end)
    and after.cells_at_risk == before.cells_at_risk + @cold_in_row(material, row, end)
}

simd fn Exposure.add(edit self, temperatures: [F64], dew_point: F64) {
  claim @name == old @name, @cells == old @cells + temperatures.size
  claim @cells_at_risk == old @cells_at_risk + temperatures.count(cell => cell < dew_point)

  var at_risk = 0, coldest = @coldest
  for temperature in temperatures {
    at_risk += Int(temperature < dew_point)
    coldest = min(coldest, temperature)
  }

  @cells += temperatures.size
  @cells_at_risk += at_risk
  @coldest = coldest
}
