// Which places in a solved wall are below the indoor dew point.
part of temperatures

// Whether any of a cell's places is colder than the dew point. Those are its center, and the middle
// of each side where its material ends.
pub spec fn Temperatures.is_cold(self, column: Int, row: Int) -> Bool {
  opaque
  @temperature_of(@warmth.at(column, row)) < @dew_point
    or @is_cold_joint(column, row, column - 1, row)
    or @is_cold_joint(column, row, column + 1, row)
    or @is_cold_joint(column, row, column, row - 1)
    or @is_cold_joint(column, row, column, row + 1)
    or (row == 0 and 0 <= column < @surface.size and @surface[column] < @dew_point)
    or (row == @wall.rows - 1 and @outdoor_side(column) < @dew_point)
}

// The temperature that a warmth stands for.
spec fn Temperatures.temperature_of(self, warmth: F64) -> F64 {
  @climate.outdoor + warmth * (@climate.indoor - @climate.outdoor)
}

spec fn has_cell(section: Wall, column: Int, row: Int) -> Bool {
  0 <= column < section.columns and 0 <= row < section.rows
}

// Whether a cell's neighbor is of another material, and the side between them is below the dew
// point. That side is at the mean of the two centers, weighted by their conductivities.
spec fn Temperatures.is_cold_joint(
  self,
  column: Int,
  row: Int,
  to_column: Int,
  to_row: Int,
) -> Bool {
  opaque
  if not (has_cell(@wall, column, row) and has_cell(@wall, to_column, to_row)) { return false }
  (own, other) = (@wall.material(column, row), @wall.material(to_column, to_row))
  sum = own.conductivity * @warmth.at(column, row)
    + other.conductivity * @warmth.at(to_column, to_row)
  own.name != other.name
    and @temperature_of(sum / (own.conductivity + other.conductivity)) < @dew_point
}

// The outdoor surface is warmer than the air by the drop across the air's film.
spec fn Temperatures.outdoor_side(self, column: Int) -> F64 {
  per_area = (@warmth.flows_out().get(column) else 0.0) / (F64(@wall.cell_size) / 1e6)
  @temperature_of(per_area * @wall.films.outdoor)
}

// Returns the temperature of each cell's coldest place.
pub fn Temperatures.coldest_places(self, row: Size) -> List<F64> {
  claim result.size == @warmth.columns
  claim every column, place in result { (place < @dew_point) == @is_cold(column, row) }

  var coldest = @coldest_along(row)
  if row == 0 {
    keep_colder(edit coldest, @surface)
  } else {
    @add_joints(edit coldest, row, row - 1)
  }

  if row == @wall.rows - 1 {
    keep_colder(edit coldest, @outdoor_surface())
  } else {
    @add_joints(edit coldest, row, row + 1)
  }

  coldest
}

// Returns the coldest of each cell's center and its joints with the cells on its left and right.
fn Temperatures.coldest_along(self, row: Size) -> List<F64> {
  claim result.size == @warmth.columns
  claim every column, place in result {
    (place < @dew_point)
      == (@temperature_of(@warmth.at(column, row)) < @dew_point
        or @is_cold_joint(column, row, column - 1, row)
        or @is_cold_joint(column, row, column + 1, row))
  }

  (cells, warmths) = (@wall.row(row), @warmth.row(row))
  var coldest = warmths.map(warmth => @climate.temperature(warmth))
  for right in 1..cells.size {
    invariant every column, place in coldest {
      (place < @dew_point)
        == (@temperature_of(@warmth.at(column, row)) < @dew_point
          or (column < right and @is_cold_joint(column, row, column - 1, row))
          or (column + 1 < right and @is_cold_joint(column, row, column + 1, row)))
    }

    left = right - 1
    if cells[left] == cells[right] { continue }  // This is only for speed.
    joint = @joint(cells[left], warmths[left], cells[right], warmths[right]) else continue

    // The place belongs to both cells.
    prove (joint < @dew_point) == @is_cold_joint(left, row, right, row)
    prove (joint < @dew_point) == @is_cold_joint(right, row, left, row)
    coldest[left] = coldest[left].min_ignoring_nan(joint)
    coldest[right] = coldest[right].min_ignoring_nan(joint)
  }

  coldest
}

// Takes in the joints that a row's cells have with those of a row beside it.
fn Temperatures.add_joints(self, edit coldest: [F64], row: Size, to_row: Size) {
  require coldest.size == @wall.columns, row < @wall.rows, to_row < @wall.rows

  claim every column, place in coldest {
    (place < @dew_point)
      == ((old coldest)[column] < @dew_point or @is_cold_joint(column, row, column, to_row))
  }

  // A band's rows are all alike, so most rows have no such joints.
  if @wall.band_of(row) == @wall.band_of(to_row) { return }

  (cells, warmths) = (@wall.row(row), @warmth.row(row))
  (to_cells, to_warmths) = (@wall.row(to_row), @warmth.row(to_row))
  for column, edit place in coldest {
    joint =
      @joint(cells[column], warmths[column], to_cells[column], to_warmths[column]) else continue
    place = place.min_ignoring_nan(joint)
  }
}

// Returns the temperature of the side between two neighbors, if their materials differ.
fn Temperatures.joint(
  self,
  own: MaterialIndex,
  own_warmth: F64,
  other: MaterialIndex,
  other_warmth: F64,
) -> F64? {
  (near, far) = (@wall.materials[own], @wall.materials[other])
  if near.name == far.name { return none }

  // A mean of the temperatures themselves could round to below a dew point that both are at.
  sum = near.conductivity * own_warmth + far.conductivity * other_warmth
  @climate.temperature(sum / (near.conductivity + far.conductivity))
}

fn Temperatures.outdoor_surface(self) -> List<F64> {
  claim result.size == @warmth.columns
  claim every column, side in result { identical(side, @outdoor_side(column)) }

  @warmth.heat_leaving()
    .map(heat => @climate.temperature(heat / @wall.cell_meters() * @wall.films.outdoor))
}

fn keep_colder(edit coldest: [F64], sides: [F64]) {
  require sides.size == coldest.size

  claim every column, place in coldest {
    identical(place, (old coldest)[column].min_ignoring_nan(sides[column]))
  }

  for column, edit place in coldest { place = place.min_ignoring_nan(sides[column]) }
}

pub fn Temperatures.is_at_risk(self, temperature: F64) -> Bool { temperature < @dew_point }

// Returns the stretches of the room's surface where water will form.
pub fn Temperatures.wet_surface(self) -> List<Span> {
  claim every span in result { span.start < span.end <= @surface.size }
  claim every column, temperature in @surface {
    (temperature < @dew_point) == any span in result { span.has(column) }
  }

  wall.stretches(@surface.map(temperature => @is_at_risk(temperature)))
}

// How one material fares, over all the cells that are made of it.
pub data Exposure { name: Text, cells: Int = 0, cells_at_risk: Int = 0, coldest: F64 }

// Whether a cell is made of the material that has this index in the wall's list.
spec fn is_made_of(section: Wall, index: Int, column: Int, row: Int) -> Bool {
  has_cell(section, column, row) and section.row(row)[column] == index
}

// How many cells of a material there are, before some column of a row.
spec fn cells_in_row(section: Wall, index: Int, row: Int, end: Int) -> Int {
  range_list(0, end).count(column => is_made_of(section, index, column, row))
}

// How many of those have a place that's below the dew point.
spec fn Temperatures.cold_in_row(self, index: Int, row: Int, end: Int) -> Int {
  range_list(0, end)
    .count(column => is_made_of(@wall, index, column, row) and @is_cold(column, row))
}

// Whether an exposure has a material's name, and the counts of its cells in the first `rows` rows.
pub spec fn Temperatures.counts(self, index: Int, rows: Int, exposure: Exposure) -> Bool {
  0 <= index < @wall.materials.size
    and exposure.name == @wall.materials[index].name
    and exposure.cells
      == range_list(0, rows).sum(row => cells_in_row(@wall, index, row, @wall.columns))
    and exposure.cells_at_risk
      == range_list(0, rows).sum(row => @cold_in_row(index, row, @wall.columns))
}

// Lists the materials in the order that they're met, going from the room outward.
pub fn Temperatures.exposures(self) -> List<Exposure> {
  claim result.size == @wall.indexes_in_use().size
  claim every i, index in @wall.indexes_in_use() { @counts(index, @wall.rows, result[i]) }

  spans = @wall.column_spans()
  var by_material =
    @wall.materials.map(material => Exposure { name: material.name, coldest: F64.infinity() })
  for row in 0..@wall.rows {
    invariant every index, exposure in by_material { @counts(index, row, exposure) }

    @add_row(edit by_material, spans, row)
  }

  @wall.indexes_in_use().map(index => by_material[index])
}

fn Temperatures.add_row(self, edit by_material: [Exposure], spans: [Span], row: Size) {
  require row < @wall.rows
  proved require wall.are_in_line(spans, @wall.columns)
  proved require every span in spans { @wall.is_uniform(span) }

  claim every index, exposure in by_material {
    @adds_row(index, row, @wall.columns, (old by_material)[index], exposure)
  }

  (temperatures, cells) = (@coldest_places(row), @wall.row(row))
  for i, span in spans {
    invariant every index, exposure in by_material {
      end = if i == 0 { 0 } else { spans[i - 1].end }
      @adds_row(index, row, end, (old by_material)[index], exposure)
    }

    prove every column in span.start..span.end { cells[column] == cells[span.start] }
    prove every index in 0..by_material.size {
      every end in span.start..span.end + 1 {
        cells_in_row(@wall, index, row, end) - cells_in_row(@wall, index, row, span.start)
          == if index == cells[span.start] { end - span.start } else { 0 }
      }
    }

    by_material[cells[span.start]].add(temperatures[span.start..span.end], @dew_point)
    prove every index in 0..by_material.size {
      every end in span.start..span.end + 1 {
        @cold_in_row(index, row, end) - @cold_in_row(index, row, span.start)
          == if index == cells[span.start] {
            temperatures[span.start..end].count(cell => cell < @dew_point)
          } else {
            0
          }
      }
    }
  }
}

// Whether `after` counts a material's cells before some column of a row, on top of `before`.
spec fn Temperatures.adds_row(
  self,
  index: Int,
  row: Int,
  end: Int,
  before: Exposure,
  after: Exposure,
) -> Bool {
  after.name == before.name
    and after.cells == before.cells + cells_in_row(@wall, index, row, end)
    and after.cells_at_risk == before.cells_at_risk + @cold_in_row(index, row, end)
}

simd fn Exposure.add(edit self, temperatures: [F64], dew_point: F64) {
  claim @name == old @name, @cells == old @cells + temperatures.size
  claim @cells_at_risk == old @cells_at_risk + temperatures.count(cell => cell < dew_point)

  var at_risk = 0, coldest = @coldest
  for temperature in temperatures {
    at_risk += Int(temperature < dew_point)
    coldest = min(coldest, temperature)
  }

  @cells += temperatures.size
  @cells_at_risk += at_risk
  @coldest = coldest
}
