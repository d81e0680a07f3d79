// What a wall's lines mean, cell by cell, as README.md gives it. Only claims use these.
part of wall_builder

// The number of cells that a line's word stands for. It's -1 if that isn't a whole number.
spec fn Catalog.cells_in(self, word: Str) -> Int {
  if lengths.parse(word) is some(length) and length % @cell_size == 0 {
    length / @cell_size
  } else {
    -1
  }
}

spec fn Catalog.named(self, name: Str) -> Material? {
  if @custom.get(name) is some(material) { material } else { materials.built_in(name) }
}

// There's a layer for each of these lines, in order, and each begins where the one before ends.
spec fn Catalog.gives_layers(self, layer_lines: [Line], layers: [Layer]) -> Bool {
  layers.size == layer_lines.size and every i, layer in layers {
    layer_lines[i].words[..] is [name, thickness]
      and layer.line_number == layer_lines[i].number
      and @named(name) == layer.material
      and layer.rows.start == (if i == 0 { 0 } else { layers[i - 1].rows.end })
      and layer.rows.end - layer.rows.start == @cells_in(thickness) > 0
  }
}

spec fn is_in_stud(column: Int, first: Int, width: Int, spacing: Int) -> Bool {
  spacing > 0 and column >= first and (column - first) % spacing < width
}

spec fn Catalog.stud_covers(self, line: Line, layers: [Layer], column: Int, row: Int) -> Bool {
  layer = layers.last_where(above => above.line_number < line.number) else return false
  layer.rows.has(row) and match line.words[..] {
    [_, width, "at", start] => 0 <= column - @cells_in(start) < @cells_in(width)
    [_, width, "at", start, "every", step] =>
      is_in_stud(column, @cells_in(start), @cells_in(width), @cells_in(step))
    else => false
  }
}

spec fn Catalog.patch_covers(self, line: Line, column: Int, row: Int) -> Bool {
  line.words[..] is [_, "along", left, "to", right, "depth", near, "to", far]
    and @cells_in(left) <= column < @cells_in(right)
    and @cells_in(near) <= row < @cells_in(far)
}

// A cell is made of the last stud or patch that covers it, or else of its layer.
spec fn Catalog.material_at(
  self,
  lines: [Line],
  layers: [Layer],
  column: Int,
  row: Int,
) -> Material? {
  line = lines.last() else return layer_material(layers, row)
  is_covered = (line.keyword is :stud and @stud_covers(line, layers, column, row))
    or (line.keyword is :patch and @patch_covers(line, column, row))
  if is_covered and line.words.size > 0 {
    @named(line.words[0])
  } else {
    @material_at(lines[..lines.size - 1], layers, column, row)
  }
}

spec fn layer_material(layers: [Layer], row: Int) -> Material? {
  layer = try layers.last()
  if layer.rows.has(row) { layer.material } else { layer_material(layers[..layers.size - 1], row) }
}

spec fn is_layers_alone(wall: Wall, layers: [Layer]) -> Bool {
  every row in 0..wall.rows {
    every column in 0..wall.columns { layer_material(layers, row) == wall.material(column, row) }
  }
}

// Whether a stud's line can be followed: it has a layer, a material and whole cells, and it fits.
spec fn Catalog.stud_fits(self, line: Line, layers: [Layer], columns: Int) -> Bool {
  layers.any(above => above.line_number < line.number) and match line.words[..] {
    [name, width, "at", start] => @first_stud_fits(name, width, start, columns)
    [name, width, "at", start, "every", step] =>
      @first_stud_fits(name, width, start, columns) and @cells_in(step) >= @cells_in(width)
    else => false
  }
}

spec fn Catalog.first_stud_fits(self, name: Str, width: Str, start: Str, columns: Int) -> Bool {
  @named(name) is not none
    and 0 <= @cells_in(start) < @cells_in(start) + @cells_in(width) <= columns
}

spec fn Catalog.patch_fits(self, line: Line, columns: Int, rows: Int) -> Bool {
  line.words[..] is [name, "along", left, "to", right, "depth", near, "to", far]
    and @named(name) is not none
    and 0 <= @cells_in(left) < @cells_in(right) <= columns
    and 0 <= @cells_in(near) < @cells_in(far) <= rows
}

spec fn Catalog.all_fit(self, lines: [Line], layers: [Layer], columns: Int, rows: Int) -> Bool {
  every line in lines {
    (if line.keyword is :stud { @stud_fits(line, layers, columns) })
      and if line.keyword is :patch { @patch_fits(line, columns, rows) }
  }
}

// The wall has the size that its lines give it, every stud and patch is in it, and each cell has
// the material that the lines put there.
pub spec fn Catalog.describes(self, lines: [Line], layers: [Layer], wall: Wall) -> Bool {
  wall.cell_size == @cell_size
    and (any line in lines { line.keyword is :width })
    and (every line in lines {
      if line.keyword is :width {
        line.words[..] is [width] and wall.columns == @cells_in(width)
      }
    })
    and @gives_layers(lines.filter(line => line.keyword is :layer), layers)
    and layers.size > 0
    and wall.rows == layers[layers.size - 1].rows.end
    and @all_fit(lines, layers, wall.columns, wall.rows)
    and (every row in 0..wall.rows { layer_material(layers, row) == wall.layer(row) })
    and every row in 0..wall.rows {
      every column in 0..wall.columns {
        @material_at(lines, layers, column, row) == wall.material(column, row)
      }
    }
}
