// Builds a wall from the lines for its width, its layers, its studs and its patches.
part wall_meaning

import ./lengths { CellSize, Length }
import ./materials { Material }
import ./scene { Parts }
import ./wall { Films, Span, Wall }
import ./wall_lines { Line }
import ./wall_settings

// What the lengths and names in a layer, a stud or a patch refer to.
pub data Catalog { cell_size: CellSize, custom: Map<Text, Material> }

fn Catalog.material(self, line: Line, name: Str) -> Material {
  claim if succeeds { @named(name) == result } else { @named(name) is none }

  if @custom.get(name) is some(material) { return material }
  materials.built_in(name) else fail line.invalid("there's no material named '{name}'")
}

// Rounding could drop a sheet of steel or double it, so a length that doesn't fit is refused.
fn Catalog.cells(self, line: Line, word: Str) -> Size {
  claim if succeeds { result == @cells_in(word) } else { @cells_in(word) < 0 }

  lengths.in_cells(line.length(word), @cell_size) else {
    cell = lengths.in_millimeters(@cell_size)
    fail line.invalid("{word} mm isn't a whole number of {cell} mm cells; change it or the cell")
  }
}

fn Catalog.size(self, line: Line, word: Str) -> Size {
  claim if succeeds { result == @cells_in(word) > 0 } else { @cells_in(word) <= 0 }

  cells = @cells(line, word)
  if cells == 0 { fail line.invalid("a size can't be 0") }
  cells
}

pub type Layer { line_number: Int, rows: Span, material: Material }

pub fn read_layers(lines: [Line], catalog: Catalog) -> List<Layer> {
  claim if succeeds {
    catalog.gives_layers(lines.filter(line => line.keyword is :layer), result)
  }

  var layers = List<Layer>(), depth: Size = 0
  for at, line in lines {
    invariant catalog.gives_layers(lines[..at].filter(done => done.keyword is :layer), layers)
    invariant depth == if layers.size == 0 { 0 } else { layers[layers.size - 1].rows.end }

    if line.keyword is not :layer { continue }
    [name, thickness] = line.words[..] else fail line.misused()
    material = catalog.material(line, name)
    rows = Span { start: depth, end: depth + catalog.size(line, thickness) }
    if Length.of(rows.end * catalog.cell_size) is none {
      fail line.invalid("the layers add up to more than 100000 mm")
    }

    layers.push(Layer { line_number: line.number, rows, material })
    depth = rows.end
  }

  layers
}

pub fn build_wall(lines: [Line], catalog: Catalog) -> (Wall, Parts) {
  claim if succeeds {
    read_layers(lines, catalog) returns given and catalog.describes(lines, given, result.0)
  }

  claim if succeeds { wall_settings.gives_films(lines, result.0.films) }

  columns = read_width(lines, catalog)
  layers = read_layers(lines, catalog)
  if layers.is_empty() { fail wall_settings.missing(:layer) }
  var wall = lay_layers(layers, columns, catalog.cell_size, wall_settings.read_films(lines))
  parts = add_parts(edit wall, lines, layers, catalog)
  (wall, parts)
}

// Returns the number of columns.
fn read_width(lines: [Line], catalog: Catalog) -> Size {
  line = wall_settings.required(lines, :width)
  catalog.size(line, line.words[0])
}

// Makes a wall of the layers alone.
fn lay_layers(layers: [Layer], columns: Size, cell_size: CellSize, films: Films) -> Wall {
  require layers.size > 0
  proved require every i, layer in layers {
    layer.rows.start == if i == 0 { 0 } else { layers[i - 1].rows.end }
  }

  claim result.columns == columns, result.rows == layers[layers.size - 1].rows.end
  claim result.cell_size == cell_size, identical(result.films, films)
  claim every row in 0..result.rows { layer_material(layers, row) == result.layer(row) }
  claim is_layers_alone(result, layers)

  var wall = Wall(columns, layers[layers.size - 1].rows.end, cell_size, films, layers[0].material)
  for at, layer in layers {
    invariant every row in 0..wall.rows {
      every column in 0..wall.columns {
        if at > 0 and row < layers[at - 1].rows.end {
          layer_material(layers[..at], row) == wall.material(column, row)
        }
      }
    }

    invariant every row in 0..wall.rows {
      if at > 0 and row < layers[at - 1].rows.end {
        layer_material(layers[..at], row) == wall.layer(row)
      }
    }

    wall.set_layer(layer.rows, layer.material)
  }

  wall
}

// Adds each stud and patch in the file's order, and returns the columns that each part covers.
fn add_parts(edit wall: Wall, lines: [Line], layers: [Layer], catalog: Catalog) -> Parts {
  proved require is_layers_alone(wall, layers)

  claim wall.has_shape_of(old wall)
  claim every row in 0..wall.rows { wall.layer(row) == (old wall).layer(row) }
  claim if succeeds { catalog.all_fit(lines, layers, wall.columns, wall.rows) }
  claim if succeeds {
    every row in 0..wall.rows {
      every column in 0..wall.columns {
        catalog.material_at(lines, layers, column, row) == wall.material(column, row)
      }
    }
  }

  var parts: Parts = Map()
  for at, line in lines {
    invariant every row in 0..wall.rows {
      every column in 0..wall.columns {
        catalog.material_at(lines[..at], layers, column, row) == wall.material(column, row)
      }
    }

    covered: List<Span> = match line.keyword {
      :stud => add_studs(edit wall, line, layers, catalog)
      :patch => [add_patch(edit wall, line, catalog)]
      else => continue
    }

    name = line.part_name else panic("every stud and patch is in a part")
    parts.get_or_insert(name, []).append(covered)
  }

  parts
}

// Studs go right through the layer whose line comes last before theirs. Returns their columns.
fn add_studs(edit wall: Wall, line: Line, layers: [Layer], catalog: Catalog) -> List<Span> {
  claim succeeds == catalog.stud_fits(line, layers, wall.columns)
  claim wall.has_shape_of(old wall)
  claim every row in 0..wall.rows { wall.layer(row) == (old wall).layer(row) }
  claim if succeeds {
    line.words.size > 0 and every row in 0..wall.rows {
      every column in 0..wall.columns {
        if catalog.stud_covers(line, layers, column, row) {
          catalog.named(line.words[0]) == wall.material(column, row)
        } else {
          wall.material(column, row) == (old wall).material(column, row)
        }
      }
    }
  }

  (name, width_word, start_word, spacing) = match line.words[..] {
    [name, width, "at", start] => (name, width, start, wall.columns)
    [name, width, "at", start, "every", step] => (name, width, start, catalog.size(line, step))
    else => fail line.misused()
  }

  material = catalog.material(line, name)
  width = catalog.size(line, width_word)
  first = catalog.cells(line, start_word)
  layer = layers.last_where(candidate => candidate.line_number < line.number)
    else fail line.invalid("a stud has to come after its layer")
  if first + width > wall.columns {
    fail line.invalid("the stud doesn't fit in the wall's width")
  }

  if spacing < width { fail line.invalid("the studs would overlap") }

  // The cross-section may end partway through a later stud.
  var start = first, studs = List<Span>()
  while start < wall.columns {
    invariant wall.has_shape_of(old wall)
    invariant every row in 0..wall.rows { wall.layer(row) == (old wall).layer(row) }
    invariant start >= first and (start - first) % spacing == 0
    invariant every row in 0..wall.rows {
      every column in 0..wall.columns {
        is_done =
          layer.rows.has(row) and column < start and is_in_stud(column, first, width, spacing)
        wall.material(column, row)
          == if is_done { material } else { (old wall).material(column, row) }
      }
    }

    prove every column in start..start + spacing { (column - first) % spacing == column - start }
    stud = Span { start, end: min(start + width, wall.columns) }
    wall.fill(stud, layer.rows, material)
    studs.push(stud)
    start += spacing
  }

  studs
}

// Returns the patch's columns.
fn add_patch(edit wall: Wall, line: Line, catalog: Catalog) -> Span {
  claim succeeds == catalog.patch_fits(line, wall.columns, wall.rows)
  claim wall.has_shape_of(old wall)
  claim every row in 0..wall.rows { wall.layer(row) == (old wall).layer(row) }
  claim if succeeds {
    line.words.size > 0 and every row in 0..wall.rows {
      every column in 0..wall.columns {
        if catalog.patch_covers(line, column, row) {
          catalog.named(line.words[0]) == wall.material(column, row)
        } else {
          wall.material(column, row) == (old wall).material(column, row)
        }
      }
    }
  }

  [name, "along", left, "to", right, "depth", near, "to", far] =
    line.words[..] else fail line.misused()
  material = catalog.material(line, name)
  columns = catalog.span(line, left, right, wall.columns)
  rows = catalog.span(line, near, far, wall.rows)
  wall.fill(columns, rows, material)
  columns
}

fn Catalog.span(self, line: Line, from: Str, to: Str, limit: Size) -> Span {
  claim succeeds == (0 <= @cells_in(from) < @cells_in(to) <= limit)
  claim if succeeds {
    @cells_in(from) == result.start < result.end == @cells_in(to)
  }

  (start, end) = (@cells(line, from), @cells(line, to))
  if start >= end {
    fail line.invalid("{from} to {to} has to go from less to more")
  }

  if end > limit {
    edge = lengths.in_millimeters(limit * @cell_size)
    fail line.invalid("{from} to {to} goes past the wall's edge at {edge} mm")
  }

  Span { start, end }
}
