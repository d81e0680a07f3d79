// A wall cut into rectangles, and how well heat passes between them.
//
// At scale 1 those are the wall's own cells. At scale 2 each stands for about two by two of them,
// and so on. A rectangle never has two materials in it, so no thin part is lost at any scale.
import ./plain
import ./wall { Span, Wall, are_in_line }

// Rows or columns of the wall that are all the same, and the equal pieces that they're cut into.
pub data Stretch { cells: Span, pieces: Span }

// In the wall's cells.
pub fn Stretch.piece_size(self) -> F64 {
  if @cells.size() == @pieces.size() { 1.0 } else { F64(@cells.size()) / F64(@pieces.size()) }
}

// How one direction of the wall is cut.
pub type Axis { pub readonly stretches: List<Stretch>, stretch_by_piece: List<Size> }
  claim are_indexed(@stretches, @stretch_by_piece)

// Each piece is in the stretch that's listed for it, and in no other.
spec fn are_indexed(stretches: [Stretch], stretch_by_piece: [Size]) -> Bool {
  (every piece, index in stretch_by_piece {
    index < stretches.size and stretches[index].pieces.has(piece)
  })
    and every index, stretch in stretches {
      stretch.pieces.end <= stretch_by_piece.size
        and every piece in stretch.pieces.start..stretch.pieces.end {
          stretch_by_piece[piece] == index
        }
    }
}

// Whether each piece is one of the wall's cells.
spec fn Axis.is_cell_by_cell(self, cells: Int) -> Bool {
  @stretch_by_piece.size == cells
    and every stretch in @stretches { stretch.pieces == stretch.cells }
}

fn Axis.new(spans: [Span], scale: Size) -> Axis {
  claim result.stretches.size == spans.size
  claim every i, span in spans { result.stretches[i].cells == span }
  claim if scale == 1 and spans.size > 0 and are_in_line(spans, spans[spans.size - 1].end) {
    result.is_cell_by_cell(spans[spans.size - 1].end)
  }

  var stretches = List<Stretch>(), stretch_by_piece = List<Size>()
  for index, cells in spans {
    invariant if scale == 1 and spans.size > 0 and are_in_line(spans, spans[spans.size - 1].end) {
      stretch_by_piece.size == (if index == 0 { 0 } else { spans[index - 1].end })
        and every stretch in stretches { stretch.pieces == stretch.cells }
    }

    // It takes two pieces to show which way the temperature slopes.
    count = min(max(cells.size().ceil_div(scale), 2), cells.size())
    start = stretch_by_piece.size
    stretches.push(Stretch { cells, pieces: Span { start, end: start + count } })
    stretch_by_piece.grow_by(count, index)
  }

  Axis { stretches, stretch_by_piece }
}

pub fn Axis.size(self) -> Size { @stretch_by_piece.size }

fn Axis.stretch_of(self, piece: Size) -> Stretch { @stretches[@stretch_by_piece[piece]] }

// Links depend on the pieces on each side, so a stretch's first and last pieces have their own.
pub fn Axis.repeats_previous_links(self, piece: Size) -> Bool {
  Span { start, end } = @stretch_of(piece).pieces
  start + 2 <= piece < end - 1
}

pub type Mesh { pub readonly wall: read Wall, pub readonly columns: Axis, pub readonly rows: Axis }
  // At any scale, the material doesn't change inside a rectangle.
  claim every stretch in @columns.stretches { @wall.is_uniform(stretch.cells) }
  claim @rows.stretches.size == @wall.bands.size
  claim every i, stretch in @rows.stretches { stretch.cells == @wall.bands[i].rows }

// Whether the rectangles are the wall's own cells.
pub spec fn Mesh.is_cell_by_cell(self) -> Bool {
  @columns.is_cell_by_cell(@wall.columns) and @rows.is_cell_by_cell(@wall.rows)
}

pub fn Mesh.new(wall: Wall, scale: Size) -> Mesh {
  claim identical(result.wall, wall)
  claim if scale == 1 { result.is_cell_by_cell() }

  columns = Axis(wall.column_spans(), scale)
  Mesh { wall, columns, rows: Axis(wall.bands.map(band => band.rows), scale) }
}

pub fn Mesh.size(self) -> Int { @columns.size() * @rows.size() }

// The conductances from a rectangle to its four neighbors, in W/K for each meter of height.
pub data Links { inward: F64, outward: F64, left: F64, right: F64 }

pub fn Links.total(self) -> F64 { (@inward + @outward) + (@left + @right) }

// The resistances from a rectangle's center to its faces, for each cell's length of those faces.
// The size of the wall's cells cancels out of them.
type Halves { through: F64, along: F64 }

fn Mesh.halves(self, column: Size, row: Size) -> Halves {
  claim if @is_cell_by_cell() and column < @wall.columns and row < @wall.rows {
    identical(result.through, plain.half(@wall, column, row))
      and identical(result.along, result.through)
  }

  (across, down) = (@columns.stretch_of(column), @rows.stretch_of(row))
  index = @wall.bands[@rows.stretch_by_piece[row]].cells[across.cells.start]
  half = 0.5 / @wall.materials[index].conductivity
  prove identical(half * 1.0, half)
  Halves { through: half * down.piece_size(), along: half * across.piece_size() }
}

// Resistances in series add up, so two neighbors always agree on the link between them.
pub fn Mesh.links(self, column: Size, row: Size) -> Links {
  // The links of the wall's own cells come from the materials that the wall has there.
  claim if @is_cell_by_cell() and column < @wall.columns and row < @wall.rows {
    identical(result, plain.links(@wall, column, row))
  }

  own = @halves(column, row)
  (width, depth) = (@columns.stretch_of(column).piece_size(), @rows.stretch_of(row).piece_size())
  (films, meters) = (@wall.films, @wall.cell_meters())
  inward = if row == 0 { films.indoor / meters } else { @halves(column, row - 1).through }
  outward = if row == @rows.size() - 1 {
    films.outdoor / meters
  } else {
    @halves(column, row + 1).through
  }

  Links {
    inward: width / (own.through + inward),
    outward: width / (own.through + outward),
    left: if column == 0 { 0.0 } else { depth / (own.along + @halves(column - 1, row).along) },
    right: if column == @columns.size() - 1 {
      0.0
    } else {
      depth / (own.along + @halves(column + 1, row).along)
    },
  }
}

// Returns the links of some columns of a row.
pub fn Mesh.links_along(self, row: Size, columns: Span) -> List<Links> {
  claim result.size == columns.size()
  claim if @is_cell_by_cell() and columns.end <= @wall.columns and row < @wall.rows {
    every i, links in result { identical(links, plain.links(@wall, columns.start + i, row)) }
  }

  var found = List<Links>()
  found.reserve(columns.size())
  for column in columns.start..columns.end {
    proof @columns_repeat(column, row)
    is_repeat = column > columns.start and @columns.repeats_previous_links(column)
    found.push(if is_repeat { found[found.size - 1] } else { @links(column, row) })
  }

  found
}

// The links that aren't worked out again would have come out the same.
proof fn Mesh.columns_repeat(self, column: Size, row: Size) {
  claim if @is_cell_by_cell()
      and column < @wall.columns
      and row < @wall.rows
      and @columns.repeats_previous_links(column) {
    column > 0 and identical(plain.links(@wall, column, row), plain.links(@wall, column - 1, row))
  }
}

pub proof fn Mesh.rows_repeat(self, column: Size, row: Size) {
  claim if @is_cell_by_cell()
      and column < @wall.columns
      and row < @wall.rows
      and @rows.repeats_previous_links(row) {
    row > 0 and identical(plain.links(@wall, column, row), plain.links(@wall, column, row - 1))
  }
}
