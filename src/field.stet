// A grid's values in a compact form, for carrying them over to a finer mesh of the same wall.
import ./grid { Grid }
import ./mesh { Axis, Mesh }
import ./wall { Span }

// The values only go into a first guess, so single precision is enough.
pub type Field { columns: Axis, rows: Axis, values: List<F32> }

pub fn Field.new(mesh: Mesh, source: Grid) -> Field {
  var values = List.filled(mesh.size(), F32(0))
  values.parallel_chunks(source.columns, (start, edit row) => {
    for column, value in source.row(start / source.columns) { row[column] = F32(value) }
  })

  Field { columns: mesh.columns, rows: mesh.rows, values }
}

// Where a fine piece's center is, on the line through the centers of two coarse ones.
type Blend { first: Size, second: Size, share: F64 }

fn Blend.of(self, first: F64, second: F64) -> F64 { first + @share * (second - first) }

// The slope changes where the material does, so both coarse pieces are from the fine one's stretch.
fn blends(coarse: Axis, fine: Axis) -> List<Blend> {
  var found = List<Blend>()
  for index, stretch in fine.stretches {
    Span { start, end } = coarse.stretches[index].pieces
    ratio = F64(end - start) / F64(stretch.pieces.size())
    for piece in 0..stretch.pieces.size() {
      position = F64(start) + (F64(piece) + 0.5) * ratio - 0.5
      first = position.to_int_clamped(start, max(end - 2, start))
      found.push(Blend { first, second: min(first + 1, end - 1), share: position - F64(first) })
    }
  }

  found
}

// Returns the values at some fine columns, in one fine row.
fn Field.sample(self, row: Blend, columns: [Blend]) -> List<F64> {
  (start, end) = (columns[0].first, columns[columns.size - 1].second + 1)
  near = @values[row.first * @columns.size()..][start..end]
  far = @values[row.second * @columns.size()..][start..end]
  between = List.filled_by(end - start, i => row.of(F64(near[i]), F64(far[i])))
  columns.map(column => column.of(between[column.first - start], between[column.second - start]))
}

// Fills the grid of a mesh that's at least as fine.
pub fn Field.spread(self, mesh: Mesh, edit target: Grid, room: F64) {
  claim target.has_shape_of(old target)
  claim if target.is_cell_by_cell and room == 1.0 { target.holds(target.cells()) }

  (across, down) = (blends(@columns, mesh.columns), blends(@rows, mesh.rows))
  target.fill(room, (row, columns) => @sample(down[row], across[columns.start..columns.end]))
}

// Halving the scale changes the solution by a fraction of what the halving before did. That's a
// quarter where it's smooth, and about a half at sharp corners, which usually matter most.
const next_change: F32 = 0.45

// Predicts the solution at half this scale, given the one at twice it (Richardson extrapolation).
pub fn Field.extrapolated(take self, coarser: Field) -> Field {
  (across, down) = (blends(coarser.columns, @columns), blends(coarser.rows, @rows))
  var values = take @values
  values.parallel_chunks(across.size, (start, edit row) => {
    for column, before in coarser.sample(down[start / across.size], across) {
      row[column] += next_change * (row[column] - F32(before))
    }
  })

  Field { columns: @columns, rows: @rows, values }
}
