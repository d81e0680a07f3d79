// Finds the path through a wall that its leaks are judged against.
import ./wall { Band, MaterialIndex, Wall }

// A path straight through, from air to air, as if no heat moved along the wall.
pub type HeatPath = layers_alone | column(Size)

// Says what the path goes through in a band.
pub fn HeatPath.material_index(self, band: Band) -> MaterialIndex {
  match self {
    :layers_alone => band.layer_material_index
    :column(column) => band.cells[column]
  }
}

// In m²·K/W.
pub fn HeatPath.resistance(self, section: Wall) -> F64 {
  var total = section.films.indoor + section.films.outdoor
  for band in section.bands {
    meters = F64(band.rows.size()) * section.cell_meters()
    total += meters / section.materials[@material_index(band)].conductivity
  }

  total
}

// Returns the layers alone, unless the usual column is better insulated.
pub fn find(section: Wall) -> HeatPath {
  (layers, usual) = (HeatPath.layers_alone, usual_column(section))
  if beats(usual.resistance(section), layers.resistance(section)) { usual } else { layers }
}

// Returns the best-insulated column that at least half of the width matches or beats. Of those that
// tie, it's the leftmost.
fn usual_column(section: Wall) -> HeatPath {
  resistances =
    List.filled_by(section.columns, column => HeatPath.column(column).resistance(section))
  middle = resistances.sorted_by(resistance => resistance)[section.columns / 2]
  leftmost = resistances.find_where(other => not beats(other, middle) and not beats(middle, other))
  :column(leftmost else panic("the middle column ties with itself"))
}

// Equal resistances can round differently, as when the same materials come in another order. So two
// that are within this share of each other are a tie.
const tie_tolerance = 1e-12

fn beats(resistance: F64, other: F64) -> Bool { resistance > other * (1.0 + tie_tolerance) }
