// Finds the stretches of a wall that lose much more heat than its best part does.
import ./solver { Solution }
import ./wall { Span, Wall }

// A column leaks if it takes more than this many times the heat that the best spot takes.
pub const threshold = 1.5

pub data Leak {
  columns: Span,
  share: F64,  // Of all the heat that the wall loses.
  peak: F64,   // Its worst column's U-value, in W/(m²·K).
  // The materials that it has where the best-insulated column has something else.
  causes: List<Text>,
}

pub data Survey {
  u_values: List<F64>,  // The heat that each column takes from the room, in W/(m²·K).
  best: F64,
  worst: F64,
  leaks: List<Leak>,
}

pub fn Survey.new(section: Wall, solution: Solution) -> Survey {
  u_values = solution.warmth.heat_entering().map(heat => heat / section.cell_meters())
  resistances = resistances_through(section)
  best_column = resistances.find_max_by(resistance => resistance) else panic("a wall has columns")

  // A bridge can warm the wall beside it, which then takes little from the room without being any
  // better. So no spot counts as better than the best column would be on its own.
  lowest = u_values.min_by(u_value => u_value) else panic("a wall has columns")
  best = max(lowest, 1.0 / resistances[best_column])
  total = u_values.sum()
  leaks = wall.stretches(u_values.map(u_value => u_value > threshold * best)).map(columns => {
    inside = u_values[columns.start..columns.end]
    causes = differences(section, columns, best_column)
    Leak { columns, share: inside.sum() / total, peak: highest(inside), causes }
  })

  Survey { u_values, best, worst: highest(u_values), leaks }
}

// Returns each column's resistance from air to air, in m²·K/W, as if no heat moved along the wall.
fn resistances_through(section: Wall) -> List<F64> {
  var resistances = List.filled(section.columns, section.films.indoor + section.films.outdoor)
  for band in section.bands {
    meters = F64(band.rows.size()) * section.cell_meters()
    for column, material in band.cells {
      resistances[column] += meters / section.materials[material].conductivity
    }
  }

  resistances
}

pub fn highest(u_values: [F64]) -> F64 {
  u_values.max_by(u_value => u_value) else panic("a stretch is never empty")
}

fn differences(section: Wall, columns: Span, best_column: Size) -> List<Text> {
  var found = List<Size>()
  for band in section.bands {
    for material in band.cells[columns.start..columns.end] {
      if material != band.cells[best_column] { found.push_unique(material) }
    }
  }

  found.map(material => section.materials[material].name)
}
