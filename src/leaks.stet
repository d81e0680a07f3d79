// Finds the stretches of a wall that lose much more heat than its best part does.
import ./solver { Solution }
import ./wall { Span, Wall }

// A column leaks if it takes more than this many times the heat that the best column takes.
pub const threshold = 1.5

pub data Leak {
  columns: Span,
  share: F64,          // Of all the heat that the wall loses.
  peak: F64,           // Its worst column's U-value, in W/(m²·K).
  causes: List<Text>,  // The materials that it has where the best column has something else.
}

pub data Survey {
  u_values: List<F64>,  // The heat that each column takes from the room, in W/(m²·K).
  best: F64,
  worst: F64,
  leaks: List<Leak>,
}

pub fn Survey.new(section: Wall, solution: Solution) -> Survey {
  u_values = solution.warmth.heat_entering().map(heat => heat / section.cell_meters())
  best_column = u_values.find_min_by(u_value => u_value) else panic("a wall has columns")
  best = u_values[best_column]
  total = u_values.sum()
  leaks = wall.stretches(u_values.map(u_value => u_value > threshold * best)).map(columns => {
    inside = u_values[columns.start..columns.end]
    causes = differences(section, columns, best_column)
    Leak { columns, share: inside.sum() / total, peak: highest(inside), causes }
  })

  Survey { u_values, best, worst: highest(u_values), leaks }
}

pub fn highest(u_values: [F64]) -> F64 {
  u_values.max_by(u_value => u_value) else panic("a stretch is never empty")
}

fn differences(section: Wall, columns: Span, best_column: Size) -> List<Text> {
  var found = List<Size>()
  for band in section.bands {
    for material in band.cells[columns.start..columns.end] {
      if material != band.cells[best_column] { found.push_unique(material) }
    }
  }

  found.map(material => section.materials[material].name)
}
