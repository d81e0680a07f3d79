// Finds the stretches of a wall that lose much more heat than its sound wall does.
import ./solver { Solution }
import ./sound_wall { HeatPath }
import ./wall { Span, Wall }
import ./wall_file { Scene }

// A column leaks if it takes more than this many times the heat that the sound wall passes.
pub const threshold = 1.5

pub data Leak {
  columns: Span,
  share: F64,  // Of all the heat that the wall loses.
  peak: F64,   // Its worst column's U-value, in W/(m²·K).
  // The materials in it that conduct better than the sound wall does at the same depth.
  causes: List<Text>,
}

pub data Survey {
  u_values: List<F64>,  // The heat that each column takes from the room, in W/(m²·K).
  sound: F64,           // The sound wall's U-value.
  worst: F64,
  leaks: List<Leak>,
}

pub fn Survey.new(scene: Scene, solution: Solution) -> Survey {
  section = scene.wall
  u_values = solution.warmth.heat_entering().map(heat => heat / section.cell_meters())
  sound_path = sound_wall.find(section)
  sound = 1.0 / sound_path.resistance(section)
  does_heat_pass = scene.climate.difference() != 0.0
  is_leaking = u_values.map(u_value => does_heat_pass and u_value > threshold * sound)
  total = u_values.sum()
  leaks = wall.stretches(is_leaking).map(columns => {
    inside = u_values[columns.start..columns.end]
    causes = suspects(section, columns, sound_path)
    Leak { columns, share: inside.sum() / total, peak: highest(inside), causes }
  })

  Survey { u_values, sound, worst: highest(u_values), leaks }
}

pub fn highest(u_values: [F64]) -> F64 {
  u_values.max_by(u_value => u_value) else panic("a stretch is never empty")
}

fn suspects(section: Wall, columns: Span, sound_path: HeatPath) -> List<Text> {
  var found = List<Size>()
  for band in section.bands {
    sound = section.materials[sound_path.material(band)].conductivity
    for material in band.cells[columns.start..columns.end] {
      if section.materials[material].conductivity > sound { found.push_unique(material) }
    }
  }

  found.map(material => section.materials[material].name)
}
