// Finds the stretches of a wall that lose much more heat than its sound wall does.
import ./sound_wall { HeatPath }
import ./temperatures { Temperatures }
import ./wall { Band, MaterialIndex, Span, Wall }

// A column leaks if it takes more than this many times the heat that the sound wall passes.
pub const threshold = 1.5

pub data Leak {
  columns: Span,
  share: F64,  // Of all the heat that the wall loses.
  peak: F64,   // Its worst column's U-value, in W/(m²·K).
  // The materials in it that conduct better than the sound wall does at the same depth.
  causes: List<Text>,
}

pub data Survey {
  sound: F64,  // The sound wall's U-value.
  leaks: List<Leak>,
}

pub fn Survey.new(temperatures: Temperatures) -> Survey {
  // A column is in a leak exactly when heat passes, and it takes over 1.5 times the sound wall's.
  spec path = sound_wall.find(temperatures.wall)
  claim identical(result.sound, 1.0 / path.resistance(temperatures.wall))
  claim every column, flow in temperatures.warmth.flows_in() {
    is_over = flow / (F64(temperatures.wall.cell_size) / 1e6) > 1.5 * result.sound
    (is_over and temperatures.climate.indoor - temperatures.climate.outdoor != 0.0)
      == any leak in result.leaks { leak.columns.has(column) }
  }

  // No leak is listed in two parts.
  claim every i in 1..result.leaks.size {
    result.leaks[i - 1].columns.end < result.leaks[i].columns.start
  }

  // Each is blamed on just the materials in it that don't insulate as well as the sound wall there.
  claim every leak in result.leaks {
    are_suspects(temperatures.wall, leak.columns, path, leak.causes)
  }

  (section, u_values) = (temperatures.wall, temperatures.u_values)
  sound_path = sound_wall.find(section)
  sound = 1.0 / sound_path.resistance(section)
  does_heat_pass = temperatures.climate.difference() != 0.0
  is_leaking = u_values.map(u_value => does_heat_pass and u_value > threshold * sound)
  total = u_values.sum()
  leaks = wall.stretches(is_leaking).map(columns => {
    share = u_values[columns.start..columns.end].sum() / total
    causes = suspects(section, columns, sound_path)
    Leak { columns, share, peak: temperatures.peak_u_value(columns), causes }
  })

  Survey { sound, leaks }
}

// Whether a band has a material within these columns that conducts better than the path does there.
spec fn is_suspect(section: Wall, columns: Span, path: HeatPath, band: Band, index: Int) -> Bool {
  section.materials.get(index) is some(own)
    and section.materials.get(path.material_index(band)) is some(sound)
    and own.conductivity > sound.conductivity
    and any column in columns.start..columns.end { band.cells.get(column) == index }
}

// Whether each of these names is that of a suspect, and no suspect is left out.
spec fn are_suspects(section: Wall, columns: Span, path: HeatPath, names: [Text]) -> Bool {
  (every name in names {
    any index, material in section.materials {
      material.name == name
        and any band in section.bands { is_suspect(section, columns, path, band, index) }
    }
  })
    and every band in section.bands {
      every index, material in section.materials {
        if is_suspect(section, columns, path, band, index) { names.has(material.name) }
      }
    }
}

fn suspects(section: Wall, columns: Span, sound_path: HeatPath) -> List<Text> {
  claim are_suspects(section, columns, sound_path, result)

  var found = List<MaterialIndex>()
  for i, band in section.bands {
    sound = section.materials[sound_path.material_index(band)].conductivity
    for column in columns.start..columns.end {
      invariant every known in found {
        any other in section.bands { is_suspect(section, columns, sound_path, other, known) }
      }

      invariant every done in section.bands[..i] {
        every index in 0..section.materials.size {
          if is_suspect(section, columns, sound_path, done, index) { found.has(index) }
        }
      }

      invariant every done in columns.start..column {
        if section.materials[band.cells[done]].conductivity > sound { found.has(band.cells[done]) }
      }

      index = band.cells[column]
      if section.materials[index].conductivity > sound { found.push_unique(index) }
    }
  }

  found.map(index => section.materials[index].name)
}
