// Finds what each part of a wall costs, by solving the wall again without it.
import ./climate { Climate }
import ./key_figures { Figures, are_figures_of, measure }
import ./scene { Scene }
import ./solver
import ./wall { Span }
import ./wall_file
import ./wall_lines { Omission }

pub data Part {
  name: Text,
  pieces: Size,
  without: Figures?,  // None if the wall didn't settle without it.
}

pub data Comparison {
  climate: Climate,
  width_meters: F64,
  whole: Figures,
  parts: List<Part>,       // In the order of their first lines.
  layers_alone: Figures?,  // None if they didn't settle.
}

pub fn Comparison.is_settled(self) -> Bool {
  @layers_alone is not none and @parts.all(part => part.without is not none)
}

// Whether every wall that has been solved so far has settled.
pub spec fn have_all_settled() -> Bool {
  every solver.solve returned solution { solution.is_settled }
}

spec fn are_figures_without(
  found: Figures?,
  text: Str,
  omission: Omission,
  max_sweeps: Size,
) -> Bool {
  wall_file.parse(text, omission) returns scene and are_figures_of(found, scene, max_sweeps)
}

// `scene` is what the whole of `text` describes. Returns none if that wall doesn't settle.
pub fn compare(text: Str, scene: Scene, max_sweeps: Size) -> Comparison? {
  claim (result is some(found) and found.is_settled()) == have_all_settled()
  claim are_figures_of(result?.whole, scene, max_sweeps)

  // Each part has a row, whose figures are those of the file without that part's lines.
  claim if result is some(found) {
    found.parts.map(part => part.name) == scene.parts.keys() and every part in found.parts {
      are_figures_without(part.without, text, :one_part(part.name), max_sweeps)
    }
  }

  claim if result is some(found) and found.parts.size > 0 {
    are_figures_without(found.layers_alone, text, :all_parts, max_sweeps)
  }

  whole = try measure(scene, max_sweeps)
  var parts = List<Part>()
  for name, covered in scene.parts {
    without = measure_without(text, :one_part(name), max_sweeps)
    parts.push(Part { name, pieces: count_pieces(covered, scene.wall.columns), without })
  }

  layers_alone: Figures? = if parts.is_empty() {
    whole
  } else {
    measure_without(text, :all_parts, max_sweeps)
  }

  width_meters = scene.wall.width_meters()
  Comparison { climate: scene.climate, width_meters, whole, parts, layers_alone }
}

fn measure_without(text: Str, omission: Omission, max_sweeps: Size) -> Figures? {
  claim are_figures_without(result, text, omission, max_sweeps)

  scene = wall_file.parse(text, omission) catch _ { panic("no line depends on a stud or a patch") }
  measure(scene, max_sweeps)
}

// Spans that touch or overlap are one piece.
fn count_pieces(covered: [Span], columns: Size) -> Size {
  var is_covered = List.filled(columns, false)
  for span in covered { is_covered[span.start..span.end].fill(true) }
  wall.stretches(is_covered).size
}
