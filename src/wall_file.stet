// Reads the text that describes a wall and its climate. README.md gives the format.
import ./scene { Scene }
import ./wall_builder { Catalog, build_wall, read_layers }
import ./wall_lines { Omission, kept_lines }
import ./wall_settings

// Reads the file as if the lines that `without` names were deleted. The others keep their numbers.
pub fn parse(text: Str, without: Omission = :nothing) -> Scene {
  // The wall is the one that the file's lines describe, in the file's own cells and materials.
  claim if succeeds {
    kept_lines(text, without) returns given
      and wall_settings.read_cell_size(given) returns cell_size
      and wall_settings.gives_cell_size(given, cell_size)
      and wall_settings.read_materials(given) returns custom
      and wall_settings.declares(given, custom)
      and read_layers(given, Catalog { cell_size, custom }) returns layers
      and Catalog { cell_size, custom }.describes(given, layers, result.wall)
  }

  // So are the air on each side, and its films.
  claim if succeeds {
    kept_lines(text, without) returns given
      and wall_settings.gives_climate(given, result.climate)
      and wall_settings.gives_films(given, result.wall.films)
  }

  lines = kept_lines(text, without)
  climate = wall_settings.read_climate(lines)
  catalog = Catalog {
    cell_size: wall_settings.read_cell_size(lines),
    custom: wall_settings.read_materials(lines),
  }

  (wall, parts) = build_wall(lines, catalog)
  Scene { wall, climate, parts }
}
