// Reads the lines that may come anywhere in a wall's file: its settings and its own materials.
part settings_meaning

import ./climate { Climate, Humidity, IndoorTemperature, OutdoorTemperature }
import ./lengths { CellSize }
import ./materials { Conductivity, Material }
import ./wall { Film, Films }
import ./wall_lines { Invalid, Keyword, Line, has_control_characters }

// Finds a line that may be given only once, and has one word after its keyword.
fn setting(lines: [Line], keyword: Keyword) -> Line? {
  claim if succeeds {
    every other in lines {
      if other.keyword == keyword { result == other and other.words.size == 1 }
    }
  }

  claim if succeeds and result is some(given) { given.keyword == keyword and lines.has(given) }

  found = lines.filter(line => line.keyword == keyword)
  line = try found.first()
  if found.get(1) is some(again) {
    fail again.invalid("{keyword.name} was already given on line {line.number}")
  }

  if line.words.size != 1 { fail line.misused() }
  line
}

pub fn required(lines: [Line], keyword: Keyword) -> Line {
  setting(lines, keyword) else fail missing(keyword)
}

pub fn missing(keyword: Keyword) -> Invalid {
  Invalid { line_number: none, problem: "a line is missing: {keyword.name} {keyword.usage}" }
}

pub fn read_climate(lines: [Line]) -> Climate {
  claim if succeeds { gives_climate(lines, result) }

  Climate {
    indoor: required(lines, :indoor).value(number => IndoorTemperature.of(number)),
    outdoor: required(lines, :outdoor).value(number => OutdoorTemperature.of(number)),
    humidity: required(lines, :humidity).value(number => Humidity.of(number)),
  }
}

pub fn read_films(lines: [Line]) -> Films {
  claim if succeeds { gives_films(lines, result) }

  var films = Films {}
  if setting(lines, :indoor_film) is some(line) { films.indoor = line.value(n => Film.of(n)) }
  if setting(lines, :outdoor_film) is some(line) { films.outdoor = line.value(n => Film.of(n)) }
  films
}

pub fn read_cell_size(lines: [Line]) -> CellSize {
  claim if succeeds { gives_cell_size(lines, result) }

  line = required(lines, :cell)
  CellSize.of(line.length(line.words[0])) else fail line.invalid("a size can't be 0")
}

pub fn read_materials(lines: [Line]) -> Map<Text, Material> {
  // These are just the file's own materials. Each has the conductivity on its line, and none hides
  // a built-in one.
  claim if succeeds { declares(lines, result) }

  var custom = Map<Text, Material>()
  for at, line in lines {
    invariant declares(lines[..at], custom)

    if line.keyword is not :material { continue }
    [name, word] = line.words[..] else fail line.misused()
    number = word.to_float() else fail line.misused()
    conductivity = Conductivity.of(number) else fail line.misused()
    if has_control_characters(name) {
      fail line.invalid("a material's name can't have control characters")
    }

    if custom.has(name) or materials.built_in(name) is not none {
      fail line.invalid("there's already a material named '{name}'")
    }

    custom[name] = Material { name, conductivity }
  }

  custom
}
