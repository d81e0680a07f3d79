// What a wall's settings and `material` lines mean, as README.md gives it. Only claims use these.
part of wall_settings

// Whether a setting has the number on its line, or else its default if it has no line.
spec fn is_set_to(lines: [Line], keyword: Keyword, value: F64, default_value: F64?) -> Bool {
  (default_value == value or any line in lines { line.keyword == keyword })
    and every line in lines {
      if line.keyword == keyword { line.words[..] is [word] and word.to_float() == value }
    }
}

pub spec fn gives_climate(lines: [Line], air: Climate) -> Bool {
  is_set_to(lines, :indoor, air.indoor, none)
    and is_set_to(lines, :outdoor, air.outdoor, none)
    and is_set_to(lines, :humidity, air.humidity, none)
}

pub spec fn gives_films(lines: [Line], films: Films) -> Bool {
  is_set_to(lines, :indoor_film, films.indoor, 0.13)
    and is_set_to(lines, :outdoor_film, films.outdoor, 0.04)
}

pub spec fn gives_cell_size(lines: [Line], cell_size: Int) -> Bool {
  (any line in lines { line.keyword is :cell }) and every line in lines {
    if line.keyword is :cell {
      line.words[..] is [word] and lengths.parse(word) == cell_size
    }
  }
}

spec fn is_declared(lines: [Line], name: Str) -> Bool {
  any line in lines {
    line.keyword is :material and line.words[..] is [given, _] and given == name
  }
}

pub spec fn declares(lines: [Line], custom: Map<Text, Material>) -> Bool {
  (every name, _ in custom {
    is_declared(lines, name) and materials.built_in(name) is none
  })
    and every line in lines {
      if line.keyword is :material {
        line.words[..] is [name, number]
          and custom.get(name) is some(material)
          and material.name == name
          and number.to_float() == material.conductivity
      }
    }
}
