// These take up the first five lines.
const settings = "indoor 20\noutdoor -10\nhumidity 50\nwidth 20\ncell 2.5\n"

// Draws each cell as the first letter of its material, with a space between rows.
fn picture(text: Str) -> Text {
  wall = parse(text).wall
  List
    .filled_by(wall.rows, row => {
      List.filled_by(wall.columns, column => "{wall.material(column, row).name[..1]}").join("")
    })
    .join(" ")
}

fn refusal(text: Str) -> Text {
  _ = parse(text) catch e {
    return if e.line_number is some(number) { "{number}: {e.problem}" } else { e.problem }
  }

  "accepted"
}

test "layers run from the room outward" {
  expect picture("{settings}layer plaster 2.5\nlayer eps 5\nlayer brick 2.5")
    == "pppppppp eeeeeeee eeeeeeee bbbbbbbb"
}

test "settings and materials can come anywhere, among comments and blank lines" {
  scene = parse("\u{feff}# A hut\r\n\r\n\tlayer  hemp 5 # cozy\r\n{settings}material hemp 0.07\r\n")
  expect scene.climate == Climate { indoor: 20.0, outdoor: -10.0, humidity: 50.0 }
  expect scene.wall.cell_size == 2500 and scene.wall.films == Films { indoor: 0.13, outdoor: 0.04 }
  expect scene.wall.material(7, 1) == Material { name: "hemp", conductivity: 0.07 }
}

test "the air films can be changed" {
  expect parse("{settings}layer eps 5\nindoor_film 0.25\noutdoor_film 0").wall.films
    == Films { indoor: 0.25, outdoor: 0.0 }
}

test "a wrong line is refused, with its number and the reason" {
  (line, reason) = each(
    ("layer steel 1", "1 mm isn't a whole number of 2.5 mm cells; change it or the cell"),
    ("layer steel 0", "a size can't be 0"),
    ("layer steel -5", "'-5' isn't a length from 0 to 100000 mm, with up to three decimals"),
    ("layer steel 100000", "the layers add up to more than 100000 mm"),
    ("layer steel", "expected: layer MATERIAL MM"),
    ("layer cheese 5", "there's no material named 'cheese'"),
    ("material steel 17", "there's already a material named 'steel'"),
    ("material a\u{1b}b 17", "a material's name can't have control characters"),
    ("material void 0", "expected: material NAME CONDUCTIVITY, from 0.0001 to 10000"),
    ("indoor 21", "indoor was already given on line 1"),
    ("indoor_film -1", "expected: indoor_film RESISTANCE, from 0 to 10"),
  )

  expect refusal("{settings}layer eps 5\n{line}") == "7: {reason}"
}

test "a setting that's missing or out of range is refused" {
  (from, to, reason) = each(
    ("indoor 20", "indoor 68", "1: expected: indoor CELSIUS, from -45 to 60"),
    ("indoor 20", "indoor 20 C", "1: expected: indoor CELSIUS, from -45 to 60"),
    ("outdoor -10", "outdoor nan", "2: expected: outdoor CELSIUS, from -273.15 to 1000"),
    ("humidity 50", "humidity 0", "3: expected: humidity PERCENT, from 0.01 to 100"),
    ("humidity 50", "humidity 101", "3: expected: humidity PERCENT, from 0.01 to 100"),
    ("humidity 50", "", "a line is missing: humidity PERCENT, from 0.01 to 100"),
    ("width 20", "width 0", "4: a size can't be 0"),
    ("cell 2.5", "cell 0", "5: a size can't be 0"),
    ("layer eps 5", "", "a line is missing: layer MATERIAL MM"),
  )

  expect refusal("{settings}layer eps 5".replace(from, to)) == reason
}

test "an unknown keyword is refused" {
  expect refusal("{settings}lair eps 5").starts_with("6: 'lair' isn't one of indoor, outdoor, ")
}
