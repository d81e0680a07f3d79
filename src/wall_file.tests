import ./climate { Climate }
import ./example_files { Draft, opening }
import ./materials { Material }
import ./wall { Films }

// These take up the first five lines.
const settings = "{opening(width: 20, cell: 2.5)}\n"

// Draws each cell as the first letter of its material, with a space between rows.
fn picture(text: Str) -> Text {
  wall = parse(text).wall
  List
    .filled_by(wall.rows, row => {
      List.filled_by(wall.columns, column => "{wall.material(column, row).name[..1]}").join("")
    })
    .join(" ")
}

fn refusal(text: Str) -> Text {
  _ = parse(text) catch e {
    return if e.line_number is some(number) { "{number}: {e.problem}" } else { e.problem }
  }

  "accepted"
}

test "layers run from the room outward" {
  expect picture("{settings}layer plaster 2.5\nlayer eps 5\nlayer brick 2.5")
    == "pppppppp eeeeeeee eeeeeeee bbbbbbbb"
}

test "a stud goes through the layer above its line" {
  expect picture("{settings}layer plaster 2.5\nlayer eps 5\nstud steel 5 at 2.5\nlayer brick 2.5")
    == "pppppppp esseeeee esseeeee bbbbbbbb"
}

test "studs repeat as far as the wall goes" {
  expect picture("{settings}layer eps 2.5\nstud steel 5 at 2.5 every 7.5") == "essesses"
}

test "patches can cross layers, and a later one covers an earlier one" {
  patches = "patch steel along 5 to 20 depth 0 to 7.5\npatch osb along 7.5 to 12.5 depth 2.5 to 5"
  expect picture("{settings}layer eps 5\n{patches}\nlayer brick 5")
    == "eessssss eesoosss bbssssss bbbbbbbb"
}

test "a stud or a patch may have a name, and a material may be called as" {
  name = each("", " as post", " as steel", " as as", " as every", " as 5", " as 柱 # as said")
  stud = "stud as 2.5 at 0 every 10{name}\nstud steel 2.5 at 5{name}"
  patch = "patch as along 15 to 20 depth 0 to 2.5{name}"
  expect picture("{settings}material as 1\nlayer eps 2.5\n{stud}\n{patch}\nlayer as 2.5")
    == "aeseaeaa aaaaaaaa"
}

// This compares the walls' bands too, since those decide the coarser meshes.
fn expect_same_wall(found: Scene, expected: Scene) {
  expect found.wall == expected.wall and found.climate == expected.climate
}

test "names change nothing in the wall" (draft: Draft) {
  expect_same_wall(parse(draft.text()), parse(draft.unnamed().text()))
}

test "leaving parts out is just like deleting their lines" (draft: Draft) {
  expect_same_wall(parse(draft.text(), :all_parts), parse(draft.layers_alone().text()))
  for name in draft.parts() {
    expect_same_wall(parse(draft.text(), :one_part(name)), parse(draft.without(name).text()))
  }
}

test "the layers are kept, whatever covers them" (draft: Draft) {
  wall = parse(draft.text()).wall
  indexes = List.filled_by(wall.rows, row => wall.bands[wall.band_of(row)].layer_material_index)
  expect indexes.map(index => wall.materials[index].name) == ["eps", "eps", "eps", "osb"]
}

test "each part has the columns that its lines cover, even if they're hidden" (draft: Draft) {
  scene = parse(draft.text())
  expect scene.parts.keys() == draft.parts()
  for name, covered in scene.parts {
    for column in 0..scene.wall.columns {
      expect covered.any(span => span.start <= column < span.end) == draft.covers(name, column)
    }
  }
}

test "case matters in a name, and an unnamed line is numbered as in a message" {
  stud = "stud steel 5 at 0"
  text =
    "{settings}layer eps 5\r\n{stud} as a\r# note\u{2028}{stud} # as b\n{stud} as A\n{stud} as a"
  expect parse(text).parts.keys() == ["a", "line 9", "A"]
}

// Any printable ASCII, or a letter from beyond it. Two have cases of their own, to come up often.
type Letter = a | hash | ascii(u8) | accented

fn Letter.written(self) -> Text {
  match self {
    :a => "a"
    :hash => "#"
    :ascii(code) => "{Char('!' + code % 94)}"
    :accented => "é"
  }
}

test "every name is kept whole, so parts with different names are never merged" (
  endings: List<List<Letter>>,
) {
  comment = each("", " #", "\t#1 as b")
  var text = "{settings}layer eps 5\n", names = List<Text>()
  for ending in endings {
    name = "p{ending.map(letter => letter.written()).join("")}"
    text.add("stud steel 5 at 0 as {name}{comment}\n")
    names.push_unique(name)
  }

  expect parse(text).parts.keys() == names
}

test "settings and materials can come anywhere, among comments and blank lines" {
  scene = parse("\u{feff}# A hut\r\n\r\n\tlayer  hemp 5 # cozy\r\n{settings}material hemp 0.07\r\n")
  expect scene.climate == Climate { indoor: 20.0, outdoor: -10.0, humidity: 50.0 }
  expect scene.wall.cell_size == 2500 and scene.wall.films == Films { indoor: 0.13, outdoor: 0.04 }
  expect scene.wall.material(7, 1) == Material { name: "hemp", conductivity: 0.07 }
}

test "a comment ends at a carriage return" {
  expect picture("{settings}layer eps 2.5 # foam\rlayer brick 2.5\n") == "eeeeeeee bbbbbbbb"
}

// Every way that Unicode has to end a line.
table LineEnd         | characters: Str {
  lf                  | "\n"
  cr_lf               | "\r\n"
  cr                  | "\r"
  vertical_tab        | "\u{b}"
  form_feed           | "\u{c}"
  next_line           | "\u{85}"
  line_separator      | "\u{2028}"
  paragraph_separator | "\u{2029}"
}

data WrittenLayer { is_brick: Bool, comment: Text?, end: LineEnd }

fn WrittenLayer.line(self) -> Text {
  var line = "layer {if @is_brick { "brick" } else { "eps" }} 2.5"
  if @comment is some(comment) {
    line.add(" #{comment}")
    for end in LineEnd.all { line = line.replace(end.characters, " ") }
  }

  "{line}{@end.characters}"
}

test "every line is followed or refused, however it ends and whatever its comment says" (
  layers: List<WrittenLayer>,
) {
  text = "{settings}layer osb 2.5\n{layers.map(layer => layer.line()).join("")}"
  rows = layers.map(layer => if layer.is_brick { " bbbbbbbb" } else { " eeeeeeee" })
  expect picture(text) == "oooooooo{rows.join("")}"
  expect refusal("{text}layer tin 5") == "{7 + layers.size}: there's no material named 'tin'"
}

test "the air films can be changed" {
  expect parse("{settings}layer eps 5\nindoor_film 0.25\noutdoor_film 0").wall.films
    == Films { indoor: 0.25, outdoor: 0.0 }
}

test "a wrong line is refused, with its number and the reason" {
  (line, reason) = each(
    ("layer steel 1", "1 mm isn't a whole number of 2.5 mm cells; change it or the cell"),
    ("layer steel 0", "a size can't be 0"),
    ("layer steel -5", "'-5' isn't a length from 0 to 100000 mm, with up to three decimals"),
    ("layer steel 100000", "the layers add up to more than 100000 mm"),
    ("layer steel", "expected: layer MATERIAL MM"),
    ("layer cheese 5", "there's no material named 'cheese'"),
    ("material steel 17", "there's already a material named 'steel'"),
    ("material a\u{1b}b 17", "a material's name can't have control characters"),
    ("material void 0", "expected: material NAME CONDUCTIVITY, from 0.0001 to 10000"),
    ("stud steel 5 at 17.5", "the stud doesn't fit in the wall's width"),
    ("stud steel 5 at 0 every 2.5", "the studs would overlap"),
    ("stud steel 5 at 0 every 0", "a size can't be 0"),
    ("stud steel 5 at 1", "1 mm isn't a whole number of 2.5 mm cells; change it or the cell"),
    ("stud steel 5 every 10", "expected: stud MATERIAL MM at MM [every MM] [as NAME]"),
    ("stud steel 5 at 0 as", "expected: stud MATERIAL MM at MM [every MM] [as NAME]"),
    ("stud steel 5 at 0 as steel post", "expected: stud MATERIAL MM at MM [every MM] [as NAME]"),
    ("stud steel 5 at 0 as a as b", "expected: stud MATERIAL MM at MM [every MM] [as NAME]"),
    ("stud steel 5 at 0 as a every 10", "expected: stud MATERIAL MM at MM [every MM] [as NAME]"),
    ("stud steel 5 at 0 as a\u{1b}b", "a part's name can't have control characters"),
    ("layer steel 5 as skin", "expected: layer MATERIAL MM"),
    ("patch osb along 5 to 5 depth 0 to 5", "5 to 5 has to go from less to more"),
    ("patch osb along 0 to 25 depth 0 to 5", "0 to 25 goes past the wall's edge at 20 mm"),
    ("patch osb along 0 to 5 depth 0 to 7.5", "0 to 7.5 goes past the wall's edge at 5 mm"),
    ("patch osb 0 5 0 5", "expected: patch MATERIAL along MM to MM depth MM to MM [as NAME]"),
    ("indoor 21", "indoor was already given on line 1"),
    ("indoor_film -1", "expected: indoor_film RESISTANCE, from 0 to 10"),
  )

  expect refusal("{settings}layer eps 5\n{line}") == "7: {reason}"
}

test "a setting that's missing or out of range is refused" {
  (from, to, reason) = each(
    ("indoor 20", "indoor 68", "1: expected: indoor CELSIUS, from -45 to 60"),
    ("indoor 20", "indoor 20 C", "1: expected: indoor CELSIUS, from -45 to 60"),
    ("outdoor -10", "outdoor nan", "2: expected: outdoor CELSIUS, from -273.15 to 1000"),
    ("humidity 50", "humidity 0", "3: expected: humidity PERCENT, from 0.01 to 100"),
    ("humidity 50", "humidity 101", "3: expected: humidity PERCENT, from 0.01 to 100"),
    ("humidity 50", "", "a line is missing: humidity PERCENT, from 0.01 to 100"),
    ("width 20", "width 0", "4: a size can't be 0"),
    ("cell 2.5", "cell 0", "5: a size can't be 0"),
    ("layer eps 5", "", "a line is missing: layer MATERIAL MM"),
  )

  expect refusal("{settings}layer eps 5".replace(from, to)) == reason
}

test "an unknown keyword is refused" {
  expect refusal("{settings}lair eps 5").starts_with("6: 'lair' isn't one of indoor, outdoor, ")
}

test "a stud needs a layer" {
  expect refusal("{settings}stud steel 5 at 0\nlayer eps 5")
    == "6: a stud has to come after its layer"
}

const every_kind_of_line = """
  material hemp 0.07
  outdoor_film 0.1
  layer hemp 10
  stud steel 2.5 at 5 every 10
  patch osb along 0 to 15 depth 2.5 to 10
  stud osb 5 at 0 as post
  """

test "damaged text is read or refused, and never panics" (position: u16, new_byte: u8?) {
  var input = copy "{settings}{every_kind_of_line}".bytes
  index = Int(position) % input.size
  if new_byte is some(byte) { input[index] = byte } else { input.truncate(index) }
  _ = refusal(input.utf8_lossy())
}

const sample: [u8] = embed "../walls/sample.wall"

test "the sample has 100,000 cells" {
  wall = parse(sample.utf8_lossy()).wall
  expect wall.columns * wall.rows == 100_000
}

const steel_frame: [u8] = embed "../walls/steel_frame.wall"
const timber_frame: [u8] = embed "../walls/timber_frame.wall"

test "the example walls name all their parts" {
  expect parse(sample.utf8_lossy()).parts.keys() == ["studs", "gap", "post"]
  expect parse(steel_frame.utf8_lossy()).parts.keys() == ["stud"]
  expect parse(timber_frame.utf8_lossy()).parts.keys() == ["studs", "gap"]
}
