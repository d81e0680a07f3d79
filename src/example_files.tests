// Wall files that several modules' tests use. A Draft is a generated one with parts, and has a slow
// model of what those parts are.
import ./example_walls { Stuff, span_within }
import ./wall { Span }

// The five lines that every wall's file needs. The last has no line ending.
pub fn opening(
  width: F64,
  cell: F64 = 10,
  indoor: F64 = 20,
  outdoor: F64 = -10,
  humidity: F64 = 50,
) -> Text {
  "indoor {indoor}\noutdoor {outdoor}\nhumidity {humidity}\nwidth {width}\ncell {cell}"
}

// The spans are in cells of 10 mm.
pub fn patch_line(material: Str, along: Span, depth: Span) -> Text {
  "patch {material} along {along.start * 10} to {along.end * 10}"
    + " depth {depth.start * 10} to {depth.end * 10}"
}

// Its resistance is 0.13 + 0.1 / 0.04 + 0.04 = 2.67, so 30 degrees drive 11.236 W/m² through it.
pub const plain_wall = """
  {opening(width: 100)}
  layer fiberglass 100
  """

// Its air_void is on line 13, and has no name.
pub const timber_wall = """
  {opening(width: 1200, outdoor: -15, humidity: 65)}
  layer plasterboard 10
  layer mineral_wool 100
  stud softwood 40 at 140 every 400 as studs
  layer osb 10
  layer brick 100

  # A batt was cut short.
  patch air_void along 460 to 540 depth 10 to 110
  patch steel along 700 to 800 depth 10 to 110 as post
  patch air_void along 710 to 790 depth 20 to 100 as post  # It's hollow.
  """

pub const summer_wall = """
  {opening(width: 400, cell: 20, indoor: 24, outdoor: 38)}
  layer eps 100
  stud concrete 40 at 180
  """

// A draft's wall is this many cells of 10 mm wide, and four deep.
const columns = 12

// Each insert has a line of its own, after these and before the outer layer's.
const opening_lines = 7

type Name = post | steel | web

// A stud or a patch.
data Insert { stuff: Stuff, name: Name?, columns: (u8, u8), shape: Shape }

type Shape = stud | studs(gap: u8) | patch(rows: (u8, u8))

// A test takes one of these to get a generated file.
pub data Draft { outdoor: Outdoor, inserts: Inserts }

type Outdoor = Int where -30 <= it <= 40
type Inserts = List<Insert> where it.size <= 6

fn Insert.line(self) -> Text {
  along = span_within(@columns, columns)
  stud = "stud {@stuff.name} {along.size() * 10} at {along.start * 10}"
  line = match @shape {
    :stud => stud
    :studs(gap) => "{stud} every {(along.size() + gap % 4) * 10}"
    :patch(rows) => patch_line(@stuff.name, along, span_within(rows, 4))
  }

  if @name is some(name) { "{line} as {name.name}" } else { line }
}

fn Insert.covers(self, column: Int) -> Bool {
  along = span_within(@columns, columns)
  spacing = if @shape is :studs(gap) { along.size() + gap % 4 } else { columns }
  column >= along.start and (column - along.start) % spacing < along.size()
}

pub fn Draft.text(self) -> Text {
  settings = opening(width: F64(columns * 10), outdoor: F64(@outdoor), humidity: 60)
  inserts = @inserts.map(insert => "{insert.line()}\n").join("")
  "{settings}\n\nlayer eps 30\n{inserts}layer osb 10\n"
}

fn Draft.part_of(self, index: Size) -> Text {
  if @inserts[index].name is some(name) { name.name } else { "line {opening_lines + index + 1}" }
}

// In the order of their first lines.
pub fn Draft.parts(self) -> List<Text> {
  var names = List<Text>()
  for index in 0..@inserts.size { names.push_unique(@part_of(index)) }
  names
}

// Deletes a part's lines.
pub fn Draft.without(self, name: Str) -> Draft {
  var inserts = List<Insert>()
  for index, insert in @inserts {
    if @part_of(index) != name { inserts.push(insert) }
  }

  Draft { ..self, inserts }
}

pub fn Draft.layers_alone(self) -> Draft { Draft { ..self, inserts: [] } }

pub fn Draft.unnamed(self) -> Draft {
  Draft { ..self, inserts: @inserts.map(insert => Insert { ..insert, name: none }) }
}

pub fn Draft.covers(self, name: Str, column: Int) -> Bool {
  for index, insert in @inserts {
    if @part_of(index) == name and insert.covers(column) { return true }
  }

  false
}
