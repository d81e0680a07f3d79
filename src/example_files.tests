// Generated wall files with parts, and a slow model of what those parts are.
import ./example_walls { Stuff, span_within }

// The five lines that every wall's file needs. The last has no line ending.
pub fn opening(
  width: F64,
  cell: F64 = 10,
  indoor: F64 = 20,
  outdoor: F64 = -10,
  humidity: F64 = 50,
) -> Text {
  "indoor {indoor}\noutdoor {outdoor}\nhumidity {humidity}\nwidth {width}\ncell {cell}"
}

// The wall is this many cells of 10 mm wide, and four deep.
const columns = 12

// Each insert has a line of its own, after these and before the outer layer's.
const opening_lines = 7

type Name = post | steel | web

// A stud or a patch.
data Insert { stuff: Stuff, name: Name?, columns: (u8, u8), shape: Shape }

type Shape = stud | studs(gap: u8) | patch(rows: (u8, u8))

// A test takes one of these to get a generated file.
pub data Draft { outdoor: Outdoor, inserts: Inserts }

type Outdoor = Int where -30 <= it <= 40
type Inserts = List<Insert> where it.size <= 6

fn Insert.line(self) -> Text {
  along = span_within(@columns, columns)
  stud = "stud {@stuff.name} {along.size() * 10} at {along.start * 10}"
  line = match @shape {
    :stud => stud
    :studs(gap) => "{stud} every {(along.size() + gap % 4) * 10}"
    :patch(rows) => {
      depth = span_within(rows, 4)
      "patch {@stuff.name} along {along.start * 10} to {along.end * 10}"
        + " depth {depth.start * 10} to {depth.end * 10}"
    }
  }

  if @name is some(name) { "{line} as {name.name}" } else { line }
}

fn Insert.covers(self, column: Int) -> Bool {
  along = span_within(@columns, columns)
  spacing = if @shape is :studs(gap) { along.size() + gap % 4 } else { columns }
  column >= along.start and (column - along.start) % spacing < along.size()
}

pub fn Draft.text(self) -> Text {
  settings = opening(width: F64(columns * 10), outdoor: F64(@outdoor), humidity: 60)
  inserts = @inserts.map(insert => "{insert.line()}\n").join("")
  "{settings}\n\nlayer eps 30\n{inserts}layer osb 10\n"
}

fn Draft.part_of(self, index: Size) -> Text {
  if @inserts[index].name is some(name) { name.name } else { "line {opening_lines + index + 1}" }
}

// In the order of their first lines.
pub fn Draft.parts(self) -> List<Text> {
  var names = List<Text>()
  for index in 0..@inserts.size { names.push_unique(@part_of(index)) }
  names
}

// Deletes a part's lines.
pub fn Draft.without(self, name: Str) -> Draft {
  var inserts = List<Insert>()
  for index, insert in @inserts {
    if @part_of(index) != name { inserts.push(insert) }
  }

  Draft { ..self, inserts }
}

pub fn Draft.layers_alone(self) -> Draft { Draft { ..self, inserts: [] } }

pub fn Draft.unnamed(self) -> Draft {
  Draft { ..self, inserts: @inserts.map(insert => Insert { ..insert, name: none }) }
}

pub fn Draft.covers(self, name: Str, column: Int) -> Bool {
  for index, insert in @inserts {
    if @part_of(index) == name and insert.covers(column) { return true }
  }

  false
}
