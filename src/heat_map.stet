// Draws the cross-section for a terminal, with the room at the top.
//
// A tile's shade is one of ten steps from the colder air's temperature to the warmer air's. In
// color that's its background, and a star marks a risk. In plain text it's a digit, or a letter
// where there's a risk.
import colors { ColorSupport }
import extra/tui { Run, Style }
import ./climate { Climate }
import ./lengths { in_millimeters }
import ./rounding { celsius, rounded }
import ./temperatures { Temperatures }
import ./tiles { Tile }
import ./wall { Span, Wall }

// In characters, without the labels on each side.
pub type MapWidth = Int where 10 <= it <= 10_000

pub data Look { width: MapWidth, palette: ColorSupport }

const max_lines = 20
const bar_lines = 3
const margin = 9

// What the labels take: the margin, a space and the longest built-in material's name.
pub const label_width = margin + 13

type Shade = Int where 0 <= it <= 9

// From blue to red, and all light enough for a black star to show.
const backgrounds: [(u8, u8, u8); 10] = [
  (80, 110, 210),
  (90, 140, 220),
  (116, 173, 225),
  (171, 217, 233),
  (224, 243, 248),
  (254, 240, 170),
  (254, 214, 130),
  (253, 174, 97),
  (244, 120, 75),
  (225, 70, 55),
]

fn Look.has_color(self) -> Bool { @palette is not :plain | :no_color }

fn shade_of(climate: Climate, temperature: F64) -> Shade {
  span = climate.difference().abs()
  if span == 0.0 { return 9 }

  // A wall that hasn't settled can overshoot either end of the scale.
  ((temperature - min(climate.indoor, climate.outdoor)) / span * 10.0).to_int_clamped(0, 9)
}

fn glyph(shade: Shade, is_at_risk: Bool, has_color: Bool) -> Ascii {
  // A reader can always tell a risk from the character alone.
  claim is_at_risk == (result is '*' | 'a'..='j')

  if has_color {
    return if is_at_risk { '*' } else { ' ' }
  }

  u8(shade) + if is_at_risk { 'a' } else { '0' }
}

fn Look.paint(self, text: Text, shade: Shade) -> Run {
  if not @has_color() { return Run { text } }
  (red, green, blue) = backgrounds[shade]
  Run { text, style: Style { color: :black, background: :rgb(red, green, blue) } }
}

// Whether there's a character here that the legend gives for a risk.
spec fn is_mark(text: [u8], at: Int) -> Bool { 0 <= at < text.size and text[at] is '*' | 'a'..='j' }

fn Look.runs(self, climate: Climate, line: [Tile]) -> List<Run> {
  claim result.size == line.size
  claim every x, run in result {
    run.text.size == 1 and is_mark(run.text.bytes, 0) == line[x].is_at_risk
  }

  line.map(tile => {
    shade = shade_of(climate, tile.temperature)
    @paint("{Char(glyph(shade, tile.is_at_risk, true))}", shade)
  })
}

fn Look.strip(self, climate: Climate, line: [Tile]) -> Text {
  claim if @has_color() {
    result == tui.format_runs(@runs(climate, line), @palette)
  } else {
    result.size == line.size
      and every x, tile in line { is_mark(result.bytes, x) == tile.is_at_risk }
  }

  if @has_color() { return tui.format_runs(@runs(climate, line), @palette) }
  var text = ""
  for tile in line {
    text.push(glyph(shade_of(climate, tile.temperature), tile.is_at_risk, false))
  }

  text
}

// Leaves out any decimals that don't fit.
fn depth_label(depth: Int) -> Text {
  claim result.size < margin

  "{in_millimeters(depth).first_bytes(margin - 4).trim_suffix(".")} mm"
}

fn labeled(left: Str, middle: Str, right: Str = "") -> Text {
  // A longer label would push its line's marks away from their positions along the wall.
  proved require left.size < margin

  claim appears_at(result.bytes, middle.bytes, margin)

  indent = " ".repeat(margin - 1 - left.size)
  if right.is_empty() { "{indent}{left} {middle}\n" } else { "{indent}{left} {middle} {right}\n" }
}

pub fn draw(temperatures: Temperatures, look: Look) -> Text {
  claim result.contains(picture(temperatures, look).join(""))

  var output = loss_bars(temperatures, look.width)
  output.add(picture(temperatures, look).join(""))
  output.add(ruler(temperatures.wall, look.width))
  output.add("\n{legend(temperatures.climate, look)}")
  output
}

// Whether a place that this character stands for is below the dew point. Line 0 is the room's
// surface.
spec fn is_at_risk(temperatures: Temperatures, width: Int, x: Int, y: Int) -> Bool {
  rows = temperatures.wall.rows
  if y == 0 { return tiles.is_wet(temperatures, x, width) }
  any row in 0..rows {
    tiles.stands_for(y - 1, min(max_lines, rows), row, rows)
      and tiles.is_cold(temperatures, x, width, row)
  }
}

fn line_count(temperatures: Temperatures) -> Size { min(max_lines, temperatures.wall.rows) }

// Line 0 is the room's surface, and the rest go through the wall.
fn tile_line(temperatures: Temperatures, width: MapWidth, y: Size) -> List<Tile> {
  require y <= line_count(temperatures)

  claim result.size == width
  claim every x, tile in result { tile.is_at_risk == is_at_risk(temperatures, width, x, y) }

  if y == 0 { return tiles.surface(temperatures, width) }
  rows = tiles.cells_under(y - 1, line_count(temperatures), temperatures.wall.rows)
  tiles.line(temperatures, rows, width)
}

// Returns the map's lines as they're printed.
fn picture(temperatures: Temperatures, look: Look) -> List<Text> {
  claim result.size == 1 + min(max_lines, temperatures.wall.rows)
  claim every y, line in result {
    appears_at(
      line.bytes,
      look.strip(temperatures.climate, tile_line(temperatures, look.width, y)).bytes,
      margin,
    )
  }

  claim if not look.has_color() {
    every y, line in result {
      every x in 0..look.width {
        is_mark(line.bytes, margin + x) == is_at_risk(temperatures, look.width, x, y)
      }
    }
  }

  (wall, lines) = (temperatures.wall, line_count(temperatures))
  var printed = List<Text>(), previous_name = ""
  for y in 0..1 + lines {
    invariant printed.size == y

    strip = look.strip(temperatures.climate, tile_line(temperatures, look.width, y))
    if y == 0 {
      printed.push(labeled("room", strip, "surface"))
    } else {
      rows = tiles.cells_under(y - 1, lines, wall.rows)
      name = main_material(wall, rows)
      depth = depth_label(rows.start * wall.cell_size)
      printed.push(labeled(depth, strip, if name == previous_name { "" } else { name }))
      previous_name = name
    }
  }

  printed
}

fn main_material(wall: Wall, rows: Span) -> Text {
  var counts = List.filled(wall.materials.size, 0)
  for band in wall.bands {
    shared_rows = min(rows.end, band.rows.end) - max(rows.start, band.rows.start)
    if shared_rows <= 0 { continue }
    for index in band.cells { counts[index] += shared_rows }
  }

  wall.materials[counts.find_max_by(count => count) else panic("a wall has a material")].name
}

const eighths: [Str; 9] = [" ", "▁", "▂", "▃", "▄", "▅", "▆", "▇", "█"]

// Draws a bar over each tile, for the most heat that any of its columns takes from the room.
fn loss_bars(temperatures: Temperatures, width: MapWidth) -> Text {
  columns = temperatures.wall.columns
  highest = temperatures.peak_u_value(Span { start: 0, end: columns })
  heights = List.filled_by(width, index => {
    peak = temperatures.peak_u_value(tiles.cells_under(index, width, columns))
    (peak / highest * F64(8 * bar_lines)).round().to_int_clamped(0, 8 * bar_lines)
  })

  top = rounded(highest * temperatures.climate.difference().abs(), 1)
  (left, right) = if top.size < margin { (top, "W/m² passing") } else { ("", "{top} W/m² passing") }
  var output = ""
  for level in reverse 0..bar_lines {
    bars = heights.map(height => eighths[(height - 8 * level).clamp(0, 8)]).join("")
    output.add(
      if level == bar_lines - 1 {
        labeled(left, bars, right)
      } else {
        "{labeled("", bars).trim_end()}\n"
      }
    )
  }

  output
}

// Marks round distances along the wall, about ten characters apart or more.
fn ruler(wall: Wall, width: MapWidth) -> Text {
  length = wall.columns * wall.cell_size
  step = round_number_from((10 * length).ceil_div(width))
  var marks = ""
  for distance in 0..length by step {
    longer = "{marks.pad_end(distance * width / length)}^{in_millimeters(distance)}"
    if longer.size <= width { marks = longer }
  }

  labeled("outdoors", marks.pad_end(width), "mm")
}

// Returns the first of 1, 2, 5, 10, 20, 50 and so on that's at least `least`.
fn round_number_from(least: Int) -> Int {
  var power = 1
  loop {
    for digit in [1, 2, 5] {
      if digit * power >= least { return digit * power }
    }

    power *= 10
  }
}

fn legend(climate: Climate, look: Look) -> Text {
  scale =
    List.filled_by(10, shade => look.paint(if look.has_color() { "   " } else { "{shade}" }, shade))
  (low, high) = (min(climate.indoor, climate.outdoor), max(climate.indoor, climate.outdoor))
  range = "{celsius(low)} {tui.format_runs(scale, look.palette)} {celsius(high)}"
  mark = if look.has_color() { "A star marks" } else { "a to j, in place of 0 to 9, mark" }
  dew_point = celsius(climate.dew_point())
  labeled("", range) + labeled("", "{mark} a place below the dew point of {dew_point}.")
}
