// Draws the cross-section for a terminal, with the room at the top.
//
// A tile's shade is one of ten steps from the colder air's temperature to the warmer air's. In
// color that's its background, and a star marks a risk. In plain text it's a digit, or a letter
// where there's a risk.
import colors { ColorSupport }
import extra/tui { Run, Style }
import ./climate { Climate }
import ./condensation { Temperatures }
import ./leaks { Survey }
import ./lengths { in_millimeters }
import ./tiles { Tile }
import ./wall { Span, Wall }
import ./wall_file { Scene }

// In characters, without the labels on each side.
pub type MapWidth = Int where 10 <= it <= 10_000

pub data Look { width: MapWidth, palette: ColorSupport }

const max_lines = 20
const bar_lines = 3
const margin = 9

// What the labels take: the margin, a space and the longest built-in material's name.
pub const label_width = margin + 13

type Shade = Int where 0 <= it <= 9

// From blue to red, and all light enough for a black star to show.
const backgrounds: [(u8, u8, u8); 10] = [
  (80, 110, 210),
  (90, 140, 220),
  (116, 173, 225),
  (171, 217, 233),
  (224, 243, 248),
  (254, 240, 170),
  (254, 214, 130),
  (253, 174, 97),
  (244, 120, 75),
  (225, 70, 55),
]

fn Look.has_color(self) -> Bool { @palette is not :plain | :no_color }

fn shade_of(climate: Climate, temperature: F64) -> Shade {
  span = climate.difference().abs()
  if span == 0.0 { return 9 }

  // A wall that hasn't settled can overshoot either end of the scale.
  ((temperature - min(climate.indoor, climate.outdoor)) / span * 10.0).to_int_clamped(0, 9)
}

fn glyph(shade: Shade, is_at_risk: Bool, has_color: Bool) -> u8 {
  // A reader can always tell a risk from the character alone.
  claim is_at_risk == (result is '*' | 'a'..='j')

  if has_color {
    return if is_at_risk { '*' } else { ' ' }
  }

  u8(shade) + if is_at_risk { 'a' } else { '0' }
}

fn Look.paint(self, text: Text, shade: Shade) -> Run {
  if not @has_color() { return Run { text } }
  (red, green, blue) = backgrounds[shade]
  Run { text, style: Style { color: :black, background: :rgb(red, green, blue) } }
}

fn Look.strip(self, climate: Climate, line: [Tile]) -> Text {
  runs = line.map(tile => {
    shade = shade_of(climate, tile.temperature)
    @paint("{Char(glyph(shade, tile.is_at_risk, @has_color()))}", shade)
  })

  tui.format_runs(runs, @palette)
}

// Leaves out any decimals that don't fit.
fn depth_label(depth: Int) -> Text {
  claim result.size < margin

  "{in_millimeters(depth).first_bytes(margin - 4).trim_suffix(".")} mm"
}

fn labeled(left: Str, middle: Str, right: Str = "") -> Text {
  // A longer label would push its line's marks away from their places along the wall.
  proved require left.size < margin

  whole = "{left.pad_start(margin - 1)} {middle} {right}"
  "{whole.trim_end()}\n"
}

pub fn draw(scene: Scene, temperatures: Temperatures, survey: Survey, look: Look) -> Text {
  Scene { wall, climate } = scene
  var output = loss_bars(climate, survey, look.width)
  dew_point = temperatures.dew_point
  surface = tiles.line(Span { start: 0, end: 1 }, look.width, dew_point, _ => temperatures.surface)
  output.add(labeled("room", look.strip(climate, surface), "surface"))

  lines = min(max_lines, wall.rows)
  var previous_name = ""
  for index in 0..lines {
    rows = tiles.cells_under(index, lines, wall.rows)
    line = tiles.line(rows, look.width, dew_point, row => temperatures.row(row))
    depth = depth_label(rows.start * wall.cell_size)
    name = main_material(wall, rows)
    output.add(
      labeled(depth, look.strip(climate, line), if name == previous_name { "" } else { name })
    )
    previous_name = name
  }

  output.add(ruler(wall, look.width))
  output.add("\n{legend(climate, dew_point, look)}")
  output
}

fn main_material(wall: Wall, rows: Span) -> Text {
  var counts = List.filled(wall.materials.size, 0)
  for band in wall.bands {
    shared_rows = min(rows.end, band.rows.end) - max(rows.start, band.rows.start)
    if shared_rows <= 0 { continue }
    for material in band.cells { counts[material] += shared_rows }
  }

  wall.materials[counts.find_max_by(count => count) else panic("a wall has a material")].name
}

const eighths: [Str; 9] = [" ", "▁", "▂", "▃", "▄", "▅", "▆", "▇", "█"]

// Draws a bar over each tile, for the most heat that any of its columns takes from the room.
fn loss_bars(climate: Climate, survey: Survey, width: MapWidth) -> Text {
  heights = List.filled_by(width, index => {
    columns = tiles.cells_under(index, width, survey.u_values.size)
    peak = leaks.highest(survey.u_values[columns.start..columns.end])
    (peak / survey.worst * F64(8 * bar_lines)).round().to_int_clamped(0, 8 * bar_lines)
  })

  top = (survey.worst * climate.difference().abs()).to_fixed(1)
  (left, right) = if top.size < margin { (top, "W/m² passing") } else { ("", "{top} W/m² passing") }
  var output = ""
  for level in reverse 0..bar_lines {
    bars = heights.map(height => eighths[(height - 8 * level).clamp(0, 8)]).join("")
    output.add(if level == bar_lines - 1 { labeled(left, bars, right) } else { labeled("", bars) })
  }

  output
}

// Marks round distances along the wall, about ten characters apart or more.
fn ruler(wall: Wall, width: MapWidth) -> Text {
  length = wall.columns * wall.cell_size
  step = round_number_from((10 * length).ceil_div(width))
  var marks = ""
  for distance in 0..length by step {
    longer = "{marks.pad_end(distance * width / length)}^{in_millimeters(distance)}"
    if longer.size <= width { marks = longer }
  }

  labeled("outdoors", marks.pad_end(width), "mm")
}

// Returns the first of 1, 2, 5, 10, 20, 50 and so on that's at least `least`.
fn round_number_from(least: Int) -> Int {
  var power = 1
  loop {
    for digit in [1, 2, 5] {
      if digit * power >= least { return digit * power }
    }

    power *= 10
  }
}

fn legend(climate: Climate, dew_point: F64, look: Look) -> Text {
  scale =
    List.filled_by(10, shade => look.paint(if look.has_color() { "   " } else { "{shade}" }, shade))
  (low, high) = (min(climate.indoor, climate.outdoor), max(climate.indoor, climate.outdoor))
  range = "{low.to_fixed(1)} °C {tui.format_runs(scale, look.palette)} {high.to_fixed(1)} °C"
  mark = if look.has_color() { "A star marks" } else { "a to j, in place of 0 to 9, mark" }
  labeled("", range)
    + labeled("", "{mark} a place below the dew point of {dew_point.to_fixed(1)} °C.")
}
