// Puts a solution into words.
import unicode
import ./heat_map { Look }
import ./key_figures { coldest, heat, heat_label }
import ./leaks { Survey }
import ./lengths { in_millimeters }
import ./rounding { celsius, rounded }
import ./scene { Scene }
import ./solver { Solution }
import ./temperatures { Exposure, Temperatures }
import ./wall { Span, Wall }

pub fn write(scene: Scene, solution: Solution, look: Look) -> Text {
  // A report on a wall that didn't settle begins by saying so.
  claim if not solution.is_settled { result.starts_with("NOT SETTLED") }

  // It has the map and both lists of risks, for the temperatures of this solution.
  spec solved = Temperatures(scene, solution)
  claim result.contains(heat_map.draw(solved, look))
  claim result.contains(surface_risks(solved))
  claim result.contains(hidden_risks(solved))

  var output = ""
  if not solution.is_settled {
    output.add("NOT SETTLED after {sweep_count(solution)}, so don't rely on anything below.\n")
    output.add("Allow more with --max-sweeps, or use larger cells.\n\n")
  }

  temperatures = Temperatures(scene, solution)
  output.add(summary(scene, solution))
  output.add("\n{heat_map.draw(temperatures, look)}")
  output.add("\n{leak_list(temperatures)}")
  output.add("\n{surface_risks(temperatures)}")
  output.add("\n{hidden_risks(temperatures)}")

  // By now the first warning may have scrolled away, and "None" above could be believed.
  if not solution.is_settled {
    output.add("\nNOT SETTLED, so don't rely on anything above.\n")
  }

  output
}

fn counted(count: Int, noun: Str) -> Text {
  "{count.with_commas()} {noun}{if count == 1 { "" } else { "s" }}"
}

fn sweep_count(solution: Solution) -> Text { counted(solution.sweeps(), "sweep") }

fn millimeters(wall: Wall, cells: Size) -> Text { in_millimeters(cells * wall.cell_size) }

fn extent(wall: Wall, columns: Span) -> Text {
  "{millimeters(wall, columns.start)} to {millimeters(wall, columns.end)} mm"
}

fn summary(scene: Scene, solution: Solution) -> Text {
  Scene { wall, climate, .. } = scene
  balance = solution.balance
  u_value = solution.u_value(wall)
  difference = climate.difference()
  per_meter = rounded(heat(climate, solution), 2)
  per_area = rounded(u_value * difference.abs(), 2)
  size = "{millimeters(wall, wall.columns)} mm wide and {millimeters(wall, wall.rows)} mm deep"
  cells = "{counted(wall.columns * wall.rows, "cell")} of {millimeters(wall, 1)} mm"
  indoors = "{celsius(climate.indoor)} at {climate.humidity}% humidity"
  entering = rounded(balance.heat_in * difference, 5)
  leaving = rounded(balance.heat_out * difference, 5)
  """
    Wall       {size}, in {cells}
    Indoors    {indoors}, so the dew point is {celsius(climate.dew_point())}
    Outdoors   {celsius(climate.outdoor)}
    {heat_label(climate)}  {per_meter} W per meter of height, or {per_area} W/m²
    U-value    {rounded(u_value, 3)} W/(m²·K)
    Balance    {entering} W/m enters from the room, and {leaving} W/m leaves outdoors
    Solver     {verdict(solution)}

    """
}

fn verdict(solution: Solution) -> Text {
  if not solution.is_settled { return "NOT SETTLED after {sweep_count(solution)}" }
  percent = rounded(solver.tolerance * 100.0, 4)
  "settled after {sweep_count(solution)}, with the two flows equal to within {percent}%"
}

fn leak_list(temperatures: Temperatures) -> Text {
  survey = Survey(temperatures)
  degrees = temperatures.climate.difference().abs()
  sound = rounded(survey.sound * degrees, 1)
  rule = "over {leaks.threshold} times the {sound} W/m² of the sound wall"
  if survey.leaks.is_empty() { return "Leaks\nNone. No part of the wall passes {rule}.\n" }

  var rows: List<List<Text>> = [["along the wall", "peak W/m²", "share of the heat", "through"]]
  for leak in survey.leaks {
    peak = rounded(leak.peak * degrees, 1)
    share = "{rounded(leak.share * 100.0, 0)}%"

    // If it's as well insulated as the sound wall, its extra heat must be moving sideways.
    through = if leak.causes.is_empty() { "what's beside it" } else { leak.causes.join(", ") }
    rows.push([extent(temperatures.wall, leak.columns), peak, share, through])
  }

  "Leaks, which pass {rule}\n{unicode.format_table(rows, [:left, :right, :right, :left])}"
}

fn surface_risks(temperatures: Temperatures) -> Text {
  claim result.ends_with(surface_lines(temperatures).join(""))

  "Condensation on the room's surface\n{surface_lines(temperatures).join("")}"
}

fn surface_lines(temperatures: Temperatures) -> List<Text> {
  // It says "None" if no spot is below the dew point, and otherwise lists each stretch that is.
  claim if every spot in temperatures.surface { not (spot < temperatures.dew_point) } {
    result.size == 1 and result[0].starts_with("None.")
  } else {
    result.size == temperatures.wet_surface().size > 0
      and every i, columns in temperatures.wet_surface() {
        result[i].starts_with("RISK from {extent(temperatures.wall, columns)}")
      }
  }

  wet = temperatures.wet_surface()
  if wet.is_empty() {
    return ["None. Its coldest spot is {celsius(coldest(temperatures.surface))}.\n"]
  }

  prove wet[0].has(wet[0].start) and temperatures.surface[wet[0].start] < temperatures.dew_point
  wet.map(columns => {
    lowest = celsius(coldest(temperatures.surface[columns.start..columns.end]))
    "RISK from {extent(temperatures.wall, columns)} along the wall, which is as cold as {lowest}.\n"
  })
}

const table_alignments: [unicode.Align; 3] = [:left, :right, :right]

fn hidden_risks(temperatures: Temperatures) -> Text {
  claim result.ends_with(unicode.format_table(risk_table(temperatures), table_alignments))

  heading = "Condensation inside the wall, if indoor air gets in"
  "{heading}\n{unicode.format_table(risk_table(temperatures), table_alignments)}"
}

fn risk_table(temperatures: Temperatures) -> List<List<Text>> {
  // Each material has a row, which says "none" exactly when none of its cells is at risk.
  claim result.size == 1 + temperatures.exposures().size
  claim every i, exposure in temperatures.exposures() {
    result[1 + i][..] is [name, _, share]
      and name == exposure.name
      and (share == "none") == (exposure.cells_at_risk == 0)
  }

  headings: List<List<Text>> = [["material", "coldest", "below the dew point"]]
  headings + temperatures.exposures().map(exposure => risk_row(exposure))
}

fn risk_row(exposure: Exposure) -> List<Text> {
  share = if exposure.cells_at_risk == 0 { "none" } else { "{percent_at_risk(exposure)}%" }
  [exposure.name, celsius(exposure.coldest), share]
}

fn percent_at_risk(exposure: Exposure) -> Int {
  require exposure.cells > 0

  // It rounds up, so that a small risk doesn't show as 0%.
  claim (result - 1) * exposure.cells < 100 * exposure.cells_at_risk <= result * exposure.cells

  (100 * exposure.cells_at_risk).ceil_div(exposure.cells)
}

expect [1, 10, 11, 1000].map(cells_at_risk => {
  percent_at_risk(Exposure { name: "eps", cells: 1000, cells_at_risk, coldest: 0.0 })
}) == [1, 1, 2, 100]
