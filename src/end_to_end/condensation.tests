// The full report's risks of condensation, on the room's surface and inside the wall.
import server/scenarios
import /src/example_files { opening, plain_wall }
import /src/main { heatleak }

test "condensation is reported on the surface and inside" with scenarios {
  (humidity, surface, inside) = each(
    ("50", "None. Its coldest spot is 18.5 °C.", "fiberglass  -9.6 °C                  70%"),
    (
      "95",
      "RISK from 0 to 100 mm along the wall, which is as cold as 18.5 °C.",
      "fiberglass  -9.6 °C                 100%",
    ),
    ("5", "None. Its coldest spot is 18.5 °C.", "fiberglass  -9.6 °C                 none"),
  )

  solved = heatleak("solve -", input: plain_wall.replace("50", humidity))
  expect solved.stdout.lines().has(surface) and solved.stdout.lines().has(inside)
}

test "each wet stretch is listed, and a material that's wholly covered isn't" with scenarios {
  ends = "stud osb 10 at 0\nstud steel 10 at 0 every 390"
  solved = heatleak("solve -", input: "{plain_wall.replace("width 100", "width 400")}\n{ends}")
  risks = solved.stdout.lines().filter(line => line.starts_with("RISK"))
  expect risks.map(line => line.cut_text(" along").0)
    == ["RISK from 0 to 10 mm", "RISK from 390 to 400 mm"]
  expect not solved.stdout.contains("osb")
}

// Solves a wall. Returns the map's lines inside it, and the table of materials.
fn risks_inside(settings: Str, layers: Str) -> (Text, List<Text>) {
  solved = heatleak("solve - --map-width 10", input: "{settings}\n{layers}")
  expect solved.exit_code == 0
  below_surface = solved.stdout.cut_text(" surface\n").1 else panic("expected a map")
  map = below_surface.cut_text("outdoors").0.lines().map(line => "{line[9..19]}")
  rows = solved.stdout.cut_text("  below the dew point\n").1 else panic("expected a table")
  (map.join(" "), rows.lines().map(row => row.words().list().join(" ")))
}

// The map of plain layers, from one character for each of its lines.
fn layered_map(column: Str) -> Text { column.char_list().map(c => "{c}".repeat(10)).join(" ") }

test "wool is at risk if it's below the dew point where it meets the foam" with scenarios {
  (humidity, cell, column, wool) = each(
    (50.0, 20.0, "98hgedcba", "mineral_wool 8.0 °C 34%"),
    (47.0, 5.0, "998877ggffeeddccbbaa", "mineral_wool 8.0 °C 9%"),
    (45.0, 20.0, "987gedcba", "mineral_wool 8.0 °C none"),
  )

  layers = "layer mineral_wool 60\nlayer eps 120"
  (map, rows) =
    risks_inside(opening(width: 200, cell: cell, outdoor: -15, humidity: humidity), layers)
  expect rows == [wool, "eps -14.7 °C 100%"]
  expect map == layered_map(column)
}

test "wool is at risk beside a cold stud" with scenarios {
  layers = "layer mineral_wool 100\nstud concrete 40 at 80"
  (map, rows) = risks_inside(opening(width: 200, cell: 20, outdoor: -5), layers)
  expect rows == ["mineral_wool -4.7 °C 75%", "concrete 0.0 °C 100%"]
  expect map == "887geeg788 66feddef66 eeeddddeee cccccccccc aabbccbbaa"
}

test "a material's sides against the air are places, but one against itself isn't" with scenarios {
  (indoor, outdoor, humidity, layers, column, row) = each(
    (20.0, 8.0, 50.0, "layer eps 60", "74b", "eps 8.3 °C 34%"),
    (24.0, 38.0, 60.0, "layer eps 60", "258", "eps 25.0 °C none"),
    (20.0, 2.0, 50.0, "layer eps 40\nlayer eps 20", "74b", "eps 2.4 °C 34%"),
  )

  (map, rows) = risks_inside(
    opening(width: 200, cell: 20, indoor: indoor, outdoor: outdoor, humidity: humidity),
    layers,
  )
  expect rows == [row]
  expect map == layered_map(column)
}

test "a joint that's exactly at the dew point isn't a risk" with scenarios {
  layers = "layer mineral_wool 60\nlayer softwood 40"
  (map, rows) = risks_inside(opening(width: 200, cell: 20, outdoor: 20, humidity: 100), layers)
  expect rows == ["mineral_wool 20.0 °C none", "softwood 20.0 °C none"]
  expect map == layered_map("99999")
}
