// The line that `solve --brief` prints.
import server/scenarios
import /src/example_files { Draft, opening, plain_wall, summer_wall, timber_wall }
import /src/main { heatleak, printed }

test "--brief prints one line, whose last word goes by the file's own humidity" with scenarios {
  (humidity, word) = each(("65", "RISK"), ("46.2", "dry"))
  wall = timber_wall.replace("humidity 65", "humidity {humidity}")
  expect heatleak("solve a.wall --brief", file: wall)
    == printed("Heat loss 30.36 W/m, U-value 0.723, surface 8.2 °C, humidity limit 46%: {word}")
}

test "--brief gives a heat gain in summer" with scenarios {
  input = """
    {opening(width: 400, indoor: 24, outdoor: 38, humidity: 55)}
    layer plasterboard 10
    layer mineral_wool 90
    stud softwood 40 at 180 as stud
    layer osb 10
    """

  expected = "Heat gain 2.45 W/m, U-value 0.438, surface 24.7 °C, humidity limit 100%: dry"
  expect heatleak("solve --brief a.wall", file: input) == printed(expected)
}

test "--brief calls a surface dry if it's exactly at the dew point" with scenarios {
  wall = plain_wall.replace("-10", "20").replace("humidity 50", "humidity 100")
  expect heatleak("solve a.wall --brief", file: wall)
    == printed("Heat loss 0.00 W/m, U-value 0.375, surface 20.0 °C, humidity limit 100%: dry")
}

test "--brief has no figures if the wall doesn't settle" with scenarios {
  expected =
    printed("NOT SETTLED, so there are no figures. Allow more with --max-sweeps.", exit_code: 1)
  expect heatleak("solve a.wall --brief --max-sweeps 3", file: plain_wall) == expected
  expect heatleak("solve - --brief --max-sweeps 1", input: summer_wall) == expected
}

test "--brief's limit is from the unrounded surface, and --map-width is ignored" with scenarios {
  wall = "{opening(width: 100, outdoor: -14, humidity: 40)}\nlayer plaster 10\nlayer brick 220\n"
  expect heatleak("solve - --brief --map-width 40", input: wall)
    == printed("Heat loss 7.18 W/m, U-value 2.113, surface 10.7 °C, humidity limit 54%: dry")
}

test "--brief's limit is 0% if even 1% is too humid" with scenarios {
  wall = "{opening(width: 100, outdoor: -80, humidity: 30)}\nlayer steel 10\n"
  expect heatleak("solve a.wall --brief", file: wall)
    == printed("Heat loss 58.75 W/m, U-value 5.875, surface -56.4 °C, humidity limit 0%: RISK")
}

fn finds_wet_surface(draft: Draft, humidity: Int) -> Bool {
  input = draft.text().replace("humidity 60", "humidity {humidity}")
  solved = heatleak("solve - --map-width 10", input: input)
  expect solved.exit_code == 0
  not solved.stdout.contains("Condensation on the room's surface\nNone.")
}

test "the full report is dry at the humidity limit, and wet above it" (draft: Draft)
    with scenarios {
  line = heatleak("solve - --brief", input: draft.text()).stdout
  ending = line.cut_text("humidity limit ").1 else panic("expected a limit")
  limit = ending.cut('%').0.to_int() else panic("expected a whole percentage")
  expect line.ends_with(": RISK\n") == finds_wet_surface(draft, 60)
  for humidity in max(limit, 1)..=100 {
    expect finds_wet_surface(draft, humidity) == (humidity > limit)
  }
}
