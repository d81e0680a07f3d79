// These tests run the real main on a simulated machine.
import server/scenarios { CommandResult }
import ./example_files { Draft, opening }

// Its resistance is 0.13 + 0.1 / 0.04 + 0.04 = 2.67, so 30 degrees drive 11.236 W/m² through it.
const plain_wall = """
  {opening(width: 100)}
  layer fiberglass 100
  """

// Runs one command on a new machine, whose only file is a.wall. `file` is what that holds.
pub fn heatleak(arguments: Str, input: [u8] = [], file: [u8] = []) -> CommandResult {
  var ran = CommandResult {}
  scenarios.run(main, autostart: false, files: [("a.wall", file)], () => {
    ran = scenarios.run_command(arguments, input)
  })

  ran
}

// How a command ends if it prints just these lines.
pub fn printed(lines: Str, exit_code: Int = 0) -> CommandResult {
  CommandResult { exit_code, stdout: "{lines}\n" }
}

test "a wall that's worked by hand" with scenarios {
  solved = heatleak("solve a.wall", file: plain_wall)
  expect solved.exit_code == 0 and solved.stderr == ""
  expect solved.stdout.lines()[..7] == [
    "Wall       100 mm wide and 100 mm deep, in 100 cells of 10 mm",
    "Indoors    20.0 °C at 50% humidity, so the dew point is 9.3 °C",
    "Outdoors   -10.0 °C",
    "Heat loss  1.12 W per meter of height, or 11.24 W/m²",
    "U-value    0.375 W/(m²·K)",
    "Balance    1.12360 W/m enters from the room, and 1.12360 W/m leaves outdoors",
    "Solver     settled after 100 sweeps, with the two flows equal to within 0.0001%",
  ]
  expect heatleak("solve -", input: plain_wall) == solved
}

test "the map of a wall that's worked by hand" with scenarios {
  // The middle of the first cell is at 17.1 °C, and each of the others is 2.8 degrees colder.
  expected = """
    |    11.2 ████████████████████ W/m² passing
    |         ████████████████████
    |         ████████████████████
    |    room 99999999999999999999 surface
    |    0 mm 99999999999999999999 fiberglass
    |   10 mm 88888888888888888888
    |   20 mm 77777777777777777777
    |   30 mm gggggggggggggggggggg
    |   40 mm ffffffffffffffffffff
    |   50 mm eeeeeeeeeeeeeeeeeeee
    |   60 mm dddddddddddddddddddd
    |   70 mm cccccccccccccccccccc
    |   80 mm bbbbbbbbbbbbbbbbbbbb
    |   90 mm aaaaaaaaaaaaaaaaaaaa
    |outdoors ^0        ^50        mm
    |
    |         -10.0 °C 0123456789 20.0 °C
    |         a to j, in place of 0 to 9, mark a place below the dew point of 9.3 °C.
    """

  solved = heatleak("solve a.wall --map-width 20", file: plain_wall)
  expect solved.stdout.lines()[8..26].join("\n") == expected.replace("|", "")
}

test "leaks are listed" with scenarios {
  expect heatleak("solve a.wall", file: plain_wall).stdout
    .lines()
    .has("None. No part of the wall passes over 1.5 times the 11.2 W/m² of the sound wall.")

  bridged = heatleak("solve -", input: "{plain_wall}\nstud steel 10 at 0")
  leak = bridged.stdout.lines().first_where(line => line.starts_with("0 to "))
  expect leak is some(line) and line.ends_with("%  steel")
}

fn expect_leaks(wall: Str, expected: Str) {
  solved = heatleak("solve - --map-width 10", input: wall)
  expect solved.exit_code == 0
  expect solved.stdout.split_text("\n\n").filter(part => part.starts_with("Leaks")) == [expected]
}

test "a steel stud is a leak, even if concrete spreads it over the whole width" with scenarios {
  wall = """
    {opening(width: 600, outdoor: -15)}
    layer concrete 200
    layer eps 200
    stud steel 10 at 300
    layer render 10
    """

  expected = """
    Leaks, which pass over 1.5 times the 6.0 W/m² of the sound wall
    along the wall  peak W/m²  share of the heat  through
    0 to 600 mm          27.4               100%  steel
    """

  expect_leaks(wall, expected)
}

test "a whole bay with no insulation is a leak" with scenarios {
  wall = """
    {opening(width: 600, outdoor: -15)}
    layer plasterboard 10
    layer mineral_wool 100
    stud softwood 40 at 280
    layer osb 10
    patch air_void along 0 to 280 depth 10 to 110
    patch air_void along 320 to 600 depth 10 to 110
    """

  expected = """
    Leaks, which pass over 1.5 times the 11.7 W/m² of the sound wall
    along the wall  peak W/m²  share of the heat  through
    0 to 600 mm          71.8               100%  air_void, softwood
    """

  expect_leaks(wall, expected)
}

test "a small vacuum panel doesn't make a leak of the rest" with scenarios {
  wall = """
    {opening(width: 1200, outdoor: -15)}
    material vip 0.007
    layer plasterboard 10
    layer mineral_wool 100
    stud softwood 40 at 280 every 600
    layer osb 10
    patch vip along 50 to 150 depth 10 to 50
    """

  expected = """
    Leaks, which pass over 1.5 times the 11.7 W/m² of the sound wall
    along the wall  peak W/m²  share of the heat  through
    270 to 330 mm        25.4                 9%  softwood
    870 to 930 mm        25.3                 9%  softwood
    """

  expect_leaks(wall, expected)
}

test "insulation that's patched over half of the width is the sound wall" with scenarios {
  wall = """
    {opening(width: 400, outdoor: -15)}
    layer plasterboard 10
    layer air_void 100
    layer osb 10
    patch mineral_wool along 0 to 200 depth 10 to 110
    """

  expected = """
    Leaks, which pass over 1.5 times the 11.7 W/m² of the sound wall
    along the wall  peak W/m²  share of the heat  through
    160 to 400 mm        71.6                88%  air_void
    """

  expect_leaks(wall, expected)
}

test "a drainage gap and its battens aren't blamed for a steel stud" with scenarios {
  wall = """
    {opening(width: 1200, outdoor: -15)}
    layer plasterboard 10
    layer mineral_wool 100
    stud steel 10 at 280 every 600
    layer osb 10
    layer air_gap 20
    stud softwood 50 at 80 every 400
    layer brick 100
    """

  expected = """
    Leaks, which pass over 1.5 times the 10.7 W/m² of the sound wall
    along the wall  peak W/m²  share of the heat  through
    240 to 330 mm        63.4                17%  steel
    840 to 930 mm        63.0                17%  steel
    """

  expect_leaks(wall, expected)
}

test "with equal temperatures, even a steel stud isn't a leak" with scenarios {
  input = "{plain_wall.replace("-10", "20")}\nstud steel 10 at 0"
  expect heatleak("solve -", input: input).stdout
    .lines()
    .has("None. No part of the wall passes over 1.5 times the 0.0 W/m² of the sound wall.")
}

test "a leak that goes around a covered post says so" with scenarios {
  post = "stud steel 20 at 0\npatch polyiso along 0 to 20 depth 0 to 40"
  solved = heatleak("solve -", input: "{plain_wall.replace("width 100", "width 400")}\n{post}")
  leak = solved.stdout.lines().first_where(line => line.starts_with("20 to "))
  expect leak is some(line) and line.ends_with("%  what's beside it")
}

test "condensation is reported on the surface and inside" with scenarios {
  (humidity, surface, inside) = each(
    ("50", "None. Its coldest spot is 18.5 °C.", "fiberglass  -9.6 °C                  70%"),
    (
      "95",
      "RISK from 0 to 100 mm along the wall, which is as cold as 18.5 °C.",
      "fiberglass  -9.6 °C                 100%",
    ),
    ("5", "None. Its coldest spot is 18.5 °C.", "fiberglass  -9.6 °C                 none"),
  )

  solved = heatleak("solve -", input: plain_wall.replace("50", humidity))
  expect solved.stdout.lines().has(surface) and solved.stdout.lines().has(inside)
}

// Solves a wall. Returns the map's lines inside it, and the table of materials.
fn risks_inside(settings: Str, layers: Str) -> (Text, List<Text>) {
  solved = heatleak("solve - --map-width 10", input: "{settings}\n{layers}")
  expect solved.exit_code == 0
  below_surface = solved.stdout.cut_text(" surface\n").1 else panic("expected a map")
  map = below_surface.cut_text("outdoors").0.lines().map(line => "{line[9..19]}")
  rows = solved.stdout.cut_text("  below the dew point\n").1 else panic("expected a table")
  (map.join(" "), rows.lines().map(row => row.words().list().join(" ")))
}

// The map of plain layers, from one character for each of its lines.
fn layered_map(column: Str) -> Text { column.char_list().map(c => "{c}".repeat(10)).join(" ") }

test "wool is at risk if it's below the dew point where it meets the foam" with scenarios {
  (humidity, cell, column, wool) = each(
    (50.0, 20.0, "98hgedcba", "mineral_wool 8.0 °C 34%"),
    (47.0, 5.0, "998877ggffeeddccbbaa", "mineral_wool 8.0 °C 9%"),
    (45.0, 20.0, "987gedcba", "mineral_wool 8.0 °C none"),
  )

  layers = "layer mineral_wool 60\nlayer eps 120"
  (map, rows) =
    risks_inside(opening(width: 200, cell: cell, outdoor: -15, humidity: humidity), layers)
  expect rows == [wool, "eps -14.7 °C 100%"]
  expect map == layered_map(column)
}

test "wool is at risk beside a cold stud" with scenarios {
  layers = "layer mineral_wool 100\nstud concrete 40 at 80"
  (map, rows) = risks_inside(opening(width: 200, cell: 20, outdoor: -5), layers)
  expect rows == ["mineral_wool -4.7 °C 75%", "concrete 0.0 °C 100%"]
  expect map == "887geeg788 66feddef66 eeeddddeee cccccccccc aabbccbbaa"
}

test "a material's sides against the air are places, but one against itself isn't" with scenarios {
  (indoor, outdoor, humidity, layers, column, row) = each(
    (20.0, 8.0, 50.0, "layer eps 60", "74b", "eps 8.3 °C 34%"),
    (24.0, 38.0, 60.0, "layer eps 60", "258", "eps 25.0 °C none"),
    (20.0, 2.0, 50.0, "layer eps 40\nlayer eps 20", "74b", "eps 2.4 °C 34%"),
  )

  (map, rows) = risks_inside(
    opening(width: 200, cell: 20, indoor: indoor, outdoor: outdoor, humidity: humidity),
    layers,
  )
  expect rows == [row]
  expect map == layered_map(column)
}

test "a joint that's exactly at the dew point isn't a risk" with scenarios {
  layers = "layer mineral_wool 60\nlayer softwood 40"
  (map, rows) = risks_inside(opening(width: 200, cell: 20, outdoor: 20, humidity: 100), layers)
  expect rows == ["mineral_wool 20.0 °C none", "softwood 20.0 °C none"]
  expect map == layered_map("99999")
}

test "each wet stretch is listed, and a material that's wholly covered isn't" with scenarios {
  ends = "stud osb 10 at 0\nstud steel 10 at 0 every 390"
  solved = heatleak("solve -", input: "{plain_wall.replace("width 100", "width 400")}\n{ends}")
  risks = solved.stdout.lines().filter(line => line.starts_with("RISK"))
  expect risks.map(line => line.cut_text(" along").0)
    == ["RISK from 0 to 10 mm", "RISK from 390 to 400 mm"]
  expect not solved.stdout.contains("osb")
}

test "a wall that doesn't settle is reported as such" with scenarios {
  solved = heatleak("solve a.wall --max-sweeps 3", file: plain_wall)
  expect solved.exit_code == 1
  expect solved.stdout.starts_with("NOT SETTLED after 3 sweeps, so don't rely on anything below.")
  expect solved.stdout.ends_with("\nNOT SETTLED, so don't rely on anything above.\n")
  expect not solved.stdout.contains("settled")
}

test "the balance gives each flow, when they differ" with scenarios {
  // Before any sweep, the ten cells have warmths from 10/11 down to 1/11. Each surface's cell is
  // 30/11 degrees from its air, through 0.125 m²·K/W of fiberglass and a film, over 0.1 m.
  expect heatleak("solve a.wall --max-sweeps 0", file: plain_wall).stdout
    .lines()
    .has("Balance    1.06952 W/m enters from the room, and 1.65289 W/m leaves outdoors")
}

test "a wall can be a single cell" with scenarios {
  solved = heatleak("solve -", input: plain_wall.replace("cell 10", "cell 100"))
  expect solved.stdout.contains("in 1 cell of 100 mm") and solved.stdout.contains("11.24 W/m²")
}

test "it can be as warm outdoors, or warmer" with scenarios {
  (outdoor, expected) = each(
    ("20", "Heat loss  0.00 W per meter of height, or 0.00 W/m²\nU-value    0.375"),
    ("35", "Heat gain  0.56 W per meter of height, or 5.62 W/m²\nU-value    0.375"),
  )

  solved = heatleak("solve -", input: plain_wall.replace("-10", outdoor))
  expect solved.exit_code == 0 and solved.stdout.contains(expected)
}

test "names change nothing in the report" with scenarios {
  named = """
    {opening(width: 600)}
    layer concrete 200
    layer mineral_wool 150
    layer render 10
    patch steel along 300 to 310 depth 200 to 350 as bracket
    patch steel along 310 to 360 depth 200 to 210 as bracket
    """

  expected = """
    Wall       600 mm wide and 360 mm deep, in 2,160 cells of 10 mm
    Indoors    20.0 °C at 50% humidity, so the dew point is 9.3 °C
    Outdoors   -10.0 °C
    Heat loss  15.33 W per meter of height, or 25.55 W/m²
    U-value    0.852 W/(m²·K)
    Balance    15.33204 W/m enters from the room, and 15.33204 W/m leaves outdoors
    Solver     settled after 600 sweeps, with the two flows equal to within 0.0001%

        28.4 ▃▄▅▆███▇▆▅ W/m² passing
             ██████████
             ██████████
        room 9988888888 surface
        0 mm 9988888888 concrete
       10 mm 8888888888
       30 mm 8888888888
       50 mm 8888888888
       70 mm 8888888888
       90 mm 8888888888
      100 mm 8888888888
      120 mm 8888878888
      140 mm 8888777888
      160 mm 8888777888
      180 mm 8888777888
      190 mm 8888767788
      210 mm 7777666777 mineral_wool
      230 mm gggggggggg
      250 mm ffffffffff
      270 mm eeeeffeeee
      280 mm ddddefdddd
      300 mm cccceecccc
      320 mm bbbbddbbbb
      340 mm aaaabcaaaa render
    outdoors ^0         mm

             -10.0 °C 0123456789 20.0 °C
             a to j, in place of 0 to 9, mark a place below the dew point of 9.3 °C.

    Leaks, which pass over 1.5 times the 6.9 W/m² of the sound wall
    along the wall  peak W/m²  share of the heat  through
    0 to 600 mm          28.4               100%  steel

    Condensation on the room's surface
    None. Its coldest spot is 16.3 °C.

    Condensation inside the wall, if indoor air gets in
    material      coldest  below the dew point
    concrete      10.0 °C                 none
    mineral_wool  -9.7 °C                  77%
    steel          6.5 °C                  55%
    render        -9.8 °C                 100%
    """

  for input in [named, named.replace(" as bracket", "")] {
    expect heatleak("solve - --map-width 10", input: input) == printed(expected)
  }
}

test "the full report puts no minus sign on a zero" with scenarios {
  input = """
    {opening(width: 200, cell: 20, indoor: -0.04, outdoor: -0.04)}
    layer eps 100
    stud steel 20 at 80
    """

  expected = """
    Wall       200 mm wide and 100 mm deep, in 50 cells of 20 mm
    Indoors    0.0 °C at 50% humidity, so the dew point is -9.2 °C
    Outdoors   0.0 °C
    Heat loss  0.00 W per meter of height, or 0.00 W/m²
    U-value    1.062 W/(m²·K)
    Balance    0.00000 W/m enters from the room, and 0.00000 W/m leaves outdoors
    Solver     settled after 300 sweeps, with the two flows equal to within 0.0001%

         0.0     █      W/m² passing
                 █
             ▂▂▃▅█▅▃▂▂▂
        room 9999999999 surface
        0 mm 9999999999 eps
       20 mm 9999999999
       40 mm 9999999999
       60 mm 9999999999
       80 mm 9999999999
    outdoors ^0         mm

             0.0 °C 0123456789 0.0 °C
             a to j, in place of 0 to 9, mark a place below the dew point of -9.2 °C.

    Leaks
    None. No part of the wall passes over 1.5 times the 0.0 W/m² of the sound wall.

    Condensation on the room's surface
    None. Its coldest spot is 0.0 °C.

    Condensation inside the wall, if indoor air gets in
    material  coldest  below the dew point
    eps        0.0 °C                 none
    steel      0.0 °C                 none
    """

  expect heatleak("solve - --map-width 10", input: input) == printed(expected)
}

// A temperature that's just above or below zero at some number of decimals, or exactly zero.
data NearZero { is_negative: Bool, digit: u8, decimals: u8 }

fn NearZero.written(self) -> Text {
  "{if @is_negative { "-" } else { "" }}0.{"0".repeat(@decimals % 8)}{@digit % 10}"
}

test "no figure in any report is a zero with a minus sign" (
  draft: Draft,
  indoor: NearZero,
  outdoor: NearZero,
  is_saturated: Bool,
) with scenarios {
  humidity = if is_saturated { 100 } else { 60 }
  air = "indoor {indoor.written()}\noutdoor {outdoor.written()}\nhumidity {humidity}"
  input = "{air}\n{draft.text().lines()[3..].join("\n")}"
  for command in ["solve -", "solve - --max-sweeps 1", "solve - --brief", "bridges -"] {
    ran = heatleak(command, input: input)
    expect ran.stderr == ""
    for word in ran.stdout.words() {
      if word.trim_chars(ascii_set("%,")).to_float() == 0.0 { expect not word.starts_with("-") }
    }
  }
}

fn refusal(message: Str) -> CommandResult {
  CommandResult { exit_code: 2, stderr: "heatleak: {message}\n" }
}

test "input that can't be used is refused" with scenarios {
  command = each("solve", "solve --brief", "bridges")
  expect heatleak("{command} x") == refusal("\"x\": no such file or folder")
  expect heatleak("{command} -", input: [0xff]) == refusal("the wall's file isn't UTF-8 text")
  expect heatleak("{command} -") == refusal("a line is missing: indoor CELSIUS, from -45 to 60")
  expect heatleak("{command} -", input: "{plain_wall}\nlayer tin 10")
    == refusal("line 7: there's no material named 'tin'")
}

test "the built-in materials are listed" with scenarios {
  listed = heatleak("materials")
  expect listed.exit_code == 0
  expect listed.stdout.lines().has("mineral_wool  0.037    stone wool batts")
}

test "a wrong command line is refused" with scenarios {
  expect heatleak("melt").exit_code == 2
  expect heatleak("solve a.wall --max-sweeps=-1", file: plain_wall).exit_code == 2
  expect heatleak("bridges a.wall --max-sweeps=-1", file: plain_wall).exit_code == 2
  expect heatleak("bridges a.wall --map-width 20", file: plain_wall).exit_code == 2
  expect heatleak("bridges a.wall --brief", file: plain_wall).exit_code == 2
  expect heatleak("solve a.wall --brief --map-width 0", file: plain_wall).exit_code == 2
  expect heatleak("--help").stdout.contains("usage")
}

const timber_wall = """
  {opening(width: 1200, outdoor: -15, humidity: 65)}
  layer plasterboard 10
  layer mineral_wool 100
  stud softwood 40 at 140 every 400 as studs
  layer osb 10
  layer brick 100

  # A batt was cut short.
  patch air_void along 460 to 540 depth 10 to 110
  patch steel along 700 to 800 depth 10 to 110 as post
  patch air_void along 710 to 790 depth 20 to 100 as post  # It's hollow.
  """

// The wall is read from a file, and then from standard input.
fn expect_bridges(options: Str, wall: Str, expected: CommandResult) {
  expect heatleak("bridges a.wall{options}", file: wall) == expected
  expect heatleak("bridges -{options}", input: wall) == expected
}

test "bridges says what each part costs" with scenarios {
  expected = """
    Heat loss  30.36 W per meter of height
    U-value    0.723 W/(m²·K)
    Surface    8.2 °C at its coldest, and the dew point is 13.2 °C: RISK

    without    pieces  saves W/m  share  psi each  U-value  surface  risk
    post            1       9.94    33%     0.284    0.486  12.5 °C  RISK
    line 13         1       4.34    14%     0.124    0.620   8.1 °C  RISK
    studs           3       2.23     7%     0.021    0.670   8.2 °C  RISK
    all parts       -      16.89    56%         -    0.321  18.5 °C   dry
    """

  expect_bridges("", timber_wall, printed(expected))
}

test "savings are of a gain in summer, and a hidden part saves nothing" with scenarios {
  input = """
    {opening(width: 620, indoor: 24, outdoor: 38)}
    material as 0.015
    layer plasterboard 10
    layer cellulose 90
    stud steel 10 at 10 as hidden
    stud softwood 40 at 0 every 300 as softwood
    layer plywood 20
    patch as along 100 to 250 depth 10 to 50 as as
    patch cellulose along 400 to 450 depth 20 to 60 as Hidden
    patch cellulose along 460 to 500 depth 20 to 60 as Hidden
    """

  expected = """
    Heat gain  3.91 W per meter of height
    U-value    0.451 W/(m²·K)
    Surface    24.4 °C at its coldest, and the dew point is 12.9 °C: dry

    without    pieces  saves W/m  share  psi each  U-value  surface  risk
    hidden          1       0.00     0%     0.000    0.451  24.4 °C   dry
    Hidden          2       0.00     0%     0.000    0.451  24.4 °C   dry
    softwood        3      -0.10    -2%    -0.002    0.462  24.4 °C   dry
    as              1      -0.28    -7%    -0.020    0.484  24.7 °C   dry
    all parts       -       0.62    16%         -    0.379  24.7 °C   dry
    """

  expect_bridges("", input, printed(expected))
}

test "parts have shares even if it's as warm outdoors" with scenarios {
  input = """
    {opening(width: 400, outdoor: 20)}
    layer plaster 10
    layer eps 100
    stud softwood 40 at 40
    stud concrete 100 at 200
    layer render 10
    """

  expected = """
    Heat loss  0.00 W per meter of height
    U-value    1.587 W/(m²·K)
    Surface    20.0 °C at its coldest, and the dew point is 9.3 °C: dry

    without    pieces  saves W/m  share  psi each  U-value  surface  risk
    line 8          1       0.00     5%     0.030    1.513  20.0 °C   dry
    line 9          1       0.00    74%     0.470    0.411  20.0 °C   dry
    all parts       -       0.00    79%         -    0.336  20.0 °C   dry
    """

  expect_bridges("", input, printed(expected))
}

test "a wall with no parts has no table" with scenarios {
  input = """
    {opening(width: 200, outdoor: -15, humidity: 60)}
    layer plaster 10
    layer brick 220
    """

  expected = """
    Heat loss  14.79 W per meter of height
    U-value    2.113 W/(m²·K)
    Surface    10.4 °C at its coldest, and the dew point is 12.0 °C: RISK

    The wall has no studs or patches.
    """

  expect_bridges("", input, printed(expected))
}

test "a row that doesn't settle has no figures" with scenarios {
  input = """
    {opening(width: 400, outdoor: -15)}
    layer plasterboard 10
    layer eps 200
    stud softwood 40 at 340 as stud
    patch aluminum along 50 to 250 depth 60 to 160 as block
    patch eps along 50 to 250 depth 60 to 160 as cover
    patch polyiso along 260 to 330 depth 10 to 210
    """

  expected = """
    NOT SETTLED in the rows marked ?. Allow more with --max-sweeps.

    Heat loss  2.85 W per meter of height
    U-value    0.204 W/(m²·K)
    Surface    18.1 °C at its coldest, and the dew point is 9.3 °C: dry

    without    pieces  saves W/m  share  psi each  U-value  surface  risk
    stud            1       0.58    20%     0.016    0.163  19.2 °C   dry
    block           1       0.00     0%     0.000    0.204  18.1 °C   dry
    line 11         1      -0.15    -5%    -0.004    0.214  18.1 °C   dry
    cover           1          ?      ?         ?        ?        ?     ?
    all parts       -       0.43    15%         -    0.173  19.2 °C   dry
    """

  expect_bridges(" --max-sweeps 1000", input, printed(expected, exit_code: 1))
}

test "there are no figures if the whole wall doesn't settle" with scenarios {
  expected = "NOT SETTLED, so there are no figures. Allow more with --max-sweeps."
  expect_bridges(" --max-sweeps 20", timber_wall, printed(expected, exit_code: 1))
}

test "a name is one word" with scenarios {
  input = """
    {opening(width: 200, outdoor: -15, humidity: 60)}
    layer plaster 10
    layer brick 220
    stud steel 10 at 50 as steel post
    """

  expect heatleak("bridges -", input: input)
    == refusal("line 8: expected: stud MATERIAL MM at MM [every MM] [as NAME]")
}

test "a # in a name is part of it" with scenarios {
  input = """
    {opening(width: 800, outdoor: -15)}
    #Two posts
    layer plasterboard 10
    layer mineral_wool 100
    stud steel 10 at 200 as post#1
    stud softwood 40 at 600 as post#2 #3 is in the next room
    layer osb 10
    """

  expected = """
    Heat loss  13.38 W per meter of height
    U-value    0.478 W/(m²·K)
    Surface    9.7 °C at its coldest, and the dew point is 9.3 °C: dry

    without    pieces  saves W/m  share  psi each  U-value  surface  risk
    post#1          1       3.10    23%     0.089    0.367  16.7 °C   dry
    post#2          1       0.92     7%     0.026    0.445   9.7 °C   dry
    all parts       -       4.01    30%         -    0.334  18.5 °C   dry
    """

  expect_bridges("", input, printed(expected))
}

test "a # in a length doesn't begin a comment" with scenarios {
  input = "{opening(width: 200, cell: 20, outdoor: -15)}\nlayer eps 100\n".replace("200", "200#mm")
  expect heatleak("solve - --brief", input: input)
    == refusal("line 4: '200#mm' isn't a length from 0 to 100000 mm, with up to three decimals")
}

test "--brief prints one line, whose last word goes by the file's own humidity" with scenarios {
  (humidity, word) = each(("65", "RISK"), ("46.2", "dry"))
  wall = timber_wall.replace("humidity 65", "humidity {humidity}")
  expect heatleak("solve a.wall --brief", file: wall)
    == printed("Heat loss 30.36 W/m, U-value 0.723, surface 8.2 °C, humidity limit 46%: {word}")
}

test "--brief's limit is from the unrounded surface, and --map-width is ignored" with scenarios {
  wall = "{opening(width: 100, outdoor: -14, humidity: 40)}\nlayer plaster 10\nlayer brick 220\n"
  expect heatleak("solve - --brief --map-width 40", input: wall)
    == printed("Heat loss 7.18 W/m, U-value 2.113, surface 10.7 °C, humidity limit 54%: dry")
}

test "--brief gives a heat gain in summer" with scenarios {
  input = """
    {opening(width: 400, indoor: 24, outdoor: 38, humidity: 55)}
    layer plasterboard 10
    layer mineral_wool 90
    stud softwood 40 at 180 as stud
    layer osb 10
    """

  expected = "Heat gain 2.45 W/m, U-value 0.438, surface 24.7 °C, humidity limit 100%: dry"
  expect heatleak("solve --brief a.wall", file: input) == printed(expected)
}

test "--brief's limit is 0% if even 1% is too humid" with scenarios {
  wall = "{opening(width: 100, outdoor: -80, humidity: 30)}\nlayer steel 10\n"
  expect heatleak("solve a.wall --brief", file: wall)
    == printed("Heat loss 58.75 W/m, U-value 5.875, surface -56.4 °C, humidity limit 0%: RISK")
}

test "--brief puts no minus sign on a zero" with scenarios {
  wall = "{opening(width: 100, outdoor: -13.9, humidity: 45)}\nlayer concrete 100\n"
  expect heatleak("solve a.wall --brief", file: wall)
    == printed("Heat loss 15.41 W/m, U-value 4.545, surface 0.0 °C, humidity limit 26%: RISK")
}

test "--brief calls a surface dry if it's exactly at the dew point" with scenarios {
  wall = plain_wall.replace("-10", "20").replace("humidity 50", "humidity 100")
  expect heatleak("solve a.wall --brief", file: wall)
    == printed("Heat loss 0.00 W/m, U-value 0.375, surface 20.0 °C, humidity limit 100%: dry")
}

test "--brief refuses a layer that isn't a whole number of cells" with scenarios {
  input = "{opening(width: 100)}\nlayer plasterboard 12\n"
  refused = heatleak("solve - --brief", input: input)
  expect refused.exit_code == 2 and refused.stdout == "" and refused.stderr.contains("line 6")
  expect refused == heatleak("solve -", input: input)
}

test "--brief has no figures if the wall doesn't settle" with scenarios {
  expect heatleak("solve a.wall --brief --max-sweeps 3", file: plain_wall)
    == printed("NOT SETTLED, so there are no figures. Allow more with --max-sweeps.", exit_code: 1)
}

fn finds_wet_surface(draft: Draft, humidity: Int) -> Bool {
  input = draft.text().replace("humidity 60", "humidity {humidity}")
  solved = heatleak("solve - --map-width 10", input: input)
  expect solved.exit_code == 0
  not solved.stdout.contains("Condensation on the room's surface\nNone.")
}

test "the full report is dry at the humidity limit, and wet above it" (draft: Draft)
    with scenarios {
  line = heatleak("solve - --brief", input: draft.text()).stdout
  ending = line.cut_text("humidity limit ").1 else panic("expected a limit")
  limit = ending.cut('%').0.to_int() else panic("expected a whole percentage")
  expect line.ends_with(": RISK\n") == finds_wet_surface(draft, 60)
  for humidity in max(limit, 1)..=100 {
    expect finds_wet_surface(draft, humidity) == (humidity > limit)
  }
}
