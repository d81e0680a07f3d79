// The full report's summary and map, and what it says if the wall doesn't settle.
import server/scenarios
import /src/example_files { opening, plain_wall }
import /src/main { heatleak, printed }

test "a wall that's worked by hand" with scenarios {
  solved = heatleak("solve a.wall", file: plain_wall)
  expect solved.exit_code == 0 and solved.stderr == ""
  expect solved.stdout.lines()[..7] == [
    "Wall       100 mm wide and 100 mm deep, in 100 cells of 10 mm",
    "Indoors    20.0 °C at 50% humidity, so the dew point is 9.3 °C",
    "Outdoors   -10.0 °C",
    "Heat loss  1.12 W per meter of height, or 11.24 W/m²",
    "U-value    0.375 W/(m²·K)",
    "Balance    1.12360 W/m enters from the room, and 1.12360 W/m leaves outdoors",
    "Solver     settled after 100 sweeps, with the two flows equal to within 0.0001%",
  ]
  expect heatleak("solve -", input: plain_wall) == solved
}

test "the map of a wall that's worked by hand" with scenarios {
  // The middle of the first cell is at 17.1 °C, and each of the others is 2.8 degrees colder.
  expected = """
    |    11.2 ████████████████████ W/m² passing
    |         ████████████████████
    |         ████████████████████
    |    room 99999999999999999999 surface
    |    0 mm 99999999999999999999 fiberglass
    |   10 mm 88888888888888888888
    |   20 mm 77777777777777777777
    |   30 mm gggggggggggggggggggg
    |   40 mm ffffffffffffffffffff
    |   50 mm eeeeeeeeeeeeeeeeeeee
    |   60 mm dddddddddddddddddddd
    |   70 mm cccccccccccccccccccc
    |   80 mm bbbbbbbbbbbbbbbbbbbb
    |   90 mm aaaaaaaaaaaaaaaaaaaa
    |outdoors ^0        ^50        mm
    |
    |         -10.0 °C 0123456789 20.0 °C
    |         a to j, in place of 0 to 9, mark a place below the dew point of 9.3 °C.
    """

  solved = heatleak("solve a.wall --map-width 20", file: plain_wall)
  expect solved.stdout.lines()[8..26].join("\n") == expected.replace("|", "")
}

test "a wall can be a single cell" with scenarios {
  solved = heatleak("solve -", input: plain_wall.replace("cell 10", "cell 100"))
  expect solved.stdout.contains("in 1 cell of 100 mm") and solved.stdout.contains("11.24 W/m²")
}

test "it can be as warm outdoors, or warmer" with scenarios {
  (outdoor, expected) = each(
    ("20", "Heat loss  0.00 W per meter of height, or 0.00 W/m²\nU-value    0.375"),
    ("35", "Heat gain  0.56 W per meter of height, or 5.62 W/m²\nU-value    0.375"),
  )

  solved = heatleak("solve -", input: plain_wall.replace("-10", outdoor))
  expect solved.exit_code == 0 and solved.stdout.contains(expected)
}

test "names change nothing in the report" with scenarios {
  named = """
    {opening(width: 600)}
    layer concrete 200
    layer mineral_wool 150
    layer render 10
    patch steel along 300 to 310 depth 200 to 350 as bracket
    patch steel along 310 to 360 depth 200 to 210 as bracket
    """

  expected = """
    Wall       600 mm wide and 360 mm deep, in 2,160 cells of 10 mm
    Indoors    20.0 °C at 50% humidity, so the dew point is 9.3 °C
    Outdoors   -10.0 °C
    Heat loss  15.33 W per meter of height, or 25.55 W/m²
    U-value    0.852 W/(m²·K)
    Balance    15.33204 W/m enters from the room, and 15.33204 W/m leaves outdoors
    Solver     settled after 600 sweeps, with the two flows equal to within 0.0001%

        28.4 ▃▄▅▆███▇▆▅ W/m² passing
             ██████████
             ██████████
        room 9988888888 surface
        0 mm 9988888888 concrete
       10 mm 8888888888
       30 mm 8888888888
       50 mm 8888888888
       70 mm 8888888888
       90 mm 8888888888
      100 mm 8888888888
      120 mm 8888878888
      140 mm 8888777888
      160 mm 8888777888
      180 mm 8888777888
      190 mm 8888767788
      210 mm 7777666777 mineral_wool
      230 mm gggggggggg
      250 mm ffffffffff
      270 mm eeeeffeeee
      280 mm ddddefdddd
      300 mm cccceecccc
      320 mm bbbbddbbbb
      340 mm aaaabcaaaa render
    outdoors ^0         mm

             -10.0 °C 0123456789 20.0 °C
             a to j, in place of 0 to 9, mark a place below the dew point of 9.3 °C.

    Leaks, which pass over 1.5 times the 6.9 W/m² of the sound wall
    along the wall  peak W/m²  share of the heat  through
    0 to 600 mm          28.4               100%  steel

    Condensation on the room's surface
    None. Its coldest spot is 16.3 °C.

    Condensation inside the wall, if indoor air gets in
    material      coldest  below the dew point
    concrete      10.0 °C                 none
    mineral_wool  -9.7 °C                  77%
    steel          6.5 °C                  55%
    render        -9.8 °C                 100%
    """

  for input in [named, named.replace(" as bracket", "")] {
    expect heatleak("solve - --map-width 10", input: input) == printed(expected)
  }
}

test "a wall that doesn't settle is reported as such" with scenarios {
  solved = heatleak("solve a.wall --max-sweeps 3", file: plain_wall)
  expect solved.exit_code == 1
  expect solved.stdout.starts_with("NOT SETTLED after 3 sweeps, so don't rely on anything below.")
  expect solved.stdout.ends_with("\nNOT SETTLED, so don't rely on anything above.\n")
  expect not solved.stdout.contains("settled")
}

test "the balance gives each flow, when they differ" with scenarios {
  // Before any sweep, the ten cells have warmths from 10/11 down to 1/11. Each surface's cell is
  // 30/11 degrees from its air, through 0.125 m²·K/W of fiberglass and a film, over 0.1 m.
  expect heatleak("solve a.wall --max-sweeps 0", file: plain_wall).stdout
    .lines()
    .has("Balance    1.06952 W/m enters from the room, and 1.65289 W/m leaves outdoors")
}
