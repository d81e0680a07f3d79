// The full report's summary and map, and what it says if the wall doesn't settle.
import server/scenarios
import /src/example_files { opening, plain_wall, summer_wall }
import /src/main { heatleak, printed }

test "a wall that's worked by hand" with scenarios {
  solved = heatleak("solve a.wall", file: plain_wall)
  expect solved.exit_code == 0 and solved.stderr == ""
  expect solved.stdout.lines()[..7] == [
    "Wall       100 mm wide and 100 mm deep, in 100 cells of 10 mm",
    "Indoors    20.0 °C at 50% humidity, so the dew point is 9.3 °C",
    "Outdoors   -10.0 °C",
    "Heat loss  1.12 W per meter of height, or 11.24 W/m²",
    "U-value    0.375 W/(m²·K)",
    "Balance    1.12360 W/m enters from the room, and 1.12360 W/m leaves outdoors",
    "Solver     settled after 100 sweeps, with the two flows equal to within 0.0001%",
  ]
  expect heatleak("solve -", input: plain_wall) == solved
}

test "the map of a wall that's worked by hand" with scenarios {
  // The middle of the first cell is at 17.1 °C, and each of the others is 2.8 degrees colder.
  expected = """
    |    11.2 ████████████████████ W/m² passing
    |         ████████████████████
    |         ████████████████████
    |    room 99999999999999999999 surface
    |    0 mm 99999999999999999999 fiberglass
    |   10 mm 88888888888888888888
    |   20 mm 77777777777777777777
    |   30 mm gggggggggggggggggggg
    |   40 mm ffffffffffffffffffff
    |   50 mm eeeeeeeeeeeeeeeeeeee
    |   60 mm dddddddddddddddddddd
    |   70 mm cccccccccccccccccccc
    |   80 mm bbbbbbbbbbbbbbbbbbbb
    |   90 mm aaaaaaaaaaaaaaaaaaaa
    |outdoors ^0        ^50        mm
    |
    |         -10.0 °C 0123456789 20.0 °C
    |         a to j, in place of 0 to 9, mark a place below the dew point of 9.3 °C.
    """

  solved = heatleak("solve a.wall --map-width 20", file: plain_wall)
  expect solved.stdout.lines()[8..26].join("\n") == expected.replace("|", "")
}

test "a wall can be a single cell" with scenarios {
  solved = heatleak("solve -", input: plain_wall.replace("cell 10", "cell 100"))
  expect solved.stdout.contains("in 1 cell of 100 mm") and solved.stdout.contains("11.24 W/m²")
}

test "it can be as warm outdoors, or warmer" with scenarios {
  (outdoor, expected) = each(
    ("20", "Heat loss  0.00 W per meter of height, or 0.00 W/m²\nU-value    0.375"),
    ("35", "Heat gain  0.56 W per meter of height, or 5.62 W/m²\nU-value    0.375"),
  )

  solved = heatleak("solve -", input: plain_wall.replace("-10", outdoor))
  expect solved.exit_code == 0 and solved.stdout.contains(expected)
}

test "names change nothing in the report" with scenarios {
  named = """
    {opening(width: 600)}
    layer concrete 200
    layer mineral_wool 150
    layer render 10
    patch steel along 300 to 310 depth 200 to 350 as bracket
    patch steel along 310 to 360 depth 200 to 210 as bracket
    """

  expected = """
    Wall       600 mm wide and 360 mm deep, in 2,160 cells of 10 mm
    Indoors    20.0 °C at 50% humidity, so the dew point is 9.3 °C
    Outdoors   -10.0 °C
    Heat loss  15.33 W per meter of height, or 25.55 W/m²
    U-value    0.852 W/(m²·K)
    Balance    15.33204 W/m enters from the room, and 15.33204 W/m leaves outdoors
    Solver     settled after 600 sweeps, with the two flows equal to within 0.0001%

        28.4 ▃▄▅▆███▇▆▅ W/m² passing
             ██████████
             ██████████
        room 9988888888 surface
        0 mm 9988888888 concrete
       10 mm 8888888888
       30 mm 8888888888
       50 mm 8888888888
       70 mm 8888888888
       90 mm 8888888888
      100 mm 8888888888
      120 mm 8888878888
      140 mm 8888777888
      160 mm 8888777888
      180 mm 8888777888
      190 mm 8888767788
      210 mm 7777666777 mineral_wool
      230 mm gggggggggg
      250 mm ffffffffff
      270 mm eeeeffeeee
      280 mm ddddefdddd
      300 mm cccceecccc
      320 mm bbbbddbbbb
      340 mm aaaabcaaaa render
    outdoors ^0         mm

             -10.0 °C 0123456789 20.0 °C
             a to j, in place of 0 to 9, mark a place below the dew point of 9.3 °C.

    Leaks, which pass over 1.5 times the 6.9 W/m² of the sound wall
    along the wall  peak W/m²  share of the heat  through
    0 to 600 mm          28.4               100%  steel

    Condensation on the room's surface
    None. Its coldest spot is 16.3 °C.

    Condensation inside the wall, if indoor air gets in
    material      coldest  below the dew point
    concrete      10.0 °C                 none
    mineral_wool  -9.7 °C                  77%
    steel          6.5 °C                  55%
    render        -9.8 °C                 100%
    """

  for input in [named, named.replace(" as bracket", "")] {
    expect heatleak("solve - --map-width 10", input: input) == printed(expected)
  }
}

test "a wall that doesn't settle is reported as such" with scenarios {
  solved = heatleak("solve a.wall --max-sweeps 3", file: plain_wall)
  expect solved.exit_code == 1
  expect solved.stdout.starts_with("NOT SETTLED after 3 sweeps, so don't rely on anything below.")
  expect solved.stdout.ends_with("\nNOT SETTLED, so don't rely on anything above.\n")
  expect not solved.stdout.contains("settled")
}

test "the balance gives each flow, when they differ" with scenarios {
  // Before any sweep, the ten cells have warmths from 10/11 down to 1/11. Each surface's cell is
  // 30/11 degrees from its air, through 0.125 m²·K/W of fiberglass and a film, over 0.1 m.
  expect heatleak("solve a.wall --max-sweeps 0", file: plain_wall).stdout
    .lines()
    .has("Balance    1.06952 W/m enters from the room, and 1.65289 W/m leaves outdoors")
}

test "a whole report, with the films changed and the map at its default width" with scenarios {
  wall = """
    {opening(width: 400, cell: 2.5, indoor: 21, outdoor: -12, humidity: 60)}
    indoor_film 0.25
    outdoor_film 0
    layer plasterboard 12.5
    layer fiberglass 50
    stud steel 2.5 at 100 every 200
    layer plywood 10
    """

  expected = """
    Wall       400 mm wide and 72.5 mm deep, in 4,640 cells of 2.5 mm
    Indoors    21.0 °C at 60% humidity, so the dew point is 12.9 °C
    Outdoors   -12.0 °C
    Heat loss  11.76 W per meter of height, or 29.40 W/m²
    U-value    0.891 W/(m²·K)
    Balance    11.76041 W/m enters from the room, and 11.76041 W/m leaves outdoors
    Solver     settled after 800 sweeps, with the two flows equal to within 0.0001%

        46.7           ▁▃▄▇██▆▄▂                    ▁▃▄▇██▆▄▂           W/m² passing
             ▄▄▄▄▄▅▅▆▆▇██████████▇▆▅▅▄▄▄▄▄▄▄▄▄▄▅▅▆▆▇██████████▇▆▅▅▄▄▄▄▄
             ██████████████████████████████████████████████████████████
        room 8888888877hhhgggghh77788888888888888877hhhgggghh7778888888 surface
        0 mm 8888888777hhhgggghhh7788888888888888777hhhgggghhh778888888 plasterboard
      2.5 mm 8888887777hhgggggghh7778888888888887777hhgggggghh777888888
        5 mm 888887777hhhggfggghhh77778888888887777hhhggfggghhh77778888
       10 mm 87777777hhhgggffgghhhh777777777777777hhhgggffgghhhh7777777
     12.5 mm hhhhhhhhhhgggfeefggghhhhhhhhhhhhhhhhhhhgggfeefggghhhhhhhhh fiberglass
     17.5 mm hgggggggggggffeeffgggggggggggggggggggggggffeeffggggggggggg
       20 mm gggggggggffffeeeeffffgggggggggggggggggffffeeeeffffgggggggg
       25 mm ffffffffffffeedeeefffffffffffffffffffffffeedeeefffffffffff
     27.5 mm ffffffffeeeeeeddeeeeeefffffffffffffffeeeeeeddeeeeeefffffff
     32.5 mm eeeeeeeeeeeeedddeeeeeeeeeeeeeeeeeeeeeeeeeedddeeeeeeeeeeeee
       35 mm eeeeeeeeeedddddddddeeeeeeeeeeeeeeeeeeeedddddddddeeeeeeeeee
     37.5 mm dddddddddddddddddddddddddddddddddddddddddddddddddddddddddd
     42.5 mm dddddddddddddddddddddddddddddddddddddddddddddddddddddddddd
       45 mm cccccccccccccdddccccccccccccccccccccccccccdddccccccccccccc
       50 mm ccccccbbbbccccddcccbbbbbcccccccccccbbbbccccddcccbbbbbccccc
     52.5 mm bbbbbbbbbbbbbcdccbbbbbbbbbbbbbbbbbbbbbbbbbcdccbbbbbbbbbbbb
     57.5 mm aaaaaaaaaaabbbdcbbbaaaaaaaaaaaaaaaaaaaaabbbdcbbbaaaaaaaaaa
       60 mm aaaaaaaaaaaaabcbaaaaaaaaaaaaaaaaaaaaaaaaaabcbaaaaaaaaaaaaa plywood
       65 mm aaaaaaaaaaaaaabaaaaaaaaaaaaaaaaaaaaaaaaaaaabaaaaaaaaaaaaaa
     67.5 mm aaaaaaaaaaaaaaaaaaaaaaaaaaaaaaaaaaaaaaaaaaaaaaaaaaaaaaaaaa
    outdoors ^0            ^100           ^200          ^300            mm

             -12.0 °C 0123456789 21.0 °C
             a to j, in place of 0 to 9, mark a place below the dew point of 12.9 °C.

    Leaks, which pass over 1.5 times the 20.5 W/m² of the sound wall
    along the wall   peak W/m²  share of the heat  through
    67.5 to 135 mm        46.7                22%  steel
    267.5 to 335 mm       46.7                22%  steel

    Condensation on the room's surface
    RISK from 72.5 to 130 mm along the wall, which is as cold as 9.3 °C.
    RISK from 272.5 to 330 mm along the wall, which is as cold as 9.3 °C.

    Condensation inside the wall, if indoor air gets in
    material       coldest  below the dew point
    plasterboard    0.8 °C                  37%
    fiberglass    -10.9 °C                  98%
    steel          -0.1 °C                 100%
    plywood       -12.0 °C                 100%
    """

  expect heatleak("solve -", input: wall) == printed(expected)
}

test "a whole report in summer" with scenarios {
  expected = """
    Wall       400 mm wide and 100 mm deep, in 100 cells of 20 mm
    Indoors    24.0 °C at 50% humidity, so the dew point is 12.9 °C
    Outdoors   38.0 °C
    Heat gain  4.54 W per meter of height, or 11.35 W/m²
    U-value    0.811 W/(m²·K)
    Balance    -4.54196 W/m enters from the room, and -4.54196 W/m leaves outdoors
    Solver     settled after 100 sweeps, with the two flows equal to within 0.0001%

        58.6          ██          W/m² passing
                      ██
             ▂▂▂▂▂▂▂▃▅██▅▃▂▂▂▂▂▂▂
        room 00000000155100000000 surface
        0 mm 11111112355321111111 eps
       20 mm 33333334566543333333
       40 mm 55555555666655555555
       60 mm 77777777777777777777
       80 mm 88888888877888888888
    outdoors ^0        ^200       mm

             24.0 °C 0123456789 38.0 °C
             a to j, in place of 0 to 9, mark a place below the dew point of 12.9 °C.

    Leaks, which pass over 1.5 times the 4.7 W/m² of the sound wall
    along the wall  peak W/m²  share of the heat  through
    140 to 260 mm        58.6                69%  concrete

    Condensation on the room's surface
    None. Its coldest spot is 24.6 °C.

    Condensation inside the wall, if indoor air gets in
    material  coldest  below the dew point
    eps       24.6 °C                 none
    concrete  31.6 °C                 none
    """

  expect heatleak("solve - --map-width 20", input: summer_wall) == printed(expected)
}

test "a wall that doesn't settle still gets its whole report" with scenarios {
  wall = "{opening(width: 100, cell: 20)}\nlayer eps 80\n"

  expected = """
    NOT SETTLED after 0 sweeps, so don't rely on anything below.
    Allow more with --max-sweeps, or use larger cells.

    Wall       100 mm wide and 80 mm deep, in 20 cells of 20 mm
    Indoors    20.0 °C at 50% humidity, so the dew point is 9.3 °C
    Outdoors   -10.0 °C
    Heat loss  1.47 W per meter of height, or 14.71 W/m²
    U-value    0.490 W/(m²·K)
    Balance    1.47139 W/m enters from the room, and 1.88811 W/m leaves outdoors
    Solver     NOT SETTLED after 0 sweeps

        14.7 ██████████ W/m² passing
             ██████████
             ██████████
        room 9999999999 surface
        0 mm 8888888888 eps
       20 mm gggggggggg
       40 mm eeeeeeeeee
       60 mm cccccccccc
    outdoors ^0         mm

             -10.0 °C 0123456789 20.0 °C
             a to j, in place of 0 to 9, mark a place below the dew point of 9.3 °C.

    Leaks
    None. No part of the wall passes over 1.5 times the 12.5 W/m² of the sound wall.

    Condensation on the room's surface
    None. Its coldest spot is 18.1 °C.

    Condensation inside the wall, if indoor air gets in
    material  coldest  below the dew point
    eps       -9.2 °C                  75%

    NOT SETTLED, so don't rely on anything above.
    """

  expect heatleak("solve - --map-width 10 --max-sweeps 0", input: wall)
    == printed(expected, exit_code: 1)
}
