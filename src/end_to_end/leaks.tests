// The full report's list of leaks.
import server/scenarios
import /src/example_files { opening, plain_wall }
import /src/main { heatleak, printed }

test "leaks are listed" with scenarios {
  expect heatleak("solve a.wall", file: plain_wall).stdout
    .lines()
    .has("None. No part of the wall passes over 1.5 times the 11.2 W/m² of the sound wall.")

  bridged = heatleak("solve -", input: "{plain_wall}\nstud steel 10 at 0")
  leak = bridged.stdout.lines().first_where(line => line.starts_with("0 to "))
  expect leak is some(line) and line.ends_with("%  steel")
}

fn expect_leaks(wall: Str, expected: Str) {
  solved = heatleak("solve - --map-width 10", input: wall)
  expect solved.exit_code == 0
  expect solved.stdout.split_text("\n\n").filter(part => part.starts_with("Leaks")) == [expected]
}

test "a steel stud is a leak, even if concrete spreads it over the whole width" with scenarios {
  wall = """
    {opening(width: 600, outdoor: -15)}
    layer concrete 200
    layer eps 200
    stud steel 10 at 300
    layer render 10
    """

  expected = """
    Leaks, which pass over 1.5 times the 6.0 W/m² of the sound wall
    along the wall  peak W/m²  share of the heat  through
    0 to 600 mm          27.4               100%  steel
    """

  expect_leaks(wall, expected)
}

test "a whole bay with no insulation is a leak" with scenarios {
  wall = """
    {opening(width: 600, outdoor: -15)}
    layer plasterboard 10
    layer mineral_wool 100
    stud softwood 40 at 280
    layer osb 10
    patch air_void along 0 to 280 depth 10 to 110
    patch air_void along 320 to 600 depth 10 to 110
    """

  expected = """
    Leaks, which pass over 1.5 times the 11.7 W/m² of the sound wall
    along the wall  peak W/m²  share of the heat  through
    0 to 600 mm          71.8               100%  air_void, softwood
    """

  expect_leaks(wall, expected)
}

test "a small vacuum panel doesn't make a leak of the rest" with scenarios {
  wall = """
    {opening(width: 1200, outdoor: -15)}
    material vip 0.007
    layer plasterboard 10
    layer mineral_wool 100
    stud softwood 40 at 280 every 600
    layer osb 10
    patch vip along 50 to 150 depth 10 to 50
    """

  expected = """
    Leaks, which pass over 1.5 times the 11.7 W/m² of the sound wall
    along the wall  peak W/m²  share of the heat  through
    270 to 330 mm        25.4                 9%  softwood
    870 to 930 mm        25.3                 9%  softwood
    """

  expect_leaks(wall, expected)
}

test "insulation that's patched over half of the width is the sound wall" with scenarios {
  wall = """
    {opening(width: 400, outdoor: -15)}
    layer plasterboard 10
    layer air_void 100
    layer osb 10
    patch mineral_wool along 0 to 200 depth 10 to 110
    """

  expected = """
    Leaks, which pass over 1.5 times the 11.7 W/m² of the sound wall
    along the wall  peak W/m²  share of the heat  through
    160 to 400 mm        71.6                88%  air_void
    """

  expect_leaks(wall, expected)
}

test "a drainage gap and its battens aren't blamed for a steel stud" with scenarios {
  wall = """
    {opening(width: 1200, outdoor: -15)}
    layer plasterboard 10
    layer mineral_wool 100
    stud steel 10 at 280 every 600
    layer osb 10
    layer air_gap 20
    stud softwood 50 at 80 every 400
    layer brick 100
    """

  expected = """
    Leaks, which pass over 1.5 times the 10.7 W/m² of the sound wall
    along the wall  peak W/m²  share of the heat  through
    240 to 330 mm        63.4                17%  steel
    840 to 930 mm        63.0                17%  steel
    """

  expect_leaks(wall, expected)
}

test "with equal temperatures, even a steel stud isn't a leak" with scenarios {
  input = "{plain_wall.replace("-10", "20")}\nstud steel 10 at 0"
  expect heatleak("solve -", input: input).stdout
    .lines()
    .has("None. No part of the wall passes over 1.5 times the 0.0 W/m² of the sound wall.")
}

test "a leak that goes around a covered post says so" with scenarios {
  post = "stud steel 20 at 0\npatch polyiso along 0 to 20 depth 0 to 40"
  solved = heatleak("solve -", input: "{plain_wall.replace("width 100", "width 400")}\n{post}")
  leak = solved.stdout.lines().first_where(line => line.starts_with("20 to "))
  expect leak is some(line) and line.ends_with("%  what's beside it")
}

test "heat that goes around a covered post makes a leak on each side" with scenarios {
  wall = """
    {opening(width: 400)}
    layer fiberglass 100
    stud steel 20 at 190
    patch polyiso along 190 to 210 depth 0 to 40
    """

  expected = """
    Wall       400 mm wide and 100 mm deep, in 400 cells of 10 mm
    Indoors    20.0 °C at 50% humidity, so the dew point is 9.3 °C
    Outdoors   -10.0 °C
    Heat loss  5.13 W per meter of height, or 12.82 W/m²
    U-value    0.427 W/(m²·K)
    Balance    5.12635 W/m enters from the room, and 5.12635 W/m leaves outdoors
    Solver     settled after 600 sweeps, with the two flows equal to within 0.0001%

        17.3      ▁▂▅▇██▇▅▂▁      W/m² passing
             ████████████████████
             ████████████████████
        room 99999999999999999999 surface
        0 mm 99998888888888889999 fiberglass
       10 mm 88888777766777788888
       20 mm 7777766gffffg6677777
       30 mm gggggfffeddefffggggg
       40 mm ffffffeedbbdeeffffff
       50 mm eeeeeeddcbbcddeeeeee
       60 mm ddddddccbbbbccdddddd
       70 mm cccccccbbaabbccccccc
       80 mm bbbbbbbbaaaabbbbbbbb
       90 mm aaaaaaaaaaaaaaaaaaaa
    outdoors ^0        ^200       mm

             -10.0 °C 0123456789 20.0 °C
             a to j, in place of 0 to 9, mark a place below the dew point of 9.3 °C.

    Leaks, which pass over 1.5 times the 11.2 W/m² of the sound wall
    along the wall  peak W/m²  share of the heat  through
    180 to 190 mm        17.3                 3%  what's beside it
    210 to 220 mm        17.3                 3%  what's beside it

    Condensation on the room's surface
    None. Its coldest spot is 17.8 °C.

    Condensation inside the wall, if indoor air gets in
    material    coldest  below the dew point
    fiberglass  -9.7 °C                  73%
    polyiso     -7.3 °C                  50%
    steel       -7.4 °C                 100%
    """

  expect heatleak("solve - --map-width 20", input: wall) == printed(expected)
}
