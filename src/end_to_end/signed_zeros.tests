// No figure that rounds to zero has a minus sign, in any report.
import server/scenarios
import /src/example_files { Draft, opening }
import /src/main { heatleak, printed }

test "the full report puts no minus sign on a zero" with scenarios {
  input = """
    {opening(width: 200, cell: 20, indoor: -0.04, outdoor: -0.04)}
    layer eps 100
    stud steel 20 at 80
    """

  expected = """
    Wall       200 mm wide and 100 mm deep, in 50 cells of 20 mm
    Indoors    0.0 °C at 50% humidity, so the dew point is -9.2 °C
    Outdoors   0.0 °C
    Heat loss  0.00 W per meter of height, or 0.00 W/m²
    U-value    1.062 W/(m²·K)
    Balance    0.00000 W/m enters from the room, and 0.00000 W/m leaves outdoors
    Solver     settled after 300 sweeps, with the two flows equal to within 0.0001%

         0.0     █      W/m² passing
                 █
             ▂▂▃▅█▅▃▂▂▂
        room 9999999999 surface
        0 mm 9999999999 eps
       20 mm 9999999999
       40 mm 9999999999
       60 mm 9999999999
       80 mm 9999999999
    outdoors ^0         mm

             0.0 °C 0123456789 0.0 °C
             a to j, in place of 0 to 9, mark a place below the dew point of -9.2 °C.

    Leaks
    None. No part of the wall passes over 1.5 times the 0.0 W/m² of the sound wall.

    Condensation on the room's surface
    None. Its coldest spot is 0.0 °C.

    Condensation inside the wall, if indoor air gets in
    material  coldest  below the dew point
    eps        0.0 °C                 none
    steel      0.0 °C                 none
    """

  expect heatleak("solve - --map-width 10", input: input) == printed(expected)
}

test "--brief puts no minus sign on a zero" with scenarios {
  wall = "{opening(width: 100, outdoor: -13.9, humidity: 45)}\nlayer concrete 100\n"
  expect heatleak("solve a.wall --brief", file: wall)
    == printed("Heat loss 15.41 W/m, U-value 4.545, surface 0.0 °C, humidity limit 26%: RISK")
}

// A temperature that's just above or below zero at some number of decimals, or exactly zero.
data NearZero { is_negative: Bool, digit: u8, decimals: u8 }

fn NearZero.written(self) -> Text {
  "{if @is_negative { "-" } else { "" }}0.{"0".repeat(@decimals % 8)}{@digit % 10}"
}

test "no figure in any report is a zero with a minus sign" (
  draft: Draft,
  indoor: NearZero,
  outdoor: NearZero,
  is_saturated: Bool,
) with scenarios {
  humidity = if is_saturated { 100 } else { 60 }
  air = "indoor {indoor.written()}\noutdoor {outdoor.written()}\nhumidity {humidity}"
  input = "{air}\n{draft.text().lines()[3..].join("\n")}"
  for command in ["solve -", "solve - --max-sweeps 1", "solve - --brief", "bridges -"] {
    ran = heatleak(command, input: input)
    expect ran.stderr == ""
    for word in ran.stdout.words() {
      if word.trim_chars(ascii_set("%,")).to_float() == 0.0 { expect not word.starts_with("-") }
    }
  }
}
