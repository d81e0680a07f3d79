// The report of `bridges`.
import server/scenarios { CommandResult }
import /src/example_files { opening, timber_wall }
import /src/main { heatleak, printed }

// The wall is read from a file, and then from standard input.
fn expect_bridges(options: Str, wall: Str, expected: CommandResult) {
  expect heatleak("bridges a.wall{options}", file: wall) == expected
  expect heatleak("bridges -{options}", input: wall) == expected
}

test "bridges says what each part costs" with scenarios {
  expected = """
    Heat loss  30.36 W per meter of height
    U-value    0.723 W/(m²·K)
    Surface    8.2 °C at its coldest, and the dew point is 13.2 °C: RISK

    without    pieces  saves W/m  share  psi each  U-value  surface  risk
    post            1       9.94    33%     0.284    0.486  12.5 °C  RISK
    line 13         1       4.34    14%     0.124    0.620   8.1 °C  RISK
    studs           3       2.23     7%     0.021    0.670   8.2 °C  RISK
    all parts       -      16.89    56%         -    0.321  18.5 °C   dry
    """

  expect_bridges("", timber_wall, printed(expected))
}

test "savings are of a gain in summer, and a hidden part saves nothing" with scenarios {
  input = """
    {opening(width: 620, indoor: 24, outdoor: 38)}
    material as 0.015
    layer plasterboard 10
    layer cellulose 90
    stud steel 10 at 10 as hidden
    stud softwood 40 at 0 every 300 as softwood
    layer plywood 20
    patch as along 100 to 250 depth 10 to 50 as as
    patch cellulose along 400 to 450 depth 20 to 60 as Hidden
    patch cellulose along 460 to 500 depth 20 to 60 as Hidden
    """

  expected = """
    Heat gain  3.91 W per meter of height
    U-value    0.451 W/(m²·K)
    Surface    24.4 °C at its coldest, and the dew point is 12.9 °C: dry

    without    pieces  saves W/m  share  psi each  U-value  surface  risk
    hidden          1       0.00     0%     0.000    0.451  24.4 °C   dry
    Hidden          2       0.00     0%     0.000    0.451  24.4 °C   dry
    softwood        3      -0.10    -2%    -0.002    0.462  24.4 °C   dry
    as              1      -0.28    -7%    -0.020    0.484  24.7 °C   dry
    all parts       -       0.62    16%         -    0.379  24.7 °C   dry
    """

  expect_bridges("", input, printed(expected))
}

test "parts have shares even if it's as warm outdoors" with scenarios {
  input = """
    {opening(width: 400, outdoor: 20)}
    layer plaster 10
    layer eps 100
    stud softwood 40 at 40
    stud concrete 100 at 200
    layer render 10
    """

  expected = """
    Heat loss  0.00 W per meter of height
    U-value    1.587 W/(m²·K)
    Surface    20.0 °C at its coldest, and the dew point is 9.3 °C: dry

    without    pieces  saves W/m  share  psi each  U-value  surface  risk
    line 8          1       0.00     5%     0.030    1.513  20.0 °C   dry
    line 9          1       0.00    74%     0.470    0.411  20.0 °C   dry
    all parts       -       0.00    79%         -    0.336  20.0 °C   dry
    """

  expect_bridges("", input, printed(expected))
}

test "a wall with no parts has no table" with scenarios {
  input = """
    {opening(width: 200, outdoor: -15, humidity: 60)}
    layer plaster 10
    layer brick 220
    """

  expected = """
    Heat loss  14.79 W per meter of height
    U-value    2.113 W/(m²·K)
    Surface    10.4 °C at its coldest, and the dew point is 12.0 °C: RISK

    The wall has no studs or patches.
    """

  expect_bridges("", input, printed(expected))
}

test "a # in a name is part of it" with scenarios {
  input = """
    {opening(width: 800, outdoor: -15)}
    #Two posts
    layer plasterboard 10
    layer mineral_wool 100
    stud steel 10 at 200 as post#1
    stud softwood 40 at 600 as post#2 #3 is in the next room
    layer osb 10
    """

  expected = """
    Heat loss  13.38 W per meter of height
    U-value    0.478 W/(m²·K)
    Surface    9.7 °C at its coldest, and the dew point is 9.3 °C: dry

    without    pieces  saves W/m  share  psi each  U-value  surface  risk
    post#1          1       3.10    23%     0.089    0.367  16.7 °C   dry
    post#2          1       0.92     7%     0.026    0.445   9.7 °C   dry
    all parts       -       4.01    30%         -    0.334  18.5 °C   dry
    """

  expect_bridges("", input, printed(expected))
}

test "a row that doesn't settle has no figures" with scenarios {
  input = """
    {opening(width: 400, outdoor: -15)}
    layer plasterboard 10
    layer eps 200
    stud softwood 40 at 340 as stud
    patch aluminum along 50 to 250 depth 60 to 160 as block
    patch eps along 50 to 250 depth 60 to 160 as cover
    patch polyiso along 260 to 330 depth 10 to 210
    """

  expected = """
    NOT SETTLED in the rows marked ?. Allow more with --max-sweeps.

    Heat loss  2.85 W per meter of height
    U-value    0.204 W/(m²·K)
    Surface    18.1 °C at its coldest, and the dew point is 9.3 °C: dry

    without    pieces  saves W/m  share  psi each  U-value  surface  risk
    stud            1       0.58    20%     0.016    0.163  19.2 °C   dry
    block           1       0.00     0%     0.000    0.204  18.1 °C   dry
    line 11         1      -0.15    -5%    -0.004    0.214  18.1 °C   dry
    cover           1          ?      ?         ?        ?        ?     ?
    all parts       -       0.43    15%         -    0.173  19.2 °C   dry
    """

  expect_bridges(" --max-sweeps 1000", input, printed(expected, exit_code: 1))
}

test "there are no figures if the whole wall doesn't settle" with scenarios {
  expected = "NOT SETTLED, so there are no figures. Allow more with --max-sweeps."
  expect_bridges(" --max-sweeps 20", timber_wall, printed(expected, exit_code: 1))
}

test "carriage returns end lines, and a wide name keeps the table in line" with scenarios {
  wall = """
    {opening(width: 620, outdoor: -15).replace("humidity 50", "humidity 50 # percent")}
    layer plasterboard 10
    layer mineral_wool 100
    stud softwood 40 at 200 every 400
    stud steel 10 at 50 as 鉄骨の柱と梁
    layer osb 10
    """

  expected = """
    Heat loss  11.72 W per meter of height
    U-value    0.540 W/(m²·K)
    Surface    9.6 °C at its coldest, and the dew point is 9.3 °C: dry

    without       pieces  saves W/m  share  psi each  U-value  surface  risk
    鉄骨の柱と梁       1       3.09    26%     0.088    0.398  16.7 °C   dry
    line 8             2       1.37    12%     0.020    0.477   9.6 °C   dry
    all parts          -       4.46    38%         -    0.334  18.5 °C   dry
    """

  expect_bridges("", "{wall}\n".replace("\n", "\r"), printed(expected))
}
