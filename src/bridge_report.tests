import ./climate { Climate }

// The wall is half a meter wide, with 20 degrees across it.
fn losing(heat: F64) -> Figures {
  Figures { heat, u_value: heat / 10.0, coldest: -0.04, is_at_risk: true }
}

fn part(name: Str, heat: F64?) -> Part { Part { name, pieces: 2, without: heat.map(losing) } }

fn written(parts: List<Part>, layers_alone: Figures?) -> Text {
  // The dew point is -0.02 °C.
  climate = Climate { indoor: 20.0, outdoor: 0.0, humidity: 26.16 }
  write(Comparison { climate, width_meters: 0.5, whole: losing(20.0), parts, layers_alone })
}

test "parts go by their printed savings, and no zero has a minus sign" {
  parts: List<Part> = [
    part("worse", 32.0),
    part("under", 20.004),
    part("over", 19.996),
    part("nine", 11.0),
    part("tie", 10.996),
    part("鉄骨の柱と梁", 10.0),
  ]

  expect written(parts, losing(1.0)) == """
    Heat loss  20.00 W per meter of height
    U-value    2.000 W/(m²·K)
    Surface    0.0 °C at its coldest, and the dew point is 0.0 °C: RISK

    without       pieces  saves W/m  share  psi each  U-value  surface  risk
    鉄骨の柱と梁       2      10.00    50%     0.250    1.000   0.0 °C  RISK
    nine               2       9.00    45%     0.225    1.100   0.0 °C  RISK
    tie                2       9.00    45%     0.225    1.100   0.0 °C  RISK
    under              2       0.00     0%     0.000    2.000   0.0 °C  RISK
    over               2       0.00     0%     0.000    2.000   0.0 °C  RISK
    worse              2     -12.00   -60%    -0.300    3.200   0.0 °C  RISK
    all parts          -      19.00    95%         -    0.100   0.0 °C  RISK

    """
}

test "parts that didn't settle follow the others, in the file's order" {
  text = written([part("z", none), part("worse", 32.0), part("a", none)], none)
  expect text.lines()[7..] == [
    "worse           2     -12.00   -60%    -0.300    3.200   0.0 °C  RISK",
    "z               2          ?      ?         ?        ?        ?     ?",
    "a               2          ?      ?         ?        ?        ?     ?",
    "all parts       -          ?      ?         ?        ?        ?     ?",
  ]
}

test "there's a warning if just the layers alone didn't settle" {
  expect written([part("stud", 10.0)], none)
    .starts_with("NOT SETTLED in the rows marked ?. Allow more with --max-sweeps.\n\nHeat loss")
}
