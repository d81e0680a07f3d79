// Puts what each part of a wall costs into words.
import unicode
import ./bridges { Comparison, Part }
import ./key_figures { Figures, heat_label, more_sweeps_advice, no_figures, risk }
import ./rounding { celsius, rounded }

// There's no comparison if the whole wall didn't settle.
pub fn write(found: Comparison?) -> Text {
  // If any wall didn't settle, it begins by saying so.
  claim (found is some(compared) and compared.is_settled()) or result.starts_with("NOT SETTLED")

  comparison = found else return no_figures
  body = "{summary(comparison)}\n{savings_table(comparison)}"
  if comparison.is_settled() {
    body
  } else {
    "NOT SETTLED in the rows marked ?. {more_sweeps_advice}\n\n{body}"
  }
}

fn summary(comparison: Comparison) -> Text {
  Comparison { climate, whole, .. } = comparison
  (surface, dew_point) = (celsius(whole.coldest), celsius(climate.dew_point()))
  """
    {heat_label(climate)}  {rounded(whole.heat, 2)} W per meter of height
    U-value    {rounded(whole.u_value, 3)} W/(m²·K)
    Surface    {surface} at its coldest, and the dew point is {dew_point}: {risk(whole)}

    """
}

fn savings_table(comparison: Comparison) -> Text {
  if comparison.parts.is_empty() { return "The wall has no studs or patches.\n" }

  var rows: List<List<Text>> = [
    ["without", "pieces", "saves W/m", "share", "psi each", "U-value", "surface", "risk"],
  ]
  for part in ranked(comparison) {
    rows.push(row(comparison, part.name, part.pieces, part.without))
  }

  rows.push(row(comparison, "all parts", none, comparison.layers_alone))
  unicode.format_table(rows, [:left, :right, :right, :right, :right, :right, :right, :right])
}

// Parts go by their savings as printed, so that what's left of the solver's error can't break a
// tie. The sort is stable, and those that didn't settle come last.
fn ranked(comparison: Comparison) -> List<Part> {
  comparison.parts.sorted_by(part => {
    without = part.without else return F64.infinity()
    printed = saving(comparison.whole, without).to_float() else panic("a saving is a number")
    -printed
  })
}

// `pieces` is none in the row for all the parts.
fn row(comparison: Comparison, name: Str, pieces: Size?, found: Figures?) -> List<Text> {
  // A wall that didn't settle has no figure, and one with a spot at risk is never called dry.
  claim result.size == 8 and result[0] == name
  claim if found is some(figures) {
    result[7] == if figures.is_at_risk { "RISK" } else { "dry" }
  } else {
    every cell in result[2..] { cell == "?" }
  }

  count = if pieces is some(number) { "{number}" } else { "-" }
  without = found else return [name, count, "?", "?", "?", "?", "?", "?"]

  Comparison { whole, width_meters, .. } = comparison
  fall = whole.u_value - without.u_value
  share = "{rounded(fall / whole.u_value * 100.0, 0)}%"
  psi = if pieces is some(number) { rounded(fall * width_meters / F64(number), 3) } else { "-" }
  u_value = rounded(without.u_value, 3)
  [
    name,
    count,
    saving(whole, without),
    share,
    psi,
    u_value,
    celsius(without.coldest),
    risk(without),
  ]
}

fn saving(whole: Figures, without: Figures) -> Text { rounded(whole.heat - without.heat, 2) }
