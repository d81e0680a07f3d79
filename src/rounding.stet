// Figures as they're printed. Every report and the map round theirs here.

// Unlike with `to_fixed` alone, a figure that rounds to zero has no minus sign.
pub fn rounded(figure: F64, decimals: Int) -> Text {
  (text, zero) = (figure.to_fixed(decimals), 0.0.to_fixed(decimals))
  if text == "-{zero}" { zero } else { text }
}

pub fn celsius(temperature: F64) -> Text { "{rounded(temperature, 1)} °C" }

expect [-0.0, -0.004, -0.006, 2.675].map(figure => rounded(figure, 2))
  == ["0.00", "0.00", "-0.01", "2.67"]
