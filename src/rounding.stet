// Figures as they're printed. Every report and the map round theirs here.

// Unlike with `to_fixed` alone, a figure that rounds to zero has no minus sign.
pub fn rounded(figure: F64, places: Int) -> Text {
  (text, zero) = (figure.to_fixed(places), 0.0.to_fixed(places))
  if text == "-{zero}" { zero } else { text }
}

pub fn celsius(temperature: F64) -> Text { "{rounded(temperature, 1)} °C" }

expect [-0.0, -0.004, -0.006, 2.675].map(figure => rounded(figure, 2))
  == ["0.00", "0.00", "-0.01", "2.67"]
