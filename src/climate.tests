// In hPa, over liquid water. This is Buck's (1996) fit, which shares no constant with the code's.
fn saturation_pressure(celsius: F64) -> F64 {
  6.1121 * ((18.678 - celsius / 234.5) * celsius / (257.14 + celsius)).exp()
}

test "the room's air is saturated at its dew point, even below freezing" {
  (indoor, humidity) = (F64(each(-2..7) * 10), F64(each(1..11) * 10))
  dew_point = Climate { indoor, outdoor: 0.0, humidity }.dew_point()
  vapor = saturation_pressure(indoor) * humidity / 100.0
  expect saturation_pressure(dew_point - 0.1) < vapor < saturation_pressure(dew_point + 0.1)
}
