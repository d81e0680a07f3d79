import ./example_walls { january }

// In hPa, over liquid water. This is Buck's (1996) fit, which shares no constant with the code's.
fn saturation_pressure(celsius: F64) -> F64 {
  6.1121 * ((18.678 - celsius / 234.5) * celsius / (257.14 + celsius)).exp()
}

test "the room's air is saturated at its dew point, even below freezing" {
  (indoor, humidity) = (F64(each(-2..7) * 10), F64(each(1..11) * 10))
  dew_point = Climate { indoor, outdoor: 0.0, humidity }.dew_point()
  vapor = saturation_pressure(indoor) * humidity / 100.0
  expect saturation_pressure(dew_point - 0.1) < vapor < saturation_pressure(dew_point + 0.1)
}

test "a surface at the dew point can take that humidity, and a colder one can't" (
  indoor: IndoorTemperature,
  humidity: Humidity,
) {
  room = Climate { indoor, outdoor: 0.0, humidity }
  for percent in 1..=100 {
    dew_point = Climate { ..room, humidity: F64(percent) }.dew_point()
    expect room.humidity_limit(dew_point) == percent
    expect room.humidity_limit(dew_point - 1e-13) == percent - 1
  }
}

test "the humidity limit runs from 0 to 100" (room: Climate) {
  expect room.humidity_limit(-273.15) == 0
  expect room.humidity_limit(room.indoor) == 100
  expect room.humidity_limit(1000.0) == 100
}

test "a warmth runs from outdoors to indoors" {
  expect [0.0, 0.5, 1.0].map(warmth => january.temperature(warmth)) == [-10.0, 5.0, 20.0]
}
