// The air on each side of the wall. Temperatures are in °C.

// The dew point's formula only holds in this range.
pub type IndoorTemperature = F64 where -45.0 <= it <= 60.0
pub type OutdoorTemperature = F64 where -273.15 <= it <= 1000.0

// In percent. Air with no water at all has no dew point.
pub type Humidity = F64 where 0.01 <= it <= 100.0

pub data Climate { indoor: IndoorTemperature, outdoor: OutdoorTemperature, humidity: Humidity }

// The constants of the Magnus formula for vapor over liquid water, as Sonntag (1990) fitted them.
const magnus_scale = 17.62
const magnus_offset = 243.12

// The formula is arranged as a drop from the indoor temperature. That drop is exactly 0 in
// saturated air, so rounding can't put the dew point above the room's own temperature.
pub fn Climate.dew_point(self) -> F64 {
  tested claim result <= @indoor

  dryness = -(@humidity / 100.0).ln()
  saturation = magnus_scale * @indoor / (magnus_offset + @indoor)
  @indoor - dryness * (magnus_offset + @indoor) / (magnus_scale - saturation + dryness)
}

// Returns the highest whole percentage of humidity at which a surface of this temperature isn't
// below the dew point, or 0 if there's none. It tries each one, since the formula's inverse would
// round differently, and could disagree with the full report.
pub fn Climate.humidity_limit(self, surface: F64) -> Int {
  claim 0 <= result <= 100
  claim if result >= 1 {
    not (surface < Climate { ..self, humidity: F64(result) }.dew_point())
  }

  claim every higher in result + 1..101 {
    surface < Climate { ..self, humidity: F64(higher) }.dew_point()
  }

  for percent in reverse 1..101 {
    is_wet = surface < Climate { ..self, humidity: F64(percent) }.dew_point()
    if not is_wet { return percent }
  }

  0
}

pub fn Climate.difference(self) -> F64 { @indoor - @outdoor }

// Converts a warmth, which is 0 outdoors and 1 indoors.
pub fn Climate.temperature(self, warmth: F64) -> F64 { @outdoor + warmth * @difference() }

test "dew points match published tables" {
  (indoor, humidity, expected) = each(
    (20.0, 50.0, 9.3),
    (20.0, 30.0, 1.9),
    (22.0, 65.0, 15.1),
    (10.0, 80.0, 6.7),
    (30.0, 90.0, 28.2),
  )

  expect Climate { indoor, outdoor: 0.0, humidity }.dew_point().is_near(expected, 0.06)
}

test "saturated air is at its dew point" (indoor: IndoorTemperature) {
  expect Climate { indoor, outdoor: 0.0, humidity: 100.0 }.dew_point() == indoor
}
