// The figures that sum up a wall, and the words for them, which the three reports share.
import ./climate { Climate }
import ./scene { Scene }
import ./solver { Solution }
import ./temperatures { Temperatures }

// What's kept of a wall that settled.
pub data Figures {
  heat: F64,
  u_value: F64,
  coldest: F64,  // On the room's surface.
  is_at_risk: Bool,
}

// Whether these are what the solver finds for a scene. There are none if it doesn't settle.
pub spec fn are_figures_of(found: Figures?, scene: Scene, max_sweeps: Size) -> Bool {
  solution = solver.solve(scene.wall, max_sweeps)
  (found is not none) == solution.is_settled
    and if found is some(figures) {
      identical(figures.u_value, solution.u_value(scene.wall))
        and figures.are_of_surface(Temperatures(scene, solution).surface, scene.climate.dew_point())
    }
}

spec fn Figures.are_of_surface(self, surface: [F64], dew_point: F64) -> Bool {
  is_coldest(@coldest, surface) and @is_at_risk == any spot in surface { spot < dew_point }
}

spec fn is_coldest(temperature: F64, spots: [F64]) -> Bool {
  (any spot in spots { identical(spot, temperature) })
    and (every spot in spots { not (spot < temperature) })
    and (not temperature.is_nan() or every spot in spots { spot.is_nan() })
}

// The solution is dropped here, so only one wall's temperatures are in memory at a time.
pub fn measure(scene: Scene, max_sweeps: Size) -> Figures? {
  claim are_figures_of(result, scene, max_sweeps)

  solution = solver.solve(scene.wall, max_sweeps)
  if not solution.is_settled { return none }

  temperatures = Temperatures(scene, solution)
  Figures {
    heat: heat(scene.climate, solution),
    u_value: solution.u_value(scene.wall),
    coldest: coldest(temperatures.surface),
    is_at_risk: temperatures.surface.any(spot => temperatures.is_at_risk(spot)),
  }
}

// What's lost, or gained if it's warmer outdoors, in W for each meter of height.
pub fn heat(air: Climate, solution: Solution) -> F64 {
  solution.balance.heat_in * air.difference().abs()
}

pub fn heat_label(air: Climate) -> Str {
  if air.difference() < 0.0 { "Heat gain" } else { "Heat loss" }
}

// `spots` is the room's surface, or a stretch of it.
pub fn coldest(spots: [F64]) -> F64 {
  claim is_coldest(result, spots)

  spots.min_by(spot => spot) else panic("a stretch is never empty")
}

pub fn risk(figures: Figures) -> Str {
  if figures.is_at_risk { "RISK" } else { "dry" }
}

pub const more_sweeps_advice = "Allow more with --max-sweeps."
pub const no_figures = "NOT SETTLED, so there are no figures. {more_sweeps_advice}\n"
