// Puts a wall's figures into one line.
import ./climate { Climate }
import ./key_figures { Figures, heat_label, no_figures, risk }
import ./rounding { celsius, rounded }
import ./scene { Scene }
import ./solver
import ./temperatures { Temperatures }

// There are no figures if the wall didn't settle.
pub fn write(air: Climate, found: Figures?) -> Text {
  claim if found is some(settled) {
    word = if settled.is_at_risk { "RISK" } else { "dry" }
    result.ends_with(", humidity limit {air.humidity_limit(settled.coldest)}%: {word}\n")
  } else {
    result.starts_with("NOT SETTLED")
  }

  figures = found else return no_figures
  heat = "{heat_label(air)} {rounded(figures.heat, 2)} W/m"
  u_value = rounded(figures.u_value, 3)
  surface = celsius(figures.coldest)
  limit = air.humidity_limit(figures.coldest)
  "{heat}, U-value {u_value}, surface {surface}, humidity limit {limit}%: {risk(figures)}\n"
}

// With the humidity set to the limit, the full report has no wet stretch on the room's surface. At
// every higher whole percentage, it has some.
pub proof fn limit_agrees_with_report(scene: Scene, humid: Scene, percent: Int, max_sweeps: Size) {
  require 1 <= percent <= 100
  require identical(humid.wall, scene.wall)
  require identical(humid.climate, Climate { ..scene.climate, humidity: F64(percent) })

  claim if key_figures.measure(scene, max_sweeps) is some(figures) {
    limit = scene.climate.humidity_limit(figures.coldest)
    wet = Temperatures(humid, solver.solve(humid.wall, max_sweeps)).wet_surface()
    if percent >= limit { wet.is_empty() == (percent == limit) }
  }

  if key_figures.measure(scene, max_sweeps) is some(figures) {
    own = Temperatures(scene, solver.solve(scene.wall, max_sweeps))
    other = Temperatures(humid, solver.solve(humid.wall, max_sweeps))
    prove own.surface.size == other.surface.size
    prove every column, spot in other.surface { identical(spot, own.surface[column]) }
    prove every spot in other.surface {
      if spot < other.dew_point { figures.coldest < other.dew_point }
    }

    wet = other.wet_surface()
    if not wet.is_empty() {
      prove wet[0].has(wet[0].start) and other.surface[wet[0].start] < other.dew_point
    }
  }
}
