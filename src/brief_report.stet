// Puts a wall's figures into one line.
import ./bridge_report { celsius, risk, rounded }
import ./bridges { Figures }
import ./climate { Climate }
import ./report

// There are no figures if the wall didn't settle.
pub fn write(air: Climate, found: Figures?) -> Text {
  figures = found else return bridge_report.no_figures
  heat = "{report.heat_label(air)} {rounded(figures.heat, 2)} W/m"
  u_value = rounded(figures.u_value, 3)
  surface = celsius(figures.coldest)
  limit = air.humidity_limit(figures.coldest)
  "{heat}, U-value {u_value}, surface {surface}, humidity limit {limit}%: {risk(figures)}\n"
}
