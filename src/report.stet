// Puts a solution into words.
import ./lengths { in_millimeters }
import ./solver { Solution }
import ./wall { Wall }
import ./wall_file { Scene }

pub fn write(scene: Scene, solution: Solution) -> Text {
  // A report on a wall that didn't settle begins by saying so.
  claim if not solution.is_settled { result.starts_with("NOT SETTLED") }

  var output = ""
  if not solution.is_settled {
    output.add("NOT SETTLED after {sweep_count(solution)}, so don't rely on anything below.\n")
    output.add("Allow more with --max-sweeps, or use larger cells.\n\n")
  }

  output.add(summary(scene, solution))
  output
}

fn sweep_count(solution: Solution) -> Text {
  sweeps = solution.sweeps()
  "{sweeps.with_commas()} {if sweeps == 1 { "sweep" } else { "sweeps" }}"
}

fn millimeters(wall: Wall, cells: Size) -> Text { in_millimeters(cells * wall.cell_size) }

fn celsius(temperature: F64) -> Text { "{temperature.to_fixed(1)} °C" }

fn summary(scene: Scene, solution: Solution) -> Text {
  Scene { wall, climate } = scene
  balance = solution.balance
  u_value = balance.heat_in / (F64(wall.columns) * wall.cell_meters())
  difference = climate.difference()
  heat_flow = if difference < 0.0 { "Heat gain" } else { "Heat loss" }
  per_meter = (balance.heat_in * difference.abs()).to_fixed(2)
  per_area = (u_value * difference.abs()).to_fixed(2)
  size = "{millimeters(wall, wall.columns)} mm wide and {millimeters(wall, wall.rows)} mm deep"
  cells = "{(wall.columns * wall.rows).with_commas()} cells of {millimeters(wall, 1)} mm"
  indoors = "{celsius(climate.indoor)} at {climate.humidity}% humidity"
  entering = (balance.heat_in * difference).to_fixed(5)
  leaving = (balance.heat_out * difference).to_fixed(5)
  """
    Wall       {size}, in {cells}
    Indoors    {indoors}, so the dew point is {celsius(climate.dew_point())}
    Outdoors   {celsius(climate.outdoor)}
    {heat_flow}  {per_meter} W per meter of height, or {per_area} W/m²
    U-value    {u_value.to_fixed(3)} W/(m²·K)
    Balance    {entering} W/m enters from the room, and {leaving} W/m leaves outdoors
    Solver     {verdict(solution)}

    """
}

fn verdict(solution: Solution) -> Text {
  if not solution.is_settled { return "NOT SETTLED after {sweep_count(solution)}" }
  percent = (solver.tolerance * 100.0).to_fixed(4)
  "settled after {sweep_count(solution)}, with the two flows equal to within {percent}%"
}
