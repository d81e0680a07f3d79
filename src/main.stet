// The heatleak command. This is the only module that reads or prints anything.
import cli
import io
import system
import terminal
import ./bridge_report
import ./bridges
import ./brief_report
import ./heat_map { Look, MapWidth }
import ./key_figures
import ./materials
import ./report
import ./scene { Scene }
import ./solver
import ./wall_file

// Shows where heat escapes through a wall, and where water may condense.
type Command =
  | solve(wall: cli.FileOrDash, Options)          // report on the wall that a file describes
  | bridges(wall: cli.FileOrDash, BridgeOptions)  // say what each stud and patch costs
  | materials                                     // list the built-in materials

const default_max_sweeps = 50_000

data Options {
  max_sweeps: Size = default_max_sweeps,  // give up if the wall hasn't settled after this many
  map_width: MapWidth?,                   // in characters; fits the terminal by default
  brief: Bool,                            // print just one line, with the humidity limit
}

data BridgeOptions {
  // give up on each wall that hasn't settled after this many
  max_sweeps: Size = default_max_sweeps,
}

Command is cli.Cli
Options is cli.Cli { max_sweeps as "--max-sweeps N", map_width as "--map-width N" }
BridgeOptions is cli.Cli { max_sweeps as "--max-sweeps N" }

const exit_unsettled: u8 = 1
const exit_bad_input: u8 = 2
const exit_output_lost: u8 = 3

fn main() -> u8 {
  // It exits with 1 exactly when some wall didn't settle, unless the report was lost.
  claim if result == 1 {
    any solver.solve returned solution { not solution.is_settled }
  }

  claim every solver.solve returned _ {
    result == if io.with_stdout failed _ { 3 } else if bridges.have_all_settled() { 0 } else { 1 }
  }

  // It can't succeed by doing nothing.
  claim if result == 0 {
    solver.solve returned _ or materials.listing called or cli.report called
  }

  // If any wall didn't settle, what it prints begins by saying so.
  claim every solver.solve returned solution {
    solution.is_settled
      or result == 3
      or (io.printed() is some(output) and output.starts_with("NOT SETTLED"))
  }

  // All of the input is parsed, and the limit on sweeps is the one on the command line.
  claim before wall_file.parse(text) {
    last io.Reader.read_all returned input and text.bytes == input
  }

  claim before solver.solve(_, max_sweeps, _) {
    last cli.read<Command> returned given and match given {
      :solve(_, options) => max_sweeps == options.max_sweeps
      :bridges(_, options) => max_sweeps == options.max_sweeps
      :materials => false
    }
  }

  // The wall that's solved is the one that was read, and the report is on that solution.
  claim before solver.solve(wall, _, _) {
    last wall_file.parse returned scene and identical(scene.wall, wall)
  }

  claim before report.write(scene, solution, _) {
    last wall_file.parse(_, without) returned parsed
      and without is :nothing
      and identical(parsed, scene)
      and last solver.solve returned solved
      and identical(solved, solution)
  }

  // The line for --brief has the figures and the climate of the wall that was read.
  claim before brief_report.write(air, found) {
    last wall_file.parse(_, without) returned parsed
      and without is :nothing
      and identical(parsed.climate, air)
      and last key_figures.measure(measured_scene, _) returned measured
      and identical(parsed, measured_scene)
      and identical(measured, found)
  }

  // That line takes the report's place exactly when it's asked for.
  claim before brief_report.write(_, _) {
    last cli.read<Command> returned given and given is :solve(_, options) and options.brief
  }

  claim before report.write(_, _, _) {
    last cli.read<Command> returned given and given is :solve(_, options) and not options.brief
  }

  // Parts are compared with the whole of that wall, and the report is on that comparison.
  claim before bridges.compare(text, scene, _) {
    last wall_file.parse(source, without) returned parsed
      and source == text
      and without is :nothing
      and identical(parsed, scene)
  }

  claim before bridge_report.write(found) {
    last cli.read<Command> returned given
      and given is :bridges(_, _)
      and last bridges.compare returned compared
      and identical(compared, found)
  }

  claim wall_file.parse never returned _
    or report.write returned _
    or brief_report.write returned _
    or bridge_report.write returned _
  claim every report.write returned text { result == 3 or io.printed() == text.bytes }
  claim every brief_report.write returned text { result == 3 or io.printed() == text.bytes }
  claim every bridge_report.write returned text { result == 3 or io.printed() == text.bytes }

  command = cli.read<Command>("heatleak") catch e { return cli.report(e) }
  match command {
    :solve(file, options) if options.brief =>
      with_wall(file.path(), (_, scene) => solve_briefly(scene, options))
    :solve(file, options) => with_wall(file.path(), (_, scene) => solve(scene, options))
    :bridges(file, options) =>
      with_wall(file.path(), (text, scene) => compare(text, scene, options))
    :materials => print(materials.listing(), 0)
  }
}

// Runs a command on a wall's text and what it describes, unless the input is refused.
fn with_wall(path: Path?, run: fn(Str, Scene) -> u8) -> u8 {
  input = io.reader_or_stdin(path).read_all() catch e { return refuse("{e}") }
  text = input.utf8() else return refuse("the wall's file isn't UTF-8 text")
  scene = wall_file.parse(text) catch e {
    return refuse(if e.line_number is some(line) { "line {line}: {e.problem}" } else { e.problem })
  }

  run(text, scene)
}

fn solve(scene: Scene, options: Options) -> u8 {
  solution = solver.solve(scene.wall, options.max_sweeps)
  look = Look { width: options.map_width else fitting_width(), palette: terminal.palette(:output) }
  print(report.write(scene, solution, look), if solution.is_settled { 0 } else { exit_unsettled })
}

fn solve_briefly(scene: Scene, options: Options) -> u8 {
  found = key_figures.measure(scene, options.max_sweeps)
  print(brief_report.write(scene.climate, found), if found is none { exit_unsettled } else { 0 })
}

fn compare(text: Str, scene: Scene, options: BridgeOptions) -> u8 {
  found = bridges.compare(text, scene, options.max_sweeps)
  is_settled = found is some(comparison) and comparison.is_settled()
  print(bridge_report.write(found), if is_settled { 0 } else { exit_unsettled })
}

// A pipe, or a terminal that's too narrow for any map, is treated as 80 columns wide.
fn fitting_width() -> MapWidth {
  columns = if Terminal.size(:output) is :ok(columns, _) { columns } else { 80 }
  MapWidth.of(columns - heat_map.label_width) else (80 - heat_map.label_width)
}

fn refuse(problem: Str) -> u8 {
  io.report(exit_bad_input, "heatleak: {system.unquoted_line(problem)}")
}

// Returns `exit_code` if all of the output was written.
fn print(output: Str, exit_code: u8) -> u8 {
  io.with_stdout(add => add(output)) catch e {
    return io.report(exit_output_lost, "heatleak: output was lost: {e}")
  }

  exit_code
}
