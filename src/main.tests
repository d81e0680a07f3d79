// Runs the real main on a simulated machine. The tests of the reports and of refusals are in
// end_to_end/, in a file for each subject.
import server/scenarios { CommandResult }

// Runs one command on a new machine, whose only file is a.wall. `file` is what that holds.
pub fn heatleak(arguments: Str, input: [u8] = [], file: [u8] = []) -> CommandResult {
  var ran = CommandResult {}
  scenarios.run(main, autostart: false, files: [("a.wall", file)], () => {
    ran = scenarios.run_command(arguments, input)
  })

  ran
}

// How a command ends if it prints just these lines.
pub fn printed(lines: Str, exit_code: Int = 0) -> CommandResult {
  CommandResult { exit_code, stdout: "{lines}\n" }
}

test "the built-in materials are listed" with scenarios {
  expected = """
    material      W/(m·K)
    plasterboard  0.25     drywall, or gypsum board
    plaster       0.57     gypsum plaster
    render        1        cement render, stucco or mortar
    softwood      0.13     studs, battens and siding
    plywood       0.17     sheathing
    osb           0.13     oriented strand board
    mineral_wool  0.037    stone wool batts
    fiberglass    0.04     glass wool batts
    cellulose     0.039    blown paper fiber
    eps           0.036    expanded polystyrene
    xps           0.033    extruded polystyrene
    polyiso       0.023    rigid PIR foam board
    brick         0.77     clay brickwork
    concrete      2        dense concrete
    stone         1.7      limestone or sandstone
    steel         50       posts, studs and ties
    aluminum      160      frames and brackets
    air_crack     0.067    closed air space, about 10 mm deep
    air_gap       0.14     closed air space, about 25 mm deep
    air_void      0.5      closed air space, about 90 mm deep
    """

  expect heatleak("materials") == printed(expected)
}
