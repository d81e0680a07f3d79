// Input and command lines that can't be used. wall_file.tests has each kind of wrong line.
import server/scenarios { CommandResult }
import /src/example_files { opening, plain_wall }
import /src/main { heatleak }

fn refusal(message: Str) -> CommandResult {
  CommandResult { exit_code: 2, stderr: "heatleak: {message}\n" }
}

test "input that can't be used is refused" with scenarios {
  command = each("solve", "solve --brief", "bridges")
  expect heatleak("{command} x") == refusal("\"x\": no such file or folder")
  expect heatleak("{command} -", input: [0xff]) == refusal("the wall's file isn't UTF-8 text")
  expect heatleak("{command} -") == refusal("a line is missing: indoor CELSIUS, from -45 to 60")
  expect heatleak("{command} -", input: "{plain_wall}\nlayer tin 10")
    == refusal("line 7: there's no material named 'tin'")
}

test "a setting can't be given twice" with scenarios {
  input = "{opening(width: 100, cell: 20)}\nlayer eps 80\n\n# It gets colder.\noutdoor -20\n"
  expect heatleak("solve -", input: input) == refusal("line 9: outdoor was already given on line 2")
}

test "a name is one word" with scenarios {
  input = """
    {opening(width: 200, outdoor: -15, humidity: 60)}
    layer plaster 10
    layer brick 220
    stud steel 10 at 50 as steel post
    """

  expect heatleak("bridges -", input: input)
    == refusal("line 8: expected: stud MATERIAL MM at MM [every MM] [as NAME]")
}

test "a # in a length doesn't begin a comment" with scenarios {
  input = "{opening(width: 200, cell: 20, outdoor: -15)}\nlayer eps 100\n".replace("200", "200#mm")
  expect heatleak("solve - --brief", input: input)
    == refusal("line 4: '200#mm' isn't a length from 0 to 100000 mm, with up to three decimals")
}

test "--brief refuses a layer that isn't a whole number of cells" with scenarios {
  input = "{opening(width: 100)}\nlayer plasterboard 12\n"
  refused = heatleak("solve - --brief", input: input)
  expect refused.exit_code == 2 and refused.stdout == "" and refused.stderr.contains("line 6")
  expect refused == heatleak("solve -", input: input)
}

test "a wrong command line is refused" with scenarios {
  expect heatleak("melt").exit_code == 2
  expect heatleak("solve a.wall --max-sweeps=-1", file: plain_wall).exit_code == 2
  expect heatleak("bridges a.wall --max-sweeps=-1", file: plain_wall).exit_code == 2
  expect heatleak("bridges a.wall --map-width 20", file: plain_wall).exit_code == 2
  expect heatleak("bridges a.wall --brief", file: plain_wall).exit_code == 2
  expect heatleak("solve a.wall --brief --map-width 0", file: plain_wall).exit_code == 2
  expect heatleak("--help").stdout.contains("usage")
}
