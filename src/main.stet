// The heatleak command. This is the only module that reads or prints anything.
import cli
import io
import ./materials

// Shows where heat escapes through a wall, and where water may condense.
type Command =
  | materials  // list the built-in materials

Command is cli.Cli

fn main() -> u8 {
  command = cli.read<Command>("heatleak") catch e { return cli.report(e) }
  output = match command {
    :materials => materials.listing()
  }

  io.write_stdout(output) catch e { return io.report(3, "heatleak: output was lost: {e}") }

  0
}
