// The walkmap command. Only this module touches files and the terminal.
import cli
import io
import system
import ./grid { Grid }
import ./pgm

// Finds where characters can stand in a level, and where they get stuck.
data Options {
  floor: cli.File,  // a PGM file of floor heights
}

Options is cli.Cli { floor as "FLOOR" }

type Failure = bad_input(Text) | output_lost(Text)

fn read_bytes(file: cli.File) -> List<u8> {
  io.read(file.path()) catch e { fail Failure.bad_input("{e.unquoted()}") }
}

fn read_grid(file: cli.File) -> Grid {
  bytes = read_bytes(file)
  pgm.decode(bytes) catch e { fail Failure.bad_input("{file.text()}: {e.message}") }
}

fn print(text: Str) {
  io.with_stdout(add => add(text)) catch e { fail Failure.output_lost("{e.unquoted()}") }
}

fn run(options: Options) -> u8 {
  print("{read_grid(options.floor).extent}\n")
  0
}

fn main() -> u8 {
  options = cli.read<Options>("walkmap") catch e { return cli.report(e) }
  run(options) catch failure {
    match failure {
      :bad_input(message) => io.report(2, "walkmap: {system.unquoted_line(message)}")
      :output_lost(message) => io.report(3, "walkmap: {system.unquoted_line(message)}")
    }
  }
}
