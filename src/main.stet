// The walkmap command. Only this module touches files and the terminal.
import cli
import io
import system
import ./character { Character }
import ./grid { Grid }
import ./level { Level }
import ./pgm
import ./survey { Survey }

// Finds where characters can stand in a level, and where they get stuck.
data Options {
  floor: cli.File,       // a PGM file of floor heights
  ceiling: cli.File,     // a PGM file of ceiling heights
  characters: cli.File,  // a JSON list of characters
}

Options is cli.Cli {
  floor as "FLOOR", ceiling as "CEILING", characters as "CHARACTERS"
}

type Failure = bad_input(Text) | output_lost(Text)

fn read_bytes(file: cli.File) -> List<u8> {
  io.read(file.path()) catch e { fail Failure.bad_input("{e.unquoted()}") }
}

fn read_grid(file: cli.File) -> Grid {
  bytes = read_bytes(file)
  pgm.decode(bytes) catch e { fail Failure.bad_input("{file.text()}: {e.message}") }
}

fn read_grid_over(floor: Grid, file: cli.File) -> Grid {
  found = read_grid(file)
  if found.extent != floor.extent {
    fail Failure.bad_input("{file.text()}: it's {found.extent}, but the floor is {floor.extent}")
  }

  found
}

fn read_level(options: Options) -> Level {
  floor = read_grid(options.floor)
  ceiling = read_grid_over(floor, options.ceiling)
  Level { floor, ceiling }
}

fn read_characters(file: cli.File) -> List<Character> {
  bytes = read_bytes(file)
  character.decode_all(bytes) catch e { fail Failure.bad_input("{file.text()}: {e.message}") }
}

fn print(text: Str) {
  io.with_stdout(add => add(text)) catch e { fail Failure.output_lost("{e.unquoted()}") }
}

fn run(options: Options) -> u8 {
  characters = read_characters(options.characters)
  place = read_level(options)
  for who in characters {
    standable = Survey.of(place, who).mask(strip => strip.stands)
    print("{who.name} can stand on {standable.count().with_noun("cell")}\n")
  }

  0
}

fn main() -> u8 {
  options = cli.read<Options>("walkmap") catch e { return cli.report(e) }
  run(options) catch failure {
    match failure {
      :bad_input(message) => io.report(2, "walkmap: {system.unquoted_line(message)}")
      :output_lost(message) => io.report(3, "walkmap: {system.unquoted_line(message)}")
    }
  }
}
