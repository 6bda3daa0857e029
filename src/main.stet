// The walkmap command. Only this module uses the terminal.
import cli
import cores
import io
import json
import system
import ./character { Character }
import ./confirm
import ./evidence
import ./findings { Findings }
import ./grid { Cell }
import ./inspection { Inspection }
import ./layer
import ./outputs { Outputs }
import ./rectangle { Rectangle }
import ./relief { Relief }
import ./report
import ./survey
import ./terrain { Terrain }

// Finds where characters can stand in a level, and where they get stuck.
data Options {
  floor: cli.File,       // a PGM file of floor heights
  ceiling: cli.File,     // a PGM file of ceiling heights
  characters: cli.File,  // a JSON list of characters
  starts: List<Cell>,    // a cell where players begin
  forbidden: cli.File?,  // a PGM file that's nonzero where nobody should stand
  within: Rectangle?,    // only check the rectangle from this northwest cell to this southeast one
  limit: Size = 10,      // list the N largest of each kind of hazard
  out: cli.File?,        // save each character's picture and masks in this folder
  json: Bool,            // print the report as JSON
} where starts.size > 0, "give at least one --start"

Options is cli.Cli {
  floor as "FLOOR",
  ceiling as "CEILING",
  characters as "CHARACTERS",
  starts as "--start X,Y",
  within as "--within X1,Y1,X2,Y2",
  out as "--out FOLDER"
}

fn Options.inputs(self) -> List<cli.File> {
  var files: List<cli.File> = [@floor, @ceiling, @characters]
  if @forbidden is some(file) { files.push(file) }
  files
}

type Failure = bad_input(Text) | output_lost(Text) | bug(Text)

fn read_bytes(file: cli.File) -> List<u8> {
  io.read(file.path()) catch e { fail Failure.bad_input("{e.unquoted()}") }
}

fn read_characters(file: cli.File) -> List<Character> {
  bytes = read_bytes(file)
  character.decode_all(bytes) catch e { fail Failure.bad_input("{file.text()}: {e.message}") }
}

fn print(text: Str) {
  io.with_stdout(add => add(text)) catch e { fail Failure.output_lost("{e.unquoted()}") }
}

fn save_outputs(files: Outputs, folder: Path, inputs: [cli.File]) {
  for input in inputs {
    if files.would_replace(folder, input.path()) {
      fail Failure.bad_input("{input.text()}: --out would replace it")
    }
  }

  files.save_in(folder)
}

fn inspect(
  site: Terrain,
  characters: [Character],
  within: Rectangle,
  options: Options,
) -> (List<Inspection>, Relief?) {
  survey.map_all(site, characters, options.out is not none, (who, take found) => {
    Inspection(found, who, options.starts, within, options.limit)
  })
}

fn check_level(characters: [Character], options: Options) -> List<Findings> {
  site = Terrain.open(options.floor, options.ceiling, options.forbidden)
  for start in options.starts {
    if not site.extent().has(start) {
      site.check_samples()
      fail Failure.bad_input("the start {start} is outside the level, which is {site.extent()}")
    }
  }

  within = options.within else Rectangle.whole(site.extent())
  if not within.is_in(site.extent()) {
    site.check_samples()
    fail Failure.bad_input("--within {within} goes outside the level, which is {site.extent()}")
  }

  (inspections, shape) = inspect(site, characters, within, options)
  results =
    confirm.with_retry(site, inspections, () => inspect(site, characters, within, options).0)
  drawn: Outputs? = if shape is some(found) {
    Outputs.draw(site, found, options.starts, within, inspections, results)
  } else {
    none
  }

  site.check_unchanged()
  if options.out is some(folder) and drawn is some(files) {
    save_outputs(files, folder.path(), options.inputs()) catch io.Error(e) {
      fail Failure.output_lost("{e.unquoted()}")
    }
  }

  results
}

// Nothing is saved or printed until each read of a grid has been followed by a check that the files
// are as they were.
spec fn are_reads_checked() -> Bool {
  after layer.Layer.read returned _ { Terrain.check_unchanged returned _ }
}

fn run(options: Options) -> u8 {
  claim before outputs.save { are_reads_checked() }
  claim before print { are_reads_checked() }
  claim never uses files except [files.read, io.make_folders, outputs.save]
  claim never uses Console except [print]

  results = check_level(read_characters(options.characters), options) catch e {
    fail match e {
      Failure(failure) => failure
      layer.Error(refusal) => Failure.bad_input(refusal.message)
      evidence.Mismatch(mismatch) => Failure.bug("{mismatch}")
    }
  }

  print(
    if options.json { json.encode(results) + "\n" } else { results.map(report.text).join("\n") }
  )
  if results.any(found => found.has_errors()) { 1 } else { 0 }
}

pub fn main() -> u8 {
  cores.use_huge_pages()
  options = cli.read<Options>("walkmap", reject_repeats: true) catch e { return cli.report(e) }
  run(options) catch failure {
    match failure {
      :bad_input(message) => io.report(2, "walkmap: {system.unquoted_line(message)}")
      :output_lost(message) => io.report(3, "walkmap: {system.unquoted_line(message)}")
      :bug(message) => io.report(
        101,
        "walkmap: a bug in walkmap, and not in your files: {system.unquoted_line(message)}",
      )
    }
  }
}
