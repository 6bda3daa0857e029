// What the tests in this folder share. They run the real main on a simulated machine.
import json { Json }
import server/scenarios { CommandResult, read_file_bytes, write_file }
import /src/character { Character }
import /src/hazard { Hazard }
import /src/main
import /src/model { World }
import /src/plain_files { Format, pgm_file }

// A character as a designer writes it. A field that's none is left out of the file.
pub data CastMember {
  name: Text,
  width: Int,
  height: Int,
  step: Int,
  jump: Int,
  crouch: Int? = none,
  snag: Int? = none,
  leap: Int? = none,
}

CastMember is Json

pub const scout = CastMember { name: "scout", width: 1, height: 10, step: 1, jump: 3 }

// This one is to the corridor's scale, and is tall enough to have snags.
pub const tall_scout = CastMember { ..scout, height: 72, step: 18, jump: 45 }

// The machine's disk begins empty.
pub fn with_tool(scene: fn()) { scenarios.run(main.main, autostart: false, scene) }

pub fn write_cast(name: Str, cast: List<CastMember>) { write_file(name, json.encode(cast)) }

// Writes the files floor, ceiling and cast, for a level whose heights go up to 99.
pub fn write_level(size: Str, floor: Str, ceiling: Str, cast: List<CastMember>) {
  write_file("floor", "P2 {size} 99 {floor}")
  write_file("ceiling", "P2 {size} 99 {ceiling}")
  write_cast("cast", cast)
}

// Writes those files for a corridor. From the west, it has a pit, two cells of floor, a lip and a
// shelf.
pub fn write_corridor() {
  write_file("floor", "P2 5 1 999  0 100 100 120 160")
  write_file("ceiling", "P2 5 1 999  300 300 300 300 200")
  write_cast("cast", [tall_scout])
}

pub fn refusal(message: Str) -> CommandResult {
  CommandResult { exit_code: 2, stderr: "walkmap: {message}\n" }
}

// Saves a level as files, and returns the arguments that check it.
pub fn write_world(world: World, floor: Format, ceiling: Format, forbidden: Format) -> Text {
  write_file("floor", pgm_file(world.floor, floor))
  write_file("ceiling", pgm_file(world.ceiling, ceiling))
  write_file("forbidden", pgm_file(world.forbidden, forbidden))
  Character { name, width, height, crouch, step, jump, snag, leap } = world.who
  write_cast("cast", [CastMember { name, width, height, step, jump, crouch, snag, leap }])

  starts = world.starts.map(start => "--start {start}").join(" ")
  within = if world.within is some(part) { " --within {part}" } else { "" }
  "floor ceiling cast --forbidden forbidden {starts}{within}"
}

// The files that `--out` saves for a character.
pub fn output_names(who: Str = "scout") -> List<Text> {
  masks = Hazard.all.map(kind => "{kind.name}") + ["fits", "stands", "reachable"]
  masks.map(name => "{who}.{name}.pbm") + ["{who}.png"]
}

pub fn saved_in(folder: Str, who: Str = "scout") -> List<List<u8>?> {
  output_names(who).map(name => read_file_bytes("{folder}/{name}"))
}
