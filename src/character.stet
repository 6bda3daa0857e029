// The sizes of character that a level is checked for.
import json { Json }
import ./grid { Side }

const name_bytes = ascii_set_where(c => c is 'a'..='z' | 'A'..='Z' | '0'..='9' | '-' | '_')

// A name also begins the names of the character's output files.
pub type Name = Text
  where it.size > 0 and it.bytes.skip(0, name_bytes) == it.size, "must be letters, digits, - or _"

pub type BodyHeight = u16 where it >= 1

// The width and the leap are in cells. The other numbers are in the units of the level's heights.
pub data Character {
  name: Name,
  width: Side,
  height: BodyHeight,
  crouch: BodyHeight,
  step: u16,
  jump: u16,
  snag: u16,  // A lip or a ceiling that misses by no more than this is a snag.
  leap: u8 = 0,
} where crouch <= height and snag < height

// No leap is shorter than two cells.
pub fn Character.is_leaper(self) -> Bool { @leap >= 2 }

// A character as it's written in the file.
data Entry is Json {
  name: Name,
  width: Side,
  height: BodyHeight,
  crouch: BodyHeight?,
  step: u16,
  jump: u16,
  snag: u16?,
  leap: u8?,
}
  where (crouch else height) <= height, "crouch can't be more than height",
    (snag else 0) < height, "snag has to be less than height"

pub data Error { message: Text }

pub fn decode_all(file: [u8]) -> List<Character> {
  entries = json.decode_strict<List<Entry>>(file) catch e { fail Error { message: "{e}" } }
  if entries.is_empty() { fail Error { message: "there are no characters to check" } }

  // Some file systems ignore case, and one character's files would replace another's there.
  var names = Set<Text>()
  for entry in entries {
    if not names.add(entry.name.lower_ascii()) {
      fail Error { message: "two characters are named {entry.name}" }
    }
  }

  entries.map(entry => entry.with_defaults())
}

fn Entry.with_defaults(self) -> Character {
  Character {
    name: @name,
    width: @width,
    height: @height,
    crouch: @crouch else @height.ceil_div(2),
    step: @step,
    jump: @jump,
    snag: @snag else (@height / 16),
    leap: @leap else 0,
  }
}
