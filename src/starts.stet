// Which starts a character's search begins at, and what the report says about them.
import ./grid { Cell }
import ./mask { Mask }
import ./reach { MissingWay }
import ./rectangle { Rectangle }

// Each list is in the order that the starts were given.
pub type Starts {
  pub readonly all: List<Cell>,
  pub readonly usable: List<Cell>,   // The body fits at these. They needn't be in the rectangle.
  pub readonly blocked: List<Cell>,  // These are reported as errors.
  within: Rectangle,
}

pub fn Starts.new(all: [Cell], fits: Mask, within: Rectangle) -> Starts {
  usable = all.filter(start => fits.has(start))

  // If the character fits at no start then nothing gets checked, so no rectangle may pass.
  blocked = all.filter(start => usable.is_empty() or (within.has(start) and not fits.has(start)))
  Starts { all, usable, blocked, within }
}

// A district warns of a missing way if it has either end, so that none is lost between districts.
pub fn Starts.warns_of(self, way: MissingWay) -> Bool {
  @within.has(way.from) or @within.has(way.to)
}
