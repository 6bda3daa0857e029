// Where a character can get to from the starting points, and where it can't get back from.
import parallel
import ./flood { Flood }
import ./grid { Cell }
import ./mask { Mask }
import ./moves { Moves }

// One start can't be reached from another.
pub data MissingWay { from: Cell, to: Cell }

// The lists have a word for each slab.
pub data Reach { reached: List<u64>, trapped: List<u64>, missing_ways: List<MissingWay> }

// The body has to fit at each start.
pub fn Reach.of(legal: Moves, starts: [Cell]) -> Reach {
  var outward = Flood.everywhere(legal, :forward), inward = Flood.everywhere(legal, :backward)
  (is_reached, leads_back) = parallel.both_complete(
    () => spread_from_all(edit outward, starts),
    () => spread_from_all(edit inward, starts),
  )

  // All starts can reach each other if each has a way to the first and back, so that's all we try.
  var missing_ways = List<MissingWay>()
  for i, other in starts {
    if not is_reached[i] { missing_ways.push(MissingWay { from: starts[0], to: other }) }

    if not leads_back[i] { missing_ways.push(MissingWay { from: other, to: starts[0] }) }
  }

  var reached = outward.dry.take(), trapped = inward.dry.take()
  for i in 0..reached.size {
    reached[i] = ~reached[i]
    trapped[i] &= reached[i]
  }

  Reach { reached, trapped, missing_ways }
}

// Returns the cells that are reached and have a way back to a start, but none without a leap.
pub fn Reach.leap_outs(self, legal: Moves, starts: [Cell]) -> Mask {
  if legal.leaps is none { return Mask.empty(legal.extent) }

  var inward = Flood.on_foot(legal, :backward)
  inward.spread_from(starts)
  for i, edit word in inward.dry { word &= @reached[i] & ~@trapped[i] }
  legal.mask_of(inward.dry)
}

// Returns which of the starts the flood took from the first of them alone.
fn spread_from_all(edit water: Flood, starts: [Cell]) -> List<Bool> {
  water.spread_from(starts.first_items(1))
  taken = starts.map(start => water.has(start))
  water.spread_from(starts)
  taken
}
