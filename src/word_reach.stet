// Where a character can get to from the starting points.
import ./word_flood { Flood }
import ./grid { Cell, Direction }
import ./links { Links }
import ./bitmap { Bitmap, locate }

pub type WordReach {
  pub readonly cells: Bitmap,
  starts: Set<Cell>,
  arrivals: List<[u64; 2]>,  // The two bits of the direction in which each cell was first entered.
}

// Only cells of `ground` are reached, so a start that's elsewhere leads nowhere.
pub fn WordReach.of(ground: Bitmap, moves: Links, starts: [Cell]) -> WordReach {
  var water = Flood.over(ground)
  for start in starts {
    place = locate(ground.extent, start)
    _ = water.pour(place.index, place.bits)
  }

  var arrivals = List.filled(ground.words.size, [u64(0); 2])
  water.follow(moves, (entered, way) => {
    if (Int(way) & 1) != 0 { arrivals[entered.index][0] |= entered.bits }
    if (Int(way) & 2) != 0 { arrivals[entered.index][1] |= entered.bits }
  })

  WordReach { cells: ground.difference(water.dry), starts: Set.of(starts), arrivals }
}

// Returns each cell on a way from a start to `goal`. It's fairly direct, but may not be the
// shortest.
pub fn WordReach.path_to(self, goal: Cell) -> List<Cell> {
  require @cells.has(goal)

  var path: List<Cell> = [goal], cell = goal
  while not @starts.has(cell) {
    cell = cell.toward(@arrival(cell).opposite())
    path.push(cell)
  }

  path.reverse()
  path
}

fn WordReach.arrival(self, cell: Cell) -> Direction {
  place = locate(@cells.extent, cell)
  [low, high] = @arrivals[place.index]
  Direction.all[Int((low & place.bits) != 0) + 2 * Int((high & place.bits) != 0)]
}
