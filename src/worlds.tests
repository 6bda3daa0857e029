// Levels for the tests.
import random { Rng }
import ./atlas { Atlas }
import ./character { Character }
import ./grid { Cell, Extent, Grid, Side }
import ./helpers { random_rectangle }
import ./inspection { Inspection }
import ./level { Level }
import ./model { World }
import ./rectangle { Rectangle }
import ./starts { Starts }
import ./survey { Survey }
import ./terrain { Terrain }

// This character can't climb, crouch or leap.
pub const box = Character { name: "box", width: 1, height: 4, crouch: 4, step: 0, jump: 0, snag: 0 }

pub const long_leaper = Character { ..box, height: 8, step: 1, jump: 2, leap: 255 }

// A level that a test lays out by hand. Nothing is forbidden, and the start is the northwest
// corner.
pub fn yard(
  take floor: List<List<Int>>,
  take ceiling: List<List<Int>>,
  who: Character = box,
) -> World {
  World { forbidden: flat_like(floor, 0), floor, ceiling, who, starts: [Cell { x: 0, y: 0 }] }
}

// Returns a grid of the same size that has one height everywhere.
pub fn flat_like(grid: [List<Int>], height: Int) -> List<List<Int>> {
  grid.map(row => row.map(_ => height))
}

// Reads a drawing of a room as a grid. Its rows end at slashes, and # is a wall.
pub fn drawn(room: Str, wall: Int, open: Int) -> List<List<Int>> {
  room.split('/').map(row => row.bytes.map(symbol => if symbol == '#' { wall } else { open }))
}

// Heights are close together, so that ties and near misses are common. Some levels span several
// words or several bands, and some lie across the middle or at the top of the 16-bit range.
pub fn random_world(seed: Int) -> World {
  var rng = random.new(seed)
  (columns, rows) = match rng.below(8) {
    0 => (1 + rng.below(4), 1 + rng.below(4))
    1 => (63 + rng.below(3), 8)
    2 => (127 + rng.below(9), 6)
    3 => (6, 127 + rng.below(9))
    else => (8 + rng.below(16), 8 + rng.below(16))
  }

  base = [0, 0, 32_760, 65_535 - 24][rng.below(4)]
  height = 1 + rng.below(12)
  World {
    floor: patchwork(edit rng, columns, rows, base + 3 * rng.below(2), base, 10, sparseness: 15),
    ceiling: patchwork(edit rng, columns, rows, base + 24, base, 20, sparseness: 40),
    forbidden: patchwork(edit rng, columns, rows, 0, 0, 3, sparseness: 60),
    who: Character {
      name: "anyone",
      width: [1, 1, 2, 2, 3, 4, 5][rng.below(7)],
      height: u16(height),
      crouch: u16(1 + rng.below(height)),
      step: u16(rng.below(3)),
      jump: u16(rng.below(6)),
      snag: u16(rng.below(min(height, 4))),
    },
    starts: List.filled_by(1 + rng.below(4), _ => Cell {
      x: rng.below(columns),
      y: rng.below(rows),
    }),
  }
}

pub fn with_leap(take world: World, leap: u8) -> World {
  world.who.leap = leap
  world
}

// Only some of the level is to be checked.
pub fn with_rectangle(take world: World, seed: Int) -> World {
  var rng = random.new(seed ^ 0x4ec7)
  world.within = random_rectangle(edit rng, extent_of(world.floor))
  world
}

// A random level that's cut by trenches, for a character that leaps.
pub fn leaping_world(seed: Int) -> World {
  var rng = random.new(seed ^ 0x1ea9)
  var world = with_leap(random_world(seed), [u8(2), 3, 4, 6, 12, 70, 255][rng.below(7)])
  (columns, rows) = (world.floor[0].size, world.floor.size)
  bottom = max((world.floor.filter_map(row => row.min()).min() else 0) - 4, 0)
  for _ in 0..rng.below(6) {
    (x, y, across) = (rng.below(columns), rng.below(rows), world.who.width + rng.below(3))
    if rng.below(columns + rows) < columns {
      fill(edit world.floor, x, 0, min(across, columns - x), rows, bottom)
    } else {
      fill(edit world.floor, 0, y, columns, min(across, rows - y), bottom)
    }
  }

  world
}

// The longest leap just crosses this gorge, from column 100 to 355. It has a block in the middle
// that's clear of its banks and of the level's edges, whichever way it's turned.
pub fn gorge_world() -> World {
  yard(
    List.filled(300, List.filled_by(360, x => if 100 < x < 355 { 0 } else { 100 })),
    List.filled(300, List.filled(360, 999)),
    long_leaper,
  )
}

// This is large enough to have blocks that are clear of its edges, and it's only roofed in the
// west.
pub fn outdoor_world(seed: Int) -> World {
  var rng = random.new(seed)
  (columns, rows, base) = (420, 136, [0, 32_760, 65_535 - 40][seed % 3])
  var ceiling = patchwork(edit rng, columns, rows, base + 40, base, 20, sparseness: 900)
  for edit row in ceiling { row[200..].fill(base + 40) }
  World {
    floor: patchwork(edit rng, columns, rows, base + 3, base, 10, sparseness: 200),
    ceiling,
    forbidden: patchwork(edit rng, columns, rows, 0, 0, 3, sparseness: 2000),
    who: Character {
      name: "anyone",
      width: 1 + seed % 3,
      height: 8,
      crouch: 4,
      step: 1,
      jump: 2,
      snag: 2,
    },
    starts: List.filled_by(3, _ => Cell { x: rng.below(columns), y: rng.below(rows) }),
  }
}

// This is several words wide, and has walls and ledges everywhere.
pub fn maze_world(seed: Int) -> World {
  var rng = random.new(seed)
  (columns, rows) = [(640, 40), (250, 100), (130, 200)][rng.below(3)]
  World {
    floor: patchwork(edit rng, columns, rows, 3, 0, 10, sparseness: 15 + rng.below(60)),
    ceiling: List.filled(rows, List.filled(columns, 99)),
    forbidden: List.filled(rows, List.filled(columns, 0)),
    who: Character { name: "anyone", width: 1, height: 8, crouch: 4, step: 1, jump: 1, snag: 0 },
    starts: List.filled_by(1 + rng.below(12), _ => Cell {
      x: rng.below(columns),
      y: rng.below(rows),
    }),
  }
}

// This has the character and the sort of heights that an outdoor level does, at any size.
pub fn strip_world(columns: Size, rows: Size) -> World {
  var rng = random.new(columns)
  World {
    floor: patchwork(edit rng, columns, rows, 3, 0, 10, sparseness: 200),
    ceiling: patchwork(edit rng, columns, rows, 40, 0, 20, sparseness: 900),
    forbidden: patchwork(edit rng, columns, rows, 0, 0, 256, sparseness: 900),
    who: Character { name: "anyone", width: 2, height: 8, crouch: 4, step: 1, jump: 2, snag: 2 },
    starts: List.filled_by(3, _ => Cell { x: rng.below(columns), y: rng.below(rows) }),
  }
}

// Raises or lowers a level, so that its greatest height is `top`. If that takes two bytes, so
// do the forbidden marks.
pub fn shifted_to(world: World, top: Int) -> World {
  shift = top - ((world.floor + world.ceiling).filter_map(row => row.max()).max() else 0)
  World {
    ..world,
    floor: world.floor.map(row => row.map(height => height + shift)),
    ceiling: world.ceiling.map(row => row.map(height => height + shift)),
    forbidden: world.forbidden.map(row => row.map(mark => if top > 255 {
      mark * 256
    } else {
      mark
    })),
  }
}

// This is built to the scale of a wide character, so that it can meet every kind of hazard. It's a
// street that runs east or south, with a plot for each feature. The plots aren't in line with the
// tiles.
pub fn street_world(width: Side, seed: Int) -> World {
  var rng = random.new(seed), features = copy Feature.all[..]
  rng.shuffle(edit features)

  (plot, base) = (2 * width + 6, [0, 32_760, 65_535 - 40][rng.below(3)])
  (columns, rows) = ((features.size + 1) * plot, width + 7 + rng.below(6))
  var world = World {
    floor: List.filled(rows, List.filled(columns, base + 10)),
    ceiling: List.filled(rows, List.filled(columns, base + 40)),
    forbidden: List.filled(rows, List.filled(columns, 0)),
    who: Character { name: "anyone", width, height: 8, crouch: 4, step: 1, jump: 3, snag: 2 },
    starts: [Cell { x: width / 2, y: rows / 2 }],
  }

  for i, feature in features {
    (x, y) = (i * plot + width + 2 + rng.below(2), 1 + rng.below(3))
    match feature {
      :pit => fill(edit world.floor, x, y, width + 1, width + rng.below(3), base)
      :ledge => {
        fill(edit world.floor, x, y, width + 2, width + 1, base + 4)
        world.floor[y][x] = base + 7
      }
      :post => (world.floor[y][x], world.forbidden[y][x]) = (base + 12, 1)
      :drain => (world.floor[y][x], world.forbidden[y][x]) = (base + 9, 1)
      :beam => world.ceiling[rows - y][x] = base + 16 + rng.below(2)
      :jut => fill(edit world.ceiling, x, 0, width - rng.below(2), 1, base)
      :buttress => fill(edit world.ceiling, x, rows - 1, width + 1, 1, base)
    }
  }

  if seed % 2 == 0 { world } else { transposed(world) }
}

// A body bridges a drain without resting on it, and a buttress is just too long to be a jut.
type Feature = pit | ledge | post | drain | beam | jut | buttress

pub fn transposed(world: World) -> World {
  World {
    floor: columns_of(world.floor),
    ceiling: columns_of(world.ceiling),
    forbidden: columns_of(world.forbidden),
    who: world.who,
    starts: world.starts.map(start => Cell { x: start.y, y: start.x }),
  }
}

fn columns_of(rows: [List<Int>]) -> List<List<Int>> {
  List.filled_by(rows[0].size, x => rows.map(row => row[x]))
}

// An outdoor level with pits and platforms that a wide character fits in.
pub fn wide_outdoor_world(width: Side, seed: Int) -> World {
  var rng = random.new(seed), world = outdoor_world(seed)
  (columns, rows) = (world.floor[0].size, world.floor.size)
  base = world.ceiling[0][columns - 1] - 40
  for _ in 0..24 {
    (across, down) = (width + rng.below(12), width + rng.below(12))
    (x, y) = (rng.below(columns - across), rng.below(rows - down))
    fill(edit world.floor, x, y, across, down, base + rng.below(13))
  }

  world.who.width = width
  world.starts.push(Cell { x: 300, y: rows / 2 })
  world
}

fn fill(edit grid: List<List<Int>>, x: Int, y: Int, columns: Int, rows: Int, height: Int) {
  for edit row in grid[y..y + rows] { row[x..x + columns].fill(height) }
}

// Scatters small rectangles over a background, one for every `sparseness` cells.
fn patchwork(
  edit rng: Rng,
  columns: Size,
  rows: Size,
  background: Int,
  lowest: Int,
  spread: Int,
  sparseness: Int,
) -> List<List<Int>> {
  var heights = List.filled(rows, List.filled(columns, background))
  for _ in 0..1 + columns * rows / sparseness {
    (west, north, height) = (rng.below(columns), rng.below(rows), lowest + rng.below(spread))
    east = min(west + 1 + rng.below(7), columns)
    for y in north..min(north + 1 + rng.below(7), rows) { heights[y][west..east].fill(height) }
  }

  heights
}

fn extent_of(rows: [List<Int>]) -> Extent { Extent { columns: rows[0].size, rows: rows.size } }

pub fn part_of(world: World) -> Rectangle {
  world.within else Rectangle.whole(extent_of(world.floor))
}

fn grid_of(rows: [List<Int>]) -> Grid {
  Grid { extent: extent_of(rows), samples: rows.flat_map(row => row.map(height => u16(height))) }
}

pub fn level_of(world: World) -> Level {
  Level { floor: grid_of(world.floor), ceiling: grid_of(world.ceiling) }
}

pub fn surveys_of(site: Terrain, cast: [Character]) -> List<Survey> {
  survey.map_all(site, cast, wants_relief: false, (_, take found) => found).0
}

pub fn survey_of(world: World) -> Survey { surveys_of(terrain_of(world), [world.who])[0] }

pub fn atlas_of(world: World) -> Atlas {
  (found, within) = (survey_of(world), part_of(world))
  starts = Starts(world.starts, found.fits, within)
  Atlas.of(found, world.who, starts, within)
}

pub fn inspection_of(world: World, limit: Size) -> Inspection {
  Inspection(survey_of(world), world.who, world.starts, part_of(world), limit)
}

pub fn terrain_of(world: World) -> Terrain {
  Terrain.of(grid_of(world.floor), grid_of(world.ceiling), grid_of(world.forbidden))
}
