import ./grid { Extent, Grid }
import ./level { Level }

const scout = Character {
  name: "scout",
  width: 1,
  height: 72,
  crouch: 36,
  step: 18,
  jump: 45,
  snag: 4,
}

const extent = Extent { columns: 7, rows: 1 }

const corridor = Level {
  floor: Grid { extent, samples: [100, 100, 110, 140, 140, 140, 0] },
  ceiling: Grid { extent, samples: [300, 300, 300, 300, 180, 300, 300] },
}

fn legs_along(columns: [Int], start: Int) -> List<Leg>? {
  path = columns.map(x => Cell { x, y: 0 })
  gaps = path.map(cell => corridor.gap_at(cell, scout.width))
  Route.along(path, path.map(_ => false), gaps, scout, [Cell { x: start, y: 0 }])?.legs
}

test "moves that repeat are joined into legs" {
  expect legs_along([0, 1, 2, 3, 4, 5, 6], start: 0) == [
    Leg { from: Cell { x: 0, y: 0 }, action: :walk, direction: :east, cells: 2 },
    Leg { from: Cell { x: 2, y: 0 }, action: :jump, direction: :east, cells: 1 },
    Leg { from: Cell { x: 3, y: 0 }, action: :crawl, direction: :east, cells: 2 },
    Leg { from: Cell { x: 5, y: 0 }, action: :drop, direction: :east, cells: 1 },
  ]
}

test "a path that begins elsewhere, skips a cell or climbs too high isn't a route" {
  expect legs_along([1, 2], start: 0) is none
  expect legs_along([0, 2], start: 0) is none
  expect legs_along([6, 5], start: 6) is none
}

test "a path of one cell is only a route if the character fits there" {
  start = Cell { x: 0, y: 0 }
  expect legs_along([0], start: 0)?.size == 0
  expect Route.along([start], [false], [Gap { ground: 0, roof: 35 }], scout, [start]) is none
}

// A path over stones that have a pit between each two. It leaps over the pits.
fn legs_over_stones(places: [(Int, Int)], leap: u8) -> List<Leg>? {
  path = places.map(((x, y)) => Cell { x, y })
  aloft = List.filled_by(path.size, i => i % 2 == 1)
  gaps = aloft.map(is_pit => Gap { ground: if is_pit { 0 } else { 100 }, roof: 300 })
  Route.along(path, aloft, gaps, Character { ..scout, leap }, path[..1])?.legs
}

test "leaps that repeat are each a leg" {
  expect legs_over_stones([(0, 0), (1, 0), (2, 0), (3, 0), (4, 0)], leap: 4) == [
    Leg { from: Cell { x: 0, y: 0 }, action: :leap, direction: :east, cells: 2 },
    Leg { from: Cell { x: 2, y: 0 }, action: :leap, direction: :east, cells: 2 },
  ]
}

test "a leap that's too long, turns or skips a cell isn't a route" {
  expect legs_over_stones([(0, 0), (1, 0), (2, 0)], leap: 1) is none
  expect legs_over_stones([(0, 0), (1, 0), each((1, 1), (0, 0), (3, 0))], leap: 9) is none
}
