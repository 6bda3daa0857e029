const extent = Extent { columns: 3, rows: 3 }

const room = Level {
  floor: Grid { extent, samples: [1, 2, 3, 4, 5, 6, 9, 8, 7] },
  ceiling: Grid { extent, samples: [50, 60, 20, 70, 80, 90, 40, 99, 30] },
}

test "a gap runs from the footprint's highest floor to its lowest ceiling" {
  middle = Cell { x: 1, y: 1 }
  expect room.gap_at(middle, 1) == Gap { ground: 5, roof: 80 }
  expect room.gap_at(middle, 2) == Gap { ground: 8, roof: 30 }
  expect room.gap_at(middle, 3) == Gap { ground: 9, roof: 20 }
}

test "a footprint can't leave the level" {
  expect room.gap_at(Cell { x: 1, y: 1 }, 4) == movement.solid
  expect room.gap_at(Cell { x: each(0, 2), y: 1 }, 3) == movement.solid
  expect room.gap_at(Cell { x: 1, y: each(0, 2) }, 3) == movement.solid
}
