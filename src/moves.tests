import ./helpers { all_cells }
import ./model { Model, moved, offsets }
import ./worlds { random_world }

fn plain_band(plain: Model, extent: Extent, number: Int) -> Band {
  var band = Band {}
  for stack in 0..stack_count(extent) {
    var tile = TileMoves {}
    for cell in all_cells(extent) {
      if (cell.x / tile_side, cell.y / tile_side) != (stack, number) { continue }

      y = cell.y % tile_side
      exits = offsets.map(offset => plain.can_move(cell, moved(cell, offset)))
      if plain.fits(cell) { tile.fits[y] |= bit_of(cell) }
      if exits[0] { tile.north[y] |= bit_of(cell) }
      if exits[1] { tile.east[y] |= bit_of(cell) }
      if exits[2] { tile.south[y] |= bit_of(cell) }
      if exits[3] { tile.west[y] |= bit_of(cell) }
    }

    band.add_tile(tile)
  }

  band
}

test "slabs keep the moves that they were given" (seed: Int) {
  world = random_world(seed)
  plain = Model(world)
  extent = Extent { columns: world.floor[0].size, rows: world.floor.size }
  moves = Moves.of(extent, List.filled_by(band_count(extent), i => plain_band(plain, extent, i)))

  for cell in all_cells(extent).filter(cell => plain.fits(cell)) {
    for direction in Direction.all {
      expect moves.allows(cell, direction) == plain.can_move(cell, cell.toward(direction))
    }
  }
}
