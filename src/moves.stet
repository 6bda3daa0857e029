// The legal moves of one character, everywhere in a level.
//
// A slab is some rows of a tile that all have the same moves east and west, and in which every cell
// that the body fits on has a move to the next row and back. Whoever can reach one row of a slab
// can reach the same cells in the others, so a search only needs a word for each slab. Open ground
// has one slab to a tile.
import ./grid { Cell, Direction, Extent }
import ./leaps { Leaps }
import ./mask { Mask, Run, Words, add_run, band_count, each_span, stack_count, tile_side }
import ./rectangle { Rectangle }

// The cells that have a move each way. `north` is for the top row, and `south` for the bottom one.
pub data Slab { north: u64 = 0, east: u64 = 0, south: u64 = 0, west: u64 = 0 }

// For each row of a tile, the cells where the body fits, and those that have a move each way.
pub data TileMoves {
  fits: Words = [0; tile_side],
  north: Words = [0; tile_side],
  east: Words = [0; tile_side],
  south: Words = [0; tile_side],
  west: Words = [0; tile_side],
}

pub inline fn TileMoves.exits(self, y: Int) -> Slab {
  Slab { north: @north[y], east: @east[y], south: @south[y], west: @west[y] }
}

// The slabs of a band's tiles, from the west. Each tile has a bit for each row that begins a slab.
pub data Band { tops: List<u64> = [], slabs: List<Slab> = [] }

pub inline fn Band.add_tile(edit self, tile: TileMoves) {
  var tops: u64 = 1
  for y in 1..tile_side {
    sideways = (tile.east[y] ^ tile.east[y - 1]) | (tile.west[y] ^ tile.west[y - 1])
    unlinked = (tile.south[y - 1] ^ tile.fits[y - 1]) | (tile.north[y] ^ tile.fits[y])
    tops |= u64((sideways | unlinked) != 0) << y
  }

  @tops.push(tops)
  each_span(tops, (top, bottom) => {
    @slabs.push(Slab {
      north: tile.north[top],
      east: tile.east[top],
      south: tile.south[bottom - 1],
      west: tile.west[top],
    })
  })
}

// Adds a tile that has every move.
pub inline fn Band.add_open_tile(edit self) {
  all = u64.max_value()
  @tops.push(1)
  @slabs.push(Slab { north: all, east: all, south: all, west: all })
}

// `first` is the number of the tile's first slab.
data Tile { tops: u64, first: Size }

// Words are numbered down each stack in turn, and so are slabs. So a word's neighbors are 1 and
// `pitch` away. No move leaves the level, and a border of tiles with no moves surrounds it.
pub type Moves {
  pub readonly extent: Extent,
  pub readonly pitch: Size,
  pub readonly slabs: List<Slab>,
  pub readonly leaps: Leaps?,
  first_words: List<Size>,  // One for each slab, and then the number of words.
  tiles: List<Tile>,
}

// `bands` has all of the level's, from the north.
pub simd fn Moves.of(extent: Extent, bands: [Band], take leaps: Leaps? = none) -> Moves {
  // With an odd number of tiles in a stack, the words in a row don't all share a cache set.
  (stacks, tiles_down) = (stack_count(extent) + 2, (band_count(extent) + 1) | 1)
  var moves = Moves {
    extent,
    pitch: tiles_down * tile_side,
    slabs: [],
    leaps,
    first_words: [],
    tiles: [],
  }

  most_slabs = bands.sum(band => band.slabs.size - band.tops.size) + stacks * tiles_down
  moves.slabs.reserve_exact(most_slabs)
  moves.first_words.reserve_exact(most_slabs + 1)
  moves.tiles.reserve_exact(stacks * tiles_down)

  var used = List.filled(bands.size, 0)
  for stack in -1..stacks - 1 {
    for i in 0..tiles_down {
      if bands.get(i) is some(band) and band.tops.get(stack) is some(tops) {
        moves.add_tile(tops, band.slabs[used[i]..][..tops.count_ones()])
        used[i] += tops.count_ones()
        for ahead in 0..8 by 2 { band.slabs.prefetch(used[i] + ahead) }
      } else {
        moves.add_tile(1, [Slab {}])
      }
    }
  }

  moves.first_words.push(moves.word_count())
  moves
}

inline fn Moves.add_tile(edit self, tops: u64, slabs: [Slab]) {
  first_word = @word_count()
  @tiles.push(Tile { tops, first: @slabs.size })
  for slab in slabs { @slabs.push(slab) }
  each_span(tops, (top, _) => @first_words.push(first_word + top))
}

pub inline fn Moves.word_count(self) -> Size { @tiles.size * tile_side }

pub inline fn Moves.word_at(self, stack: Int, y: Int) -> Size { (stack + 1) * @pitch + y }

pub inline fn Moves.word_of(self, cell: Cell) -> Size { @word_at(cell.x / tile_side, cell.y) }

// Returns the cell at a word's bit 0.
pub inline fn Moves.origin_of(self, word: Size) -> Cell {
  Cell { x: (word / @pitch - 1) * tile_side, y: word % @pitch }
}

pub inline fn bit_of(cell: Cell) -> u64 { u64(1) << (cell.x % tile_side) }

// Returns the number of the slab that has a word.
pub inline fn Moves.slab_at(self, word: Size) -> Size {
  tile = @tiles[word / tile_side]
  tile.first + (tile.tops <<% (tile_side - 1 - word % tile_side)).count_ones() - 1
}

// Returns a slab's first word, and the one after its last.
pub inline fn Moves.words_in(self, slab: Size) -> (Size, Size) {
  (@first_words[slab], @first_words[slab + 1])
}

// Visits each slab that's next to one, with the first of this one's words that it's beside, and the
// one after the last.
pub inline fn Moves.each_beside(
  self,
  slab: Size,
  direction: Direction,
  visit: fn(Size, Size, Size),
) {
  require direction is :east | :west

  shift = direction.dx * @pitch
  (top, end) = @words_in(slab)
  var other = @slab_at(top + shift), from = top
  while from < end {
    to = min(@first_words[other + 1] - shift, end)
    visit(other, from, to)
    (other, from) = (other + 1, to)
  }
}

// Visits each of the level's tiles with its stack, its band, its first slab and the one after its
// last. They come in the order of their slabs.
pub inline fn Moves.each_tile(self, visit: fn(Size, Size, Size, Size)) {
  for stack in 0..stack_count(@extent) {
    first_tile = @word_at(stack, 0) / tile_side
    for band in 0..band_count(@extent) {
      visit(stack, band, @tiles[first_tile + band].first, @tiles[first_tile + band + 1].first)
    }
  }
}

// Returns a slab's top row in its tile, and the row after its last.
pub inline fn Moves.rows_in(self, slab: Size) -> (Size, Size) {
  (top, end) = @words_in(slab)
  (top % tile_side, top % tile_side + end - top)
}

// Returns bit 0 of the first of a slab's rows that a rectangle has, and how many it has.
pub inline fn Moves.part_of(self, slab: Size, within: Rectangle) -> (Cell, Int) {
  (first, end) = @words_in(slab)
  origin = @origin_of(first)
  (top, bottom) = within.rows_among(origin.y, origin.y + end - first)
  (Cell { ..origin, y: top }, bottom - top)
}

// `words` has some cells of each slab.
pub fn Moves.mask_of(self, words: [u64]) -> Mask {
  var cells = Mask.empty(@extent)
  @each_tile((stack, band, first, end) => {
    for slab in first..end {
      if words[slab] == 0 { continue }
      (top, bottom) = @rows_in(slab)
      add_run(edit cells.bands[band], Run(words[slab], stack, top, bottom))
    }
  })

  cells
}

// Visits each slab that a rectangle covers some of, with those columns and the number of those
// rows.
pub inline fn Moves.each_slab_in(self, within: Rectangle, visit: fn(Size, u64, Int)) {
  for stack in within.northwest.x / tile_side..=within.southeast.x / tile_side {
    columns = within.columns_from(stack * tile_side)
    (top, end) = (@word_at(stack, within.northwest.y), @word_at(stack, within.southeast.y) + 1)
    for slab in @slab_at(top)..@slab_at(end - 1) + 1 {
      visit(slab, columns, min(@first_words[slab + 1], end) - max(@first_words[slab], top))
    }
  }
}

// `words` has some cells of each slab. This counts those in a rectangle.
pub simd fn Moves.count(self, words: [u64], within: Rectangle) -> Int {
  var total = 0
  @each_slab_in(within, (slab, columns, rows) => {
    total += (words[slab] & columns).count_ones() * rows
  })

  total
}

// Returns those of a mask's cells that are also in `words`, which has some cells of each slab.
pub simd fn Moves.overlap(self, cells: Mask, words: [u64]) -> Mask {
  var shared = Mask.empty(@extent)
  for band, runs in cells.bands {
    for run in runs {
      corner = @word_at(run.stack, band * tile_side)
      var slab = @slab_at(corner + run.top), top = Int(run.top)
      while top < run.bottom {
        bottom = min(@first_words[slab + 1] - corner, run.bottom)
        add_run(edit shared.bands[band], Run(run.bits & words[slab], run.stack, top, bottom))
        (slab, top) = (slab + 1, bottom)
      }
    }
  }

  shared
}

// Begins to fetch the slabs that are a little north and south of a word.
pub inline fn Moves.prefetch_near(self, word: Size) {
  slab = @slab_at(word)
  @slabs.prefetch(slab - 2)
  @slabs.prefetch(slab + 2)
}

// Returns the moves from one row of a slab. Between its rows, that's also true of cells that the
// body doesn't fit on, so only ask about the others.
pub inline fn Moves.exits(self, word: Size) -> Slab {
  (slab, tops, row) = (@slabs[@slab_at(word)], @tiles[word / tile_side].tops, word % tile_side)
  (is_top, is_bottom) = ((tops >> row) & 1, (tops.rotate_right(1) >> row) & 1)
  Slab { ..slab, north: slab.north | (is_top -% 1), south: slab.south | (is_bottom -% 1) }
}

// Returns the cells of a word that have a move into them from each side. Only ask about those that
// the body fits on.
pub inline fn Moves.entries(self, word: Size) -> Slab {
  here = @exits(word)
  Slab {
    north: @exits(word - 1).south,
    east: (here.west >> 1) | (@exits(word + @pitch).west <<% 63),
    south: @exits(word + 1).north,
    west: (here.east <<% 1) | (@exits(word - @pitch).east >> 63),
  }
}

pub inline fn Slab.toward(self, direction: Direction) -> u64 {
  match direction {
    :north => @north
    :east => @east
    :south => @south
    :west => @west
  }
}

// The body has to fit at `from`.
pub inline fn Moves.allows(self, from: Cell, direction: Direction) -> Bool {
  (@exits(@word_of(from)).toward(direction) & bit_of(from)) != 0
}
