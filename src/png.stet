// Writes a PNG picture that has a palette.
//
// A map is mostly flat color, so it's enough to subtract the row above and compress runs of a byte.
// Stripes of rows are compressed separately, and their bits are then joined into one zlib stream
// (RFC 1950) of one block, which uses DEFLATE's fixed codes (RFC 1951).
import crc
import masks { bitmask_x64 }
import cpu/simd512
import ./grid { Extent, Side }

pub type Color = [u8; 3]

const signature: [u8; 8] = [0x89, 'P', 'N', 'G', '\r', '\n', 0x1a, '\n']
const filter_up: u8 = 2
const end_of_block = 256
const shortest_match = 3

// A byte, and a match of 257. The format allows one more, as a special case.
const longest_run = 258

// Some bits, of which the lowest go first.
data Code { bits: u64, size: Int }

fn Code.then(self, next: Code) -> Code {
  Code { bits: @bits | (next.bits << @size), size: @size + next.size }
}

fn symbol_code(symbol: Int) -> Code {
  (code, size) = match symbol {
    0..=143 => (0x30 + symbol, 8)
    144..=255 => (0x190 + symbol - 144, 9)
    256..=279 => (symbol - 256, 7)
    else => (0xc0 + symbol - 280, 8)
  }

  // Unlike every other field, a symbol goes highest bit first.
  Code { bits: u16(code).reverse_bits() >> (16 - size), size }
}

// Repeats the last byte. The five bits at the end say that the distance is 1.
fn match_code(length: Int) -> Code {
  excess = length - shortest_match
  extra_bits = max(excess.bit_width() - 3, 0)
  symbol_code(end_of_block + 1 + 4 * extra_bits + (excess >> extra_bits))
    .then(Code { bits: u64(excess % (1 << extra_bits)), size: extra_bits + 5 })
}

// A run's code is its byte's code times `copies`, and then `rest`. `triangle` is 1 + 2 + … + count.
data RunShape { copies: u32, rest: u32, size: u8, triangle: u16 }

fn RunShape.new(byte_size: Int, count: Int) -> RunShape {
  (literals, repeat) = if count > shortest_match {
    (1, match_code(count - 1))
  } else {
    (count, Code { bits: 0, size: 0 })
  }

  RunShape {
    copies: u32(List.filled_by(literals, i => 1 << (i * byte_size)).sum()),
    rest: u32(repeat.bits << (literals * byte_size)),
    size: u8(literals * byte_size + repeat.size),
    triangle: u16(count * (count + 1) / 2),
  }
}

const byte_codes: List<u16> = List.filled_by(256, byte => u16(symbol_code(byte).bits))

// For each count, there's one for a byte with a code of 8 bits, and one for a code of 9.
const run_shapes: List<RunShape> =
  List.filled_by(2 * (longest_run + 1), i => RunShape(8 + i % 2, i / 2))

const adler_modulus = 65_521

// Adler-32's two sums over some bytes, without the 1 that it begins with.
data Sums { low: Int = 0, high: Int = 0, count: Int = 0 }

fn Sums.then(self, next: Sums) -> Sums {
  Sums {
    low: (@low + next.low) % adler_modulus,
    high: (@high + next.high + next.count * @low) % adler_modulus,
    count: (@count + next.count) % adler_modulus,
  }
}

// `tail` has the bits that don't fill a byte.
pub type CompressedRows {
  bytes: List<u8> = [],
  tail: Code = Code { bits: 0, size: 0 },
  sums: Sums = Sums {},
}

// Compresses one stripe.
pub type Encoder {
  stripe: CompressedRows = CompressedRows {},
  columns: Side,
  above: List<u8>,
  changes: List<u8>,  // Column x is at index x + 64.
  uneven: List<Uneven>,
  ends: List<Int>,  // The column after each run.
  out: List<u8>,
}

// The columns where a new run begins, among 64 of them.
data Uneven { first_column: Int, bits: u64 }

pub fn Encoder.new(columns: Side) -> Encoder {
  words = columns.ceil_div(64)
  Encoder {
    columns,
    above: List.filled(64 * words, u8(0)),
    changes: List.filled(64 * (words + 1), u8(0)),
    uneven: List.filled(words, Uneven { first_column: 0, bits: 0 }),
    ends: List.filled(64 * words + 4, 0),
    out: List.filled(columns + columns / 8 + 16, u8(0)),
  }
}

// Unless the stripe is the picture's first, give the row above it before any other.
pub fn Encoder.begin_below(edit self, row: [u8]) { @above[..@columns].copy_from(row[..@columns]) }

// A row has indexes into the palette. It's padded to a multiple of 64, with anything.
pub simd fn Encoder.add_row(edit self, row: [u8]) {
  require row.size >= @above.size

  simd512.enable()

  edit above = @above[..]
  edit changes = @changes[64..][..above.size]
  for x in 0..above.size { (changes[x], above[x]) = (row[x] -% above[x], row[x]) }

  // This keeps the first column from seeming to end a run.
  @changes[63] = @changes[64]
  @add_runs(@list_ends(@find_uneven_words()))
}

// Where runs end is too hard to predict, so these two steps take few branches. Each returns a
// count.
inline fn Encoder.find_uneven_words(edit self) -> Size {
  edit uneven = @uneven[..]
  var count = 0, x = 0
  while x < @columns {
    pixels = @changes[x + 63..][..65]
    bits = bitmask_x64(k => pixels[k] != pixels[k + 1])
    uneven[count] = Uneven { first_column: x, bits }
    count += Int(bits != 0)
    x += 64
  }

  count
}

inline fn Encoder.list_ends(edit self, words: Size) -> Size {
  edit ends = @ends[..]
  var count = 0
  for word in @uneven[..words] {
    var left = word.bits, at = count
    count += left.count_ones()
    while at < count {
      edit four = ends[at..][..4]
      for k in 0..4 {
        four[k] = word.first_column + masks.first_set_bit(left)
        left = masks.clear_first_set_bit(left)
      }

      at += 4
    }
  }

  // The last word may have some in the padding.
  while count > 0 and ends[count - 1] >= @columns { count -= 1 }
  ends[count] = @columns
  count + 1
}

inline fn Encoder.add_runs(edit self, count: Size) {
  changes = @changes[64..][..@columns]
  edit out = @out[..]
  first = @stripe.tail.then(symbol_code(filter_up))
  var row = RowWriter { bits: first.bits, size: first.size, low: filter_up, high: filter_up }
  var x = 0
  for end in @ends[..count] {
    byte = changes[x]
    while x < end {
      length = min(end - x, longest_run)
      row.put_run(byte, length, edit out)
      x += length
    }
  }

  @stripe.bytes.extend(out[..row.written])
  @stripe.tail = Code { bits: row.bits, size: row.size }
  @stripe.sums = @stripe.sums.then(Sums { low: row.low, high: row.high, count: @columns + 1 })
}

// `bits` has the `size` that come after the bytes that are written. `low` and `high` are as in
// Sums.
data RowWriter { bits: u64, size: Int, written: Size = 0, low: Int, high: Int }

inline fn RowWriter.put_run(edit self, byte: u8, count: Int, edit out: [u8]) {
  shape = run_shapes[2 * count + Int(byte >= 144)]

  // A code has at most 27 bits, and fewer than 17 are waiting, so the shift loses none.
  @bits |= ((u64(byte_codes[byte]) * shape.copies) | shape.rest) <<% @size
  @size += shape.size
  out.store_le64(@written, @bits)
  @written += @size >> 3
  @bits >>= @size & ~7
  @size &= 7

  @high += count * @low + Int(shape.triangle) * byte
  @low += count * byte
  if @high >= 1 << 60 {
    (@low, @high) = (@low % adler_modulus, @high % adler_modulus)
  }
}

pub fn Encoder.finish(edit self) -> CompressedRows {
  @stripe.bytes.shrink_to_fit()
  replace(edit @stripe, CompressedRows {})
}

// Returns the size of the file that `write` gives.
pub fn file_size(palette: [Color], stripes: [CompressedRows]) -> Size {
  signature.size + 4 * 12 + 13 + 3 * palette.size + stream_size(stripes)
}

// After zlib's header, this says that the block is the last, and that its codes are the fixed ones.
const stream_start = Code { bits: 0x03_0178, size: 19 }

fn stream_size(stripes: [CompressedRows]) -> Size {
  bits = stripes.sum(stripe => 8 * stripe.bytes.size + stripe.tail.size)
  (stream_start.size + bits + symbol_code(end_of_block).size).ceil_div(8) + 4
}

// Passes the file to `add` in pieces.
pub fn write<E>(
  extent: Extent,
  palette: [Color],
  stripes: [CompressedRows],
  add: fn([u8]) fails E,
) {
  require 1 <= palette.size <= 256

  var header = List<u8>()
  header.put_be32(u32(extent.columns))
  header.put_be32(u32(extent.rows))
  header.extend([8, 3, 0, 0, 0])  // Pixels are 8-bit indexes, and aren't interlaced.
  add(signature)
  add(chunk("IHDR", header))
  add(chunk("PLTE", palette.flat_map(color => copy color[..])))

  add(concat([u32(stream_size(stripes)).be_bytes(), "IDAT"]))
  var check = crc.crc32(0, "IDAT"), sums = Sums { low: 1 }
  var stream = Joiner {}
  stream.put(stream_start)
  for stripe in stripes {
    stream.put_bytes(stripe.bytes)
    stream.put(stripe.tail)
    sums = sums.then(stripe.sums)
    check = crc.crc32(check, stream.bytes)
    add(stream.bytes)
    stream.bytes.clear()
  }

  stream.put(symbol_code(end_of_block))
  stream.put(Code { bits: 0, size: (8 - stream.tail.size) % 8 })
  stream.bytes.put_be32(u32((sums.high << 16) | sums.low))
  add(concat([stream.bytes, crc.crc32(check, stream.bytes).be_bytes(), chunk("IEND", [])]))
}

fn chunk(name: Str, body: [u8]) -> List<u8> {
  check = crc.crc32(crc.crc32(0, name), body)
  concat([u32(body.size).be_bytes(), name, body, check.be_bytes()])
}

type Joiner { bytes: List<u8> = [], tail: Code = Code { bits: 0, size: 0 } }

fn Joiner.put(edit self, code: Code) {
  @tail = @tail.then(code)
  while @tail.size >= 8 {
    @bytes.push(u8.wrap(@tail.bits))
    @tail = Code { bits: @tail.bits >> 8, size: @tail.size - 8 }
  }
}

simd fn Joiner.put_bytes(edit self, more: [u8]) {
  if more.is_empty() { return }

  // Each byte after the first has the top of one of `more`, and the bottom of the next.
  shift = @tail.size & 7
  @put(Code { bits: more[0], size: 8 })
  start = @bytes.size
  @bytes.grow_by(more.size - 1, 0)
  edit out = @bytes[start..][..more.size - 1]
  for i in 0..out.size { out[i] = u8.wrap(more.load_le16(i) >> (8 - shift)) }
  @tail.bits = u64(more[more.size - 1]) >> (8 - shift)
}
