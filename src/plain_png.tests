// The plain PNG encoder, which goes a byte at a time. It shares nothing with the one that it
// checks.
import crc
import cursor/low_bits { Writer }
import ./grid { Extent }

const signature: [u8; 8] = [0x89, 'P', 'N', 'G', '\r', '\n', 0x1a, '\n']
const filter_up: u8 = 2

// `paint` is called for each row in turn, and sets its indexes into the palette. It's given the
// pixels of the row above, so it can leave a row that repeats alone.
pub fn plain_encode(extent: Extent, palette: [[u8; 3]], paint: fn(Int, edit [u8])) -> List<u8> {
  require 1 <= palette.size <= 256

  var header = List<u8>()
  header.put_be32(u32(extent.columns))
  header.put_be32(u32(extent.rows))
  header.extend([8, 3, 0, 0, 0])  // Pixels are 8-bit indexes, and aren't interlaced.

  var stream = Zlib(), row = List.filled(extent.columns, u8(0))
  var changes = List.filled(extent.columns, u8(0))
  for y in 0..extent.rows {
    changes.copy_from(row)
    paint(y, edit row)
    for x in 0..extent.columns { changes[x] = row[x] -% changes[x] }
    stream.add([filter_up])
    stream.add(changes)
  }

  var file = copy signature[..]
  add_chunk(edit file, "IHDR", header)
  add_chunk(edit file, "PLTE", palette.flat_map(color => copy color[..]))
  add_chunk(edit file, "IDAT", stream.finish())
  add_chunk(edit file, "IEND", [])
  file
}

fn add_chunk(edit file: List<u8>, name: Str, body: [u8]) {
  file.put_be32(u32(body.size))
  file.extend(name)
  file.extend(body)
  file.put_be32(crc.crc32(crc.crc32(0, name), body))
}

const adler_modulus = 65_521
const end_of_block = 256
const shortest_match = 3
const longest_match = 257  // The format allows 258, but as a special case.

// A zlib stream (RFC 1950) of one block, which uses DEFLATE's fixed codes (RFC 1951).
type Zlib { bits: Writer, adler_low: Int = 1, adler_high: Int = 0 }

fn Zlib.new() -> Zlib {
  var bits = Writer.append_to([0x78, 0x01])
  bits.put(0b011, 3)  // This is the last block, and its codes are the fixed ones.
  Zlib { bits }
}

fn Zlib.add(edit self, bytes: [u8]) {
  var at = 0
  while at < bytes.size {
    limit = min(at + 1 + longest_match, bytes.size)
    var end = at + 1
    while end < limit and bytes[end] == bytes[at] { end += 1 }
    @add_run(bytes[at], end - at)
    at = end
  }
}

fn Zlib.add_run(edit self, byte: u8, count: Int) {
  @adler_high = (@adler_high + count * @adler_low + count * (count + 1) / 2 * byte) % adler_modulus
  @adler_low = (@adler_low + count * byte) % adler_modulus

  if count > shortest_match {
    @put_symbol(byte)
    @repeat_last_byte(count - 1)
  } else {
    for _ in 0..count { @put_symbol(byte) }
  }
}

fn Zlib.repeat_last_byte(edit self, length: Int) {
  require shortest_match <= length <= longest_match

  excess = length - shortest_match
  extra_bits = max(excess.bit_width() - 3, 0)
  @put_symbol(end_of_block + 1 + 4 * extra_bits + (excess >> extra_bits))
  @bits.put(excess % (1 << extra_bits), extra_bits)
  @bits.put(0, 5)  // The distance is 1.
}

fn Zlib.put_symbol(edit self, symbol: Int) {
  (code, size) = match symbol {
    0..=143 => (0x30 + symbol, 8)
    144..=255 => (0x190 + symbol - 144, 9)
    256..=279 => (symbol - 256, 7)
    else => (0xc0 + symbol - 280, 8)
  }

  // Unlike every other field, a code goes highest bit first.
  @bits.put(u16(code).reverse_bits() >> (16 - size), size)
}

fn Zlib.finish(take self) -> List<u8> {
  @put_symbol(end_of_block)
  checksum = u32((@adler_high << 16) | @adler_low)
  var bytes = @bits.finish()
  bytes.put_be32(checksum)
  bytes
}
