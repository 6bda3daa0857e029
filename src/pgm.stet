// Reads a Netpbm gray map, either text (P2) or binary (P5). Samples are taken as they are, and
// aren't scaled by the file's maximum, so an 8-bit floor can go with a 16-bit ceiling.
must not panic

import ./grid { Extent, Grid, Side }

pub table Error | message: Str {
  not_pgm       | "expected a PGM file, which starts with P2 or P5"
  bad_start     | "a blank or a comment must follow P2 or P5"
  bad_size      | "the width and height have to be whole numbers from 1 up"
  bad_maximum   | "the maximum value has to be from 1 to 65535"
  no_blank      | "a blank must follow the maximum value"
  bad_sample    | "a sample isn't a whole number from 0 to the file's maximum value"
  too_short     | "the file has fewer samples than its header says"
  too_long      | "the file has more samples than its header says"
}

const blanks = ascii_set_where(c => c == ' ' or 9 <= c <= 13)
const digits = ascii_set("0123456789")

// A binary file's samples begin at the byte `start`, and go row by row from the north.
pub data Layout { extent: Extent, maximum: u16, start: Size }

pub fn Layout.sample_size(self) -> Int {
  claim 1 <= result <= 2

  if @maximum > 255 { 2 } else { 1 }
}

// Returns the layout of a binary file from its first bytes, or fails as `decode` would if its
// header or its size is wrong. Returns none for a text file, or if those bytes don't hold the whole
// header.
pub fn layout(head: [u8], file_size: Size) -> Layout? {
  if head.size < 2 or head.starts_with("P2") { return none }

  var tokens = Tokens { rest: head.strip_prefix("P5") else fail Error.not_pgm }
  (extent, maximum) = tokens.header(is_text: false) catch e {
    if tokens.rest.is_empty() { return none }
    fail e
  }

  if tokens.rest.is_empty() { return none }
  header_size = head.size - tokens.rest.size
  rest_size = try Size.of(file_size - header_size)
  check_binary_size(sample_count(extent, rest_size), maximum, rest_size)
  Layout { extent, maximum, start: try Size.of(header_size + 1) }
}

// Whether the samples can be too large, since the maximum is less than their bytes can hold.
pub fn Layout.is_capped(self) -> Bool { @maximum is not 255 | 65_535 }

// Checks some of the file's samples.
pub simd fn Layout.check(self, bytes: [u8]) {
  claim succeeds == @are_at_most(bytes, bytes.size / @sample_size(), @maximum)

  if not @is_capped() { return }

  var most: u16 = 0
  if @sample_size() == 2 {
    for i in 0..bytes.size / 2 { most = max(most, bytes.load_be16(2 * i)) }
  } else {
    var most_byte: u8 = 0
    for byte in bytes { most_byte = max(most_byte, byte) }
    most = most_byte
  }

  if most > @maximum { fail Error.bad_sample }
}

spec fn Layout.are_at_most(self, bytes: [u8], count: Int, limit: Int) -> Bool {
  every i in 0..count { @sample(bytes, i) is some(height) and height <= limit }
}

// One of a file's samples. If it has two bytes, the high one comes first.
spec fn Layout.sample(self, bytes: [u8], i: Int) -> Int? {
  if @maximum > 255 {
    if 0 <= i < bytes.size / 2 { 256 * Int(bytes[2 * i]) + bytes[2 * i + 1] } else { none }
  } else {
    if 0 <= i < bytes.size { Int(bytes[i]) } else { none }
  }
}

pub spec fn Layout.has_sample(self, bytes: [u8], i: Int, height: Int) -> Bool {
  @sample(bytes, i) == height
}

// Whether these bytes begin with some cells of a grid's row.
pub spec fn Layout.has_row(
  self,
  bytes: [u8],
  heights: Grid,
  west: Int,
  y: Int,
  columns: Int,
) -> Bool {
  every x in west..west + columns {
    heights.has(x, y) and @has_sample(bytes, x - west, heights.at(x, y))
  }
}

// Whether a whole file has these heights.
pub spec fn Layout.has_grid(self, file: [u8], heights: Grid) -> Bool {
  @start <= file.size
    and every i, height in heights.samples { @has_sample(file[@start..], i, height) }
}

// Converts some of the file's samples.
pub inline fn Layout.unpack(self, bytes: [u8], edit samples: [u16]) {
  require samples.size * @sample_size() <= bytes.size
  claim every i in 0..samples.size { @has_sample(bytes, i, samples[i]) }

  if @sample_size() == 2 {
    for i in 0..samples.size { samples[i] = bytes.load_be16(2 * i) }
  } else {
    for i in 0..samples.size { samples[i] = bytes[i] }
  }
}

pub fn decode(file: [u8]) -> Grid {
  is_text = file.starts_with("P2")
  if not is_text and not file.starts_with("P5") { fail Error.not_pgm }

  var tokens = Tokens { rest: file[2..] }
  (extent, maximum) = tokens.header(is_text)
  count = sample_count(extent, tokens.rest.size)
  samples = if is_text { tokens.text_samples(count) } else { tokens.binary_samples(count, maximum) }
  if largest(samples) > maximum { fail Error.bad_sample }
  Grid { extent, samples }
}

// `size` bytes follow the header. Every sample takes at least one, so a false header can't make us
// allocate much.
fn sample_count(extent: Extent, size: Size) -> Size {
  claim if succeeds { result == extent.columns * extent.rows }

  count = extent.columns.checked_mul(extent.rows) else fail Error.too_short
  if count >= size { fail Error.too_short }
  count
}

type Tokens { rest: [u8] }

fn Tokens.skip_blanks_and_comments(edit self) {
  var is_in_comment = false, skipped: Size = 0
  while skipped < @rest.size {
    byte = @rest[skipped]
    is_in_comment = byte == '#' or (is_in_comment and byte is not '\n' | '\r')
    if not is_in_comment and not blanks.has(byte) { break }
    skipped += 1
  }

  @rest = @rest[skipped..]
}

// Whether a field can end here.
fn Tokens.is_at_break(self) -> Bool { @rest.is_empty() or blanks.has(@rest[0]) or @rest[0] == '#' }

fn Tokens.leading_digits(edit self) -> Int? {
  @skip_blanks_and_comments()
  end = @rest.skip(0, digits)
  number = @rest[..end].to_int()
  @rest = @rest[end..]
  number
}

fn Tokens.number(edit self) -> Int? {
  number = @leading_digits()
  if @is_at_break() { number } else { none }
}

fn Tokens.side(edit self) -> Side? { Side.of(try @number()) }

fn Tokens.sample(edit self) -> u16? { u16.of(try @number()) }

// Reads what follows the P2 or P5.
fn Tokens.header(edit self, is_text: Bool) -> (Extent, u16) {
  if not @is_at_break() { fail Error.bad_start }

  columns = @side() else fail Error.bad_size
  rows = @side() else fail Error.bad_size
  number = @leading_digits() else fail Error.bad_maximum
  maximum = u16.of(number) else fail Error.bad_maximum
  if maximum == 0 { fail Error.bad_maximum }

  // A binary file's samples may look like a comment.
  if not @is_at_break() or (not is_text and @rest.starts_with("#")) { fail Error.no_blank }
  (Extent { columns, rows }, maximum)
}

fn Tokens.text_samples(edit self, count: Size) -> List<u16> {
  claim if succeeds { result.size == count }

  var samples = List.filled(count, u16(0))
  for edit sample in samples {
    @skip_blanks_and_comments()
    if @rest.is_empty() { fail Error.too_short }
    sample = @sample() else fail Error.bad_sample
  }

  @skip_blanks_and_comments()
  if not @rest.is_empty() { fail Error.too_long }
  samples
}

// `size` bytes follow the header.
fn check_binary_size(count: Size, maximum: u16, size: Size) {
  claim if succeeds {
    size == 1 + if maximum > 255 { 2 * count } else { count }
  }

  // Exactly one blank follows the header, since a sample's bytes may look like more of them.
  expected_size = 1 + if maximum > 255 { 2 * count } else { count }
  if size < expected_size { fail Error.too_short }
  if size > expected_size { fail Error.too_long }
}

fn Tokens.binary_samples(self, count: Size, maximum: u16) -> List<u16> {
  claim if succeeds { result.size == count }

  check_binary_size(count, maximum, @rest.size)
  body = @rest[1..]
  if maximum > 255 { big_endian_samples(body) } else { body.map(byte => u16(byte)) }
}

simd fn big_endian_samples(body: [u8]) -> List<u16> {
  claim result.size == body.size / 2

  var samples = List.filled(body.size / 2, u16(0))
  for i in 0..samples.size { samples[i] = body.load_be16(2 * i) }
  samples
}

simd fn largest(samples: [u16]) -> u16 {
  var most: u16 = 0
  for sample in samples { most = max(most, sample) }
  most
}
