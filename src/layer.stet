// One of a level's grids. A binary file stays on the disk, and is read a piece at a time.
import cli
import io
import ./grid { Cell, Extent, Grid, Side }
import ./pgm { Layout }
import ./rectangle { Rectangle }

// The message begins with the file's name.
pub data Error { message: Text }

pub type Layer { pub readonly name: Text, pub readonly layout: Layout, source: Source }
  claim if @source is :on_disk(file, _, path) { file.name == path.display() }

// A file is kept with how it looked when it was opened.
type Source = on_disk(io.File, io.Stat, Path) | in_memory(List<u8>)

// A file with a longer header than this is read whole.
const header_bytes = 4096

// Short rows are read in pieces of about this many bytes.
const piece_size = 1 << 16

// Whether the layer has these heights. For a file, that means that everything read from it so far
// has agreed with them, since no proof can know that a file stays as it is.
pub spec fn Layer.holds(self, heights: Grid) -> Bool {
  heights.extent == @layout.extent
    and any contents: List<u8> { @layout.has_grid(contents, heights) and @has_bytes(contents) }
}

spec fn Layer.has_bytes(self, contents: [u8]) -> Bool {
  match @source {
    :in_memory(all) => all == contents
    :on_disk(file, _, _) => io.holds(file.name, contents)
  }
}

pub spec fn Layer.is_same_file(self, other: Layer) -> Bool {
  @layout == other.layout
    and @source is :on_disk(file, _, _)
    and other.source is :on_disk(same, _, _)
    and file.name == same.name
}

// Fails if the file's header or its size shows that it's damaged, since it may be too large to read
// whole. Returns none for any other file that can't be read in place, which is left to `decode`.
pub fn Layer.open_in_place(name: Str, path: Path) -> Layer? {
  {
    // Opening a pipe just to look at it could end the program that fills it.
    if io.stat(path)?.kind != :file { return none }

    file = io.open(path)
    stat = file.stat()
    head = try file.read_exact(0, min(stat.size, header_bytes))
    Layer { name, layout: try pgm.layout(head, stat.size), source: :on_disk(file, stat, path) }
  } catch e {
    match e {
      pgm.Error(reason) => fail Error { message: "{name}: {reason.message}" }
      io.Error(_) => none
    }
  }
}

// Cores that make many small reads through one handle spend most of their time contending for it.
// This returns the layer with a handle of its own, if the same file still has its name.
pub fn Layer.reopened(self) -> Layer? {
  claim if result is some(again) { again.is_same_file(self) }

  :on_disk(_, was, path) = @source else return none
  {
    file = io.open(path)
    if file.stat() != was { return none }
    Layer { name: @name, layout: @layout, source: :on_disk(file, was, path) }
  } catch _ {
    none
  }
}

pub fn decode(file: cli.File) -> Grid {
  bytes = io.read(file.path()) catch e { fail Error { message: "{e.unquoted()}" } }
  pgm.decode(bytes) catch e { fail Error { message: "{file.text()}: {e.message}" } }
}

pub fn Layer.of(name: Str, heights: Grid) -> Layer {
  claim result.holds(heights)

  var bytes = List<u8>()
  bytes.put_le16s(heights.samples, sample => sample.swap_bytes())
  layout = Layout { extent: heights.extent, maximum: u16.max_value(), start: 0 }
  Layer { name, layout, source: :in_memory(bytes) }
}

pub fn Layer.is_on_disk(self) -> Bool { @source is :on_disk(_, _, _) }

pub fn Layer.refusal(self, reason: Str) -> Error { Error { message: "{@name}: {reason}" } }

pub fn Layer.row_size(self) -> Size { @layout.extent.columns * @layout.sample_size() }

// Fills `bytes` with the samples from a cell on, as they're stored. It doesn't check them.
fn Layer.read(self, from: Cell, edit bytes: [u8]) {
  require from.x >= 0, from.y >= 0
  spec first = from.y * @layout.extent.columns + from.x
  claim every heights: Grid {
    if succeeds and @holds(heights) {
      every i in first..min(first + bytes.size / @layout.sample_size(), heights.samples.size) {
        @layout.has_sample(bytes, i - first, heights.samples[i])
      }
    }
  }

  at = @layout.start + from.y * @row_size() + from.x * @layout.sample_size()
  match @source {
    :in_memory(all) => bytes.copy_from(all[at..at + bytes.size])
    :on_disk(file, _, _) => {
      count = file.read_at(at, edit bytes) catch e { fail Error { message: "{e.unquoted()}" } }
      if count < bytes.size { fail @refusal(changed) }
    }
  }
}

// Reads and checks a whole row.
pub fn Layer.read_row(self, y: Size, edit bytes: [u8]) {
  require y < @layout.extent.rows, bytes.size == @row_size()
  claim every heights: Grid {
    if succeeds and @holds(heights) {
      @layout.has_row(bytes, heights, 0, y, heights.extent.columns)
    }
  }

  @read(Cell { x: 0, y }, edit bytes)
  @check(bytes)
}

pub fn Layer.check(self, bytes: [u8]) {
  @layout.check(bytes) catch e { fail @refusal(e.message) }
}

pub fn Layer.check_samples(self) {
  if @layout.is_capped() {
    @each_row(Rectangle.whole(@layout.extent), (_, bytes) => @check(bytes))
  }
}

const changed = "the file changed while it was being read"

pub fn Layer.check_unchanged(self) {
  :on_disk(file, opened, _) = @source else return
  now = file.stat() catch e { fail Error { message: "{e.unquoted()}" } }
  if now != opened { fail @refusal(changed) }
}

// Reading past this many bytes that aren't wanted costs less than another call.
const short_row = 2048

pub fn Layer.has_short_rows(self) -> Bool { @row_size() <= short_row }

// Visits each row of a rectangle with its number there, and its samples as they're stored.
pub fn Layer.each_row<E>(self, part: Rectangle, visit: fn(Int, [u8]) fails E | Error) {
  var rows = Reader(self, part)
  for y in 0..part.rows() {
    rows.seek(y)
    visit(y, rows.row(y))
  }
}

// Reads the rows of a rectangle, many at a time if they're short. `bytes` has those from `top` up
// to `bottom`, as far apart as they are in the file.
pub type Reader {
  pub readonly layer: read Layer,
  pub readonly part: Rectangle,
  rows_at_once: Side,
  top: Size = 0,
  bottom: Size = 0,
  bytes: List<u8>,
} where part.is_in(layer.layout.extent)

pub fn Reader.new(layer: read Layer, part: Rectangle) -> Reader {
  claim identical(result.layer, layer), result.part == part
  claim every heights: Grid { result.agrees(heights) }

  rows_at_once = if layer.has_short_rows() {
    min(piece_size / layer.row_size(), part.rows())
  } else {
    1
  }

  bytes = List.filled(layer.span(part.columns(), rows_at_once), u8(0))
  Reader { layer, part, rows_at_once, bytes }
}

// Returns how many bytes it is from a rectangle's start to its end.
fn Layer.span(self, columns: Side, rows: Side) -> Size {
  ((rows - 1) * @layout.extent.columns + columns) * @layout.sample_size()
}

// Whether the rows that it has are those of these heights.
pub spec fn Reader.agrees(self, heights: Grid) -> Bool {
  every y in @top..@bottom { @has_row(heights, y) }
}

pub spec fn Reader.has_row(self, heights: Grid, y: Int) -> Bool {
  every x in 0..@part.southeast.x - @part.northwest.x + 1 {
    heights.has(@part.northwest.x + x, @part.northwest.y + y)
      and @layer.layout.has_sample(
        @bytes,
        (y - @top) * @layer.layout.extent.columns + x,
        heights.at(@part.northwest.x + x, @part.northwest.y + y),
      )
  }
}

// Reads a row, unless it already has it.
pub fn Reader.seek(edit self, y: Size) {
  require y < @part.rows()
  claim every heights: Grid {
    if succeeds and @layer.holds(heights) and (old self).agrees(heights) {
      @agrees(heights) and @has_row(heights, y)
    }
  }

  if @top <= y < @bottom { return }

  (@top, @bottom) = (y, min(y + @rows_at_once, @part.rows()))
  @layer.read(
    @part.northwest.toward(:south, y),
    edit @bytes[..@layer.span(@part.columns(), @bottom - y)],
  )
}

pub inline fn Reader.row(self, y: Size) -> [u8] {
  require @top <= y < @bottom
  claim result.size == @part.columns() * @layer.layout.sample_size()
  claim every heights: Grid {
    if @has_row(heights, y) {
      @layer.layout.has_row(
        result,
        heights,
        @part.northwest.x,
        @part.northwest.y + y,
        @part.columns(),
      )
    }
  }

  layout = @layer.layout
  @bytes[(y - @top) * layout.extent.columns * layout.sample_size()..][..@part.columns()
    * layout.sample_size()]
}

// Reads a rectangle of cells.
pub fn Layer.window(self, part: Rectangle) -> Grid {
  claim if succeeds { result.extent == part.extent() }
  claim every heights: Grid {
    if succeeds and @holds(heights) { heights.has_part(part.northwest, result) }
  }

  (northwest, extent) = (part.northwest, part.extent())
  var samples = List.filled(extent.columns * extent.rows, u16(0))
  var rows = Reader(self, part)
  for y in 0..extent.rows {
    invariant every heights: Grid {
      if @holds(heights) {
        rows.agrees(heights) and heights.has_rows(northwest, extent.columns, y, samples)
      }
    }

    rows.seek(y)
    @unpack(rows.row(y), edit samples.chunk(y, extent.columns))
    prove every heights: Grid {
      if @holds(heights) { heights.has_rows(northwest, extent.columns, y + 1, samples) }
    }
  }

  Grid { extent, samples }
}

pub simd fn Layer.unpack(self, bytes: [u8], edit samples: [u16]) {
  @layout.unpack(bytes, edit samples)
}
