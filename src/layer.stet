// One of a level's grids. A binary file stays on the disk, and is read a piece at a time.
import cli
import io
import ./grid { Cell, Extent, Grid }
import ./pgm { Layout }

// The message begins with the file's name.
pub data Error { message: Text }

pub type Layer { pub readonly name: Text, pub readonly layout: Layout, source: Source }

// A file is kept with how it looked when it was opened.
type Source = on_disk(io.File, io.Stat, Path) | in_memory(List<u8>)

// A file with a longer header than this is read whole.
const header_bytes = 4096

// Short rows are read in pieces of about this many bytes.
const piece_size = 1 << 16

// Returns none unless the file is a binary one that can be read in place. `decode` then says why.
pub fn Layer.open_in_place(name: Str, path: Path) -> Layer? {
  {
    // Opening a pipe just to look at it could end the program that fills it.
    if io.stat(path)?.kind != :file { return none }

    file = io.open(path)
    stat = file.stat()
    head = try file.read_exact(0, min(stat.size, header_bytes))
    Layer { name, layout: try pgm.layout(head, stat.size), source: :on_disk(file, stat, path) }
  } catch _ {
    none
  }
}

// Cores that make many small reads through one handle spend most of their time contending for it.
// This returns the layer with a handle of its own, if the same file still has its name.
pub fn Layer.reopened(self) -> Layer? {
  :on_disk(_, was, path) = @source else return none
  again = try Layer.open_in_place(@name, path)
  if again.source is :on_disk(_, now, _) and now == was { again } else { none }
}

pub fn decode(file: cli.File) -> Grid {
  bytes = io.read(file.path()) catch e { fail Error { message: "{e.unquoted()}" } }
  pgm.decode(bytes) catch e { fail Error { message: "{file.text()}: {e.message}" } }
}

pub fn Layer.of(name: Str, heights: Grid) -> Layer {
  var bytes = List<u8>()
  bytes.put_le16s(heights.samples, sample => sample.swap_bytes())
  layout = Layout { extent: heights.extent, maximum: u16.max_value(), start: 0 }
  Layer { name, layout, source: :in_memory(bytes) }
}

pub fn Layer.is_on_disk(self) -> Bool { @source is :on_disk(_, _, _) }

pub fn Layer.refusal(self, reason: Str) -> Error { Error { message: "{@name}: {reason}" } }

pub fn Layer.row_size(self) -> Size { @layout.extent.columns * @layout.sample_size() }

// Fills `bytes` with the samples from a cell on, as they're stored. It doesn't check them.
pub fn Layer.read(self, from: Cell, edit bytes: [u8]) {
  at = @layout.start + from.y * @row_size() + from.x * @layout.sample_size()
  match @source {
    :in_memory(all) => bytes.copy_from(all[at..at + bytes.size])
    :on_disk(file, _, _) => {
      count = file.read_at(at, edit bytes) catch e { fail Error { message: "{e.unquoted()}" } }
      if count < bytes.size { fail @refusal(changed) }
    }
  }
}

pub fn Layer.check(self, bytes: [u8]) {
  @layout.check(bytes) catch e { fail @refusal(e.message) }
}

pub fn Layer.check_samples(self) {
  if @layout.is_capped() {
    @each_row(Cell { x: 0, y: 0 }, @layout.extent, (_, bytes) => @check(bytes))
  }
}

const changed = "the file changed while it was being read"

pub fn Layer.check_unchanged(self) {
  :on_disk(file, opened, _) = @source else return
  now = file.stat() catch e { fail Error { message: "{e.unquoted()}" } }
  if now != opened { fail @refusal(changed) }
}

// Reading past this many bytes that aren't wanted costs less than another call.
const short_row = 2048

pub fn Layer.has_short_rows(self) -> Bool { @row_size() <= short_row }

// Visits each row of a rectangle with its number there, and its samples as they're stored.
pub fn Layer.each_row<E>(
  self,
  northwest: Cell,
  extent: Extent,
  visit: fn(Int, [u8]) fails E | Error,
) {
  length = extent.columns * @layout.sample_size()
  rows_at_once = if @has_short_rows() { min(piece_size / @row_size(), extent.rows) } else { 1 }
  var bytes = List.filled((rows_at_once - 1) * @row_size() + length, u8(0))
  for top in 0..extent.rows by rows_at_once {
    rows = min(extent.rows - top, rows_at_once)
    @read(
      Cell { ..northwest, y: northwest.y + top },
      edit bytes[..(rows - 1) * @row_size() + length],
    )
    for y in 0..rows { visit(top + y, bytes[y * @row_size()..][..length]) }
  }
}

// Reads a rectangle of cells.
pub fn Layer.window(self, northwest: Cell, extent: Extent) -> Grid {
  var samples = List.filled(extent.columns * extent.rows, u16(0))
  @each_row(northwest, extent, (y, bytes) => @unpack(bytes, edit samples.chunk(y, extent.columns)))
  Grid { extent, samples }
}

pub simd fn Layer.unpack(self, bytes: [u8], edit samples: [u16]) {
  @layout.unpack(bytes, edit samples)
}
