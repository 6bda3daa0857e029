// One of a level's grids. A binary file stays on the disk, and is read a piece at a time.
import cli
import io
import ./grid { Cell, Extent, Grid }
import ./pgm { Layout }

// The message begins with the file's name.
pub data Error { message: Text }

pub type Layer { pub readonly name: Text, pub readonly layout: Layout, source: Source }

// A file is kept with how it looked when it was opened.
type Source = on_disk(io.File, io.Stat, cli.File) | in_memory(List<u8>)

// A file with a longer header than this is read whole.
const header_bytes = 4096

// A file's samples are checked in pieces of about this many bytes.
const check_bytes = 1 << 18

// Returns none unless the file is a binary one that can be read in place. `decode` then says why.
pub fn Layer.open_in_place(file: cli.File) -> Layer? {
  {
    // Opening a pipe just to look at it could end the program that fills it.
    if io.stat(file.path())?.kind != :file { return none }

    opened = io.open(file.path())
    stat = opened.stat()
    head = try opened.read_exact(0, min(stat.size, header_bytes))
    Layer {
      name: file.text(),
      layout: try pgm.layout(head, stat.size),
      source: :on_disk(opened, stat, file),
    }
  } catch _ {
    none
  }
}

// Cores that make many small reads through one handle spend most of their time contending for it.
// This returns the layer with a handle of its own, if the same file still has its name.
pub fn Layer.reopened(self) -> Layer? {
  :on_disk(_, was, file) = @source else return none
  again = try Layer.open_in_place(file)
  if again.source is :on_disk(_, now, _) and now == was { again } else { none }
}

pub fn decode(file: cli.File) -> Grid {
  bytes = io.read(file.path()) catch e { fail Error { message: "{e.unquoted()}" } }
  pgm.decode(bytes) catch e { fail Error { message: "{file.text()}: {e.message}" } }
}

pub fn Layer.of(name: Str, heights: Grid) -> Layer {
  var bytes = List<u8>()
  bytes.put_le16s(heights.samples, sample => sample.swap_bytes())
  layout = Layout { extent: heights.extent, maximum: u16.max_value(), start: 0 }
  Layer { name, layout, source: :in_memory(bytes) }
}

pub fn Layer.refusal(self, reason: Str) -> Error { Error { message: "{@name}: {reason}" } }

pub fn Layer.row_size(self) -> Size { @layout.extent.columns * @layout.sample_size() }

// Fills `bytes` with the samples from a cell on, as they're stored. It doesn't check them.
pub fn Layer.read(self, from: Cell, edit bytes: [u8]) {
  at = @layout.start + from.y * @row_size() + from.x * @layout.sample_size()
  match @source {
    :in_memory(all) => bytes.copy_from(all[at..at + bytes.size])
    :on_disk(file, _, _) => {
      count = file.read_at(at, edit bytes) catch e { fail Error { message: "{e.unquoted()}" } }
      if count < bytes.size { fail @refusal(changed) }
    }
  }
}

pub fn Layer.check(self, bytes: [u8]) {
  @layout.check(bytes) catch e { fail @refusal(e.message) }
}

pub fn Layer.check_samples(self) {
  if not @layout.is_capped() { return }

  rows_at_once = min(check_bytes.ceil_div(@row_size()), @layout.extent.rows)
  var bytes = List.filled(rows_at_once * @row_size(), u8(0))
  for y in 0..@layout.extent.rows by rows_at_once {
    bytes.truncate((@layout.extent.rows - y) * @row_size())
    @read(Cell { x: 0, y }, edit bytes)
    @check(bytes)
  }
}

const changed = "the file changed while it was being read"

pub fn Layer.check_unchanged(self) {
  :on_disk(file, opened, _) = @source else return
  now = file.stat() catch e { fail Error { message: "{e.unquoted()}" } }
  if now != opened { fail @refusal(changed) }
}

// Reads a rectangle of cells.
pub fn Layer.window(self, northwest: Cell, extent: Extent) -> Grid {
  var samples = List.filled(extent.columns * extent.rows, u16(0))
  var bytes = List.filled(extent.columns * @layout.sample_size(), u8(0))
  for y in 0..extent.rows {
    @read(Cell { x: northwest.x, y: northwest.y + y }, edit bytes)
    @unpack(bytes, edit samples.chunk(y, extent.columns))
  }

  Grid { extent, samples }
}

pub simd fn Layer.unpack(self, bytes: [u8], edit samples: [u16]) {
  @layout.unpack(bytes, edit samples)
}
