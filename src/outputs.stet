// Saves the pictures and the masks. They can be made again, so they aren't synced.
import cores
import file_changes { SaveOptions }
import io
import parallel
import system { Disk }
import ./atlas { Maps }
import ./findings { Findings }
import ./grid { Cell }
import ./hazard { Hazard }
import ./inspection { Inspection }
import ./mask { Mask }
import ./pbm
import ./picture { Pictures }
import ./rectangle { Rectangle }
import ./relief { Relief }
import ./terrain { Terrain }

type Content = picture | fits | stands | reachable | hazard(Hazard)

const contents: List<Content> = [Content.picture, :fits, :stands, :reachable].list()
  + Hazard.all.map(kind => Content.hazard(kind))

fn Content.file_name(self, character: Str) -> Text { "{character}.{@suffix()}" }

fn Content.suffix(self) -> Text {
  match self {
    :picture => "png"
    :fits => "fits.pbm"
    :stands => "stands.pbm"
    :reachable => "reachable.pbm"
    :hazard(kind) => "{kind.name}.pbm"
  }
}

// All that's to be saved. It has a name, maps and a picture for each character.
pub type Outputs { names: List<Text>, maps: List<Maps>, pictures: Pictures }

// This reads the floor again.
pub fn Outputs.draw(
  site: Terrain,
  shape: Relief,
  starts: [Cell],
  within: Rectangle,
  take inspections: List<Inspection>,
  results: [Findings],
) -> Outputs {
  maps = into_maps(inspections)
  pictures = picture.draw(site, shape, starts, within, maps, results)
  Outputs { names: results.map(found => found.character), maps, pictures }
}

pub fn Outputs.would_replace(self, folder: Path, file: Path) -> Bool {
  for character in @names {
    for content in contents {
      if io.is_same_file("{folder}/{content.file_name(character)}", file) { return true }
    }
  }

  false
}

pub fn Outputs.save_in(self, folder: Path) {
  io.make_folders(folder, durable: false)
  _ = cores.map(List.filled_by(@names.size * contents.size, i => i), i => {
    (number, content) = (i % @names.size, contents[i / @names.size])
    maps = @maps[number]
    name = content.file_name(@names[number])
    match content {
      :picture =>
        save(folder, name, @pictures.file_size(number), add => @pictures.write(number, add))
      :fits => save_mask(folder, name, maps.fits)
      :stands => save_mask(folder, name, maps.fits, maps.crouches)
      :reachable => save_mask(folder, name, maps.reachable)
      :hazard(kind) => save_mask(folder, name, maps.hazards[Int(kind)])
    }
  })
}

// The pictures can then have the memory that the moves took.
fn into_maps(take inspections: List<Inspection>) -> List<Maps> {
  var slots = List<Inspection?>()
  for inspection in take inspections { slots.push(inspection) }
  parallel.map_parts(edit slots, List.filled_by(slots.size + 1, i => i), (_, edit own) => {
    inspection = own[0].take() else panic("each is taken once")
    inspection.atlas.maps()
  })
}

fn save_mask(folder: Path, name: Str, cells: Mask, holes: read Mask? = none) {
  save(folder, name, pbm.file_size(cells.extent), add => pbm.encode(cells, holes, add))
}

// Replaces a file all at once, as `io.save_with` does. It's faster, because the file's room is
// reserved first, and then long stretches of zeros needn't be written.
fn save(folder: Path, name: Str, size: Size, fill: fn(fn([u8]) fails io.Error) fails io.Error) {
  place = io.Folder.open_to_edit(folder)
  file_changes.with_uncommitted_file_in(place, name, SaveOptions { mode: 0o666 }, draft => {
    if Disk.reserve(draft.file, 0, size) is :failed(_)
        and Disk.resize(draft.file, size) is :failed(reason) {
      fail place.error(name, reason)
    }

    var at = 0
    fill(piece => {
      each_used_part(piece, (offset, part) => {
        if Disk.write_at(draft.file, at + offset, part) is :failed(reason) {
          fail place.error(name, reason)
        }
      })

      at += piece.size
    })

    if at != size { panic("a file is the size that was reserved") }
    draft.commit_unsynced()
  })
}

// Leaving out less than this isn't worth another call.
const least_gap = 1 << 15

// Visits what's between the long stretches of zeros, with where each part begins.
fn each_used_part<E>(bytes: [u8], visit: fn(Size, [u8]) fails E) {
  var start = 0
  for at in 0..bytes.size by least_gap {
    end = min(at + least_gap, bytes.size)
    if not is_all_zero(bytes[at..end]) { continue }
    if start < at { visit(start, bytes[start..at]) }
    start = end
  }

  if start < bytes.size { visit(start, bytes[start..]) }
}

simd fn is_all_zero(bytes: [u8]) -> Bool {
  for some_bytes in bytes.chunks(2048) {
    var bits: u8 = 0
    for byte in some_bytes { bits |= byte }
    if bits != 0 { return false }
  }

  true
}
