// A whole level, which may be far too large to keep in memory.
//
// Opening it doesn't check the samples of a file that's read in place, since the survey does that
// as it goes. But they're checked before any other complaint is made, so that a level with several
// mistakes is always refused for the first.
import cli
import cores
import ./grid { Cell, Direction, Extent, Grid, Side }
import ./layer { Layer }
import ./level { Level, footprint }
import ./movement { Gap }
import ./rectangle { Rectangle }

// The floor, the ceiling, and perhaps the forbidden marks. They're all of one size.
pub type Terrain { layers: List<Layer> }

type Opened = in_place | decoded(Grid) | refused(layer.Error)

pub fn Terrain.open(floor: cli.File, ceiling: cli.File, forbidden: cli.File?) -> Terrain {
  var files: List<cli.File> = [floor, ceiling]
  if forbidden is some(file) { files.push(file) }

  // Text is slow to decode, so that's done for all the files at once.
  site = cores.fold(
    files,
    :in_order,
    Terrain { layers: [] },
    try_file,
    (edit site, take opened) => {
      file = files[site.layers.size]
      site.layers.push(match take opened {
        :in_place => Layer.open_in_place(file.text(), file.path())
          else Layer.of(file.text(), layer.decode(file))
        :decoded(heights) => Layer.of(file.text(), heights)
        :refused(error) => {
          site.check_samples()
          fail error
        }
      })
    },
  )

  for each in site.layers {
    if each.layout.extent != site.extent() {
      site.check_samples()
      fail each.refusal("it's {each.layout.extent}, but the floor is {site.extent()}")
    }
  }

  site
}

fn try_file(file: cli.File) -> Opened {
  {
    if Layer.open_in_place(file.text(), file.path()) is not none { return :in_place }
    :decoded(layer.decode(file))
  } catch e {
    :refused(e)
  }
}

pub fn Terrain.of(floor: Grid, ceiling: Grid, forbidden: Grid? = none) -> Terrain {
  var layers: List<Layer> = [Layer.of("floor", floor), Layer.of("ceiling", ceiling)]
  if forbidden is some(marks) { layers.push(Layer.of("forbidden", marks)) }
  Terrain { layers }
}

pub fn Terrain.floor(self) -> read Layer { @layers[0] }

pub fn Terrain.ceiling(self) -> read Layer { @layers[1] }

pub fn Terrain.forbidden(self) -> read Layer? { @layers.get(2) }

pub fn Terrain.extent(self) -> Extent { @floor().layout.extent }

// Whether the floor and the ceiling have this level's heights.
pub spec fn Terrain.holds(self, place: Level) -> Bool {
  @layers.size >= 2 and @layers[0].holds(place.floor) and @layers[1].holds(place.ceiling)
}

pub fn Terrain.check_samples(self) {
  for each in @layers { each.check_samples() }
}

pub fn Terrain.check_unchanged(self) {
  for each in @layers { each.check_unchanged() }
}

// Call this when the same work has given two answers. Heights that are in memory can't explain
// that.
pub fn Terrain.refuse_if_rereadable(self) {
  @check_unchanged()
  names = @layers[..2].filter_map(each => if each.is_on_disk() { each.name } else { none })
  if not names.is_empty() {
    fail layer.Error {
      message: "{names.join(" or ")}: the heights changed while they were being read",
    }
  }
}

// Returns a floor and a ceiling that one core can read without contending with the others.
pub fn Terrain.reopened(self) -> Terrain? {
  Terrain { layers: [try @floor().reopened(), try @ceiling().reopened()] }
}

// Reads a rectangle of cells.
pub fn Terrain.window(self, part: Rectangle) -> Level {
  require part.is_in(@extent())
  claim never uses files except [files.read]
  claim if succeeds { result.extent() == part.extent() }
  claim every place: Level {
    if succeeds and @holds(place) { place.has_part(part.northwest, result) }
  }

  Level { floor: @floor().window(part), ceiling: @ceiling().window(part) }
}

// Returns the gap at a cell, and the one next to it in each direction.
pub fn Terrain.gaps_around(self, center: Cell, width: Side) -> (Gap, List<Gap>) {
  part = footprint(center, width + 2).overlap(Rectangle.whole(@extent()))
  (place, here) = (@window(part), part.local(center))
  neighbors = Direction.all.map(direction => {
    if place.extent().has(here.toward(direction)) {
      place.gap_at(here.toward(direction), width)
    } else {
      movement.solid
    }
  })

  (place.gap_at(here, width), neighbors)
}
