// A whole level, which may be far too large to keep in memory.
//
// Whoever reads every row checks its samples too. So before any other complaint is made, the
// samples are checked first, and a level with several mistakes always gets the same message.
import cli
import cores
import ./grid { Cell, Extent, Grid }
import ./layer { Layer }
import ./level { Level }

// The floor, the ceiling, and perhaps the forbidden marks. They're all of one size.
pub type Terrain { layers: List<Layer> }

type Opened = in_place | decoded(Grid) | refused(layer.Error)

pub fn Terrain.open(floor: cli.File, ceiling: cli.File, forbidden: cli.File?) -> Terrain {
  var files: List<cli.File> = [floor, ceiling]
  if forbidden is some(file) { files.push(file) }

  // Text is slow to decode, so that's done for all the files at once.
  site = cores.fold(
    files,
    :in_order,
    Terrain { layers: [] },
    try_file,
    (edit site, take opened) => {
      file = files[site.layers.size]
      site.layers.push(match take opened {
        :in_place => Layer.open_in_place(file) else Layer.of(file.text(), layer.decode(file))
        :decoded(heights) => Layer.of(file.text(), heights)
        :refused(error) => {
          site.check_samples()
          fail error
        }
      })
    },
  )

  for each in site.layers {
    if each.layout.extent != site.extent() {
      site.check_samples()
      fail each.refusal("it's {each.layout.extent}, but the floor is {site.extent()}")
    }
  }

  site
}

fn try_file(file: cli.File) -> Opened {
  if Layer.open_in_place(file) is not none { return :in_place }
  :decoded(layer.decode(file) catch e { return :refused(e) })
}

pub fn Terrain.of(floor: Grid, ceiling: Grid, forbidden: Grid? = none) -> Terrain {
  var layers: List<Layer> = [Layer.of("floor", floor), Layer.of("ceiling", ceiling)]
  if forbidden is some(marks) { layers.push(Layer.of("forbidden", marks)) }
  Terrain { layers }
}

pub fn Terrain.floor(self) -> read Layer { @layers[0] }

pub fn Terrain.ceiling(self) -> read Layer { @layers[1] }

pub fn Terrain.forbidden(self) -> read Layer? { @layers.get(2) }

pub fn Terrain.extent(self) -> Extent { @floor().layout.extent }

pub fn Terrain.check_samples(self) {
  for each in @layers { each.check_samples() }
}

pub fn Terrain.check_unchanged(self) {
  for each in @layers { each.check_unchanged() }
}

pub fn Terrain.whole(self) -> Level {
  var grids = cores.map(@layers, each => each.window(Cell { x: 0, y: 0 }, @extent()))
  var place = Level { floor: grids.remove(0), ceiling: grids.remove(0) }
  if grids.pop() is some(marks) { place.forbid(marks) }
  place
}
