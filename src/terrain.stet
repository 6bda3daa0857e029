// A whole level, which may be far too large to keep in memory.
//
// Whoever reads every row checks its samples too. So before any other complaint is made, the
// samples are checked first, and a level with several mistakes always gets the same message.
import cli
import cores
import ./grid { Cell, Extent, Grid, Side }
import ./layer { Layer }
import ./level { Level, overhang }
import ./movement { Gap }

// The floor, the ceiling, and perhaps the forbidden marks. They're all of one size.
pub type Terrain { layers: List<Layer> }

type Opened = in_place | decoded(Grid) | refused(layer.Error)

pub fn Terrain.open(floor: cli.File, ceiling: cli.File, forbidden: cli.File?) -> Terrain {
  var files: List<cli.File> = [floor, ceiling]
  if forbidden is some(file) { files.push(file) }

  // Text is slow to decode, so that's done for all the files at once.
  site = cores.fold(
    files,
    :in_order,
    Terrain { layers: [] },
    try_file,
    (edit site, take opened) => {
      file = files[site.layers.size]
      site.layers.push(match take opened {
        :in_place => Layer.open_in_place(file) else Layer.of(file.text(), layer.decode(file))
        :decoded(heights) => Layer.of(file.text(), heights)
        :refused(error) => {
          site.check_samples()
          fail error
        }
      })
    },
  )

  for each in site.layers {
    if each.layout.extent != site.extent() {
      site.check_samples()
      fail each.refusal("it's {each.layout.extent}, but the floor is {site.extent()}")
    }
  }

  site
}

fn try_file(file: cli.File) -> Opened {
  if Layer.open_in_place(file) is not none { return :in_place }
  :decoded(layer.decode(file) catch e { return :refused(e) })
}

pub fn Terrain.of(floor: Grid, ceiling: Grid, forbidden: Grid? = none) -> Terrain {
  var layers: List<Layer> = [Layer.of("floor", floor), Layer.of("ceiling", ceiling)]
  if forbidden is some(marks) { layers.push(Layer.of("forbidden", marks)) }
  Terrain { layers }
}

pub fn Terrain.floor(self) -> read Layer { @layers[0] }

pub fn Terrain.ceiling(self) -> read Layer { @layers[1] }

pub fn Terrain.forbidden(self) -> read Layer? { @layers.get(2) }

pub fn Terrain.extent(self) -> Extent { @floor().layout.extent }

pub fn Terrain.check_samples(self) {
  for each in @layers { each.check_samples() }
}

pub fn Terrain.check_unchanged(self) {
  for each in @layers { each.check_unchanged() }
}

// Reads the heights under a body's footprints, all the way from one center to another. Returns
// none if one of them overhangs the level's edge.
fn Terrain.under(self, from: Cell, to: Cell, width: Side) -> Level? {
  northwest = Cell {
    x: min(from.x, to.x) - overhang(width),
    y: min(from.y, to.y) - overhang(width),
  }

  extent = Extent { columns: (to.x - from.x).abs() + width, rows: (to.y - from.y).abs() + width }
  southeast = Cell { x: northwest.x + extent.columns - 1, y: northwest.y + extent.rows - 1 }
  if not @extent().has(northwest) or not @extent().has(southeast) { return none }

  Level { floor: @floor().window(northwest, extent), ceiling: @ceiling().window(northwest, extent) }
}

pub fn Terrain.gap_at(self, center: Cell, width: Side) -> Gap {
  footprint = @under(center, center, width) else return movement.solid
  footprint.gap_at(Cell { x: overhang(width), y: overhang(width) }, width)
}

// A path is read in straight stretches of at most this many cells.
const longest_stretch = 2048

// Returns the gap at each cell of a path.
pub fn Terrain.gaps_along(self, path: [Cell], width: Side) -> List<Gap> {
  if @floor().reopened() is some(floor) and @ceiling().reopened() is some(ceiling) {
    own = Terrain { layers: [floor, ceiling] }
    return own.read_gaps(path, width)
  }

  @read_gaps(path, width)
}

fn Terrain.read_gaps(self, path: [Cell], width: Side) -> List<Gap> {
  var gaps = List<Gap>()
  while gaps.size < path.size {
    stretch = straight_start(path[gaps.size..].first_items(longest_stretch))
    (from, to) = (stretch[0], stretch[stretch.size - 1])
    var more = @under(from, to, width)?.gaps_in_line(width) else {
      gaps.append(stretch.map(cell => @gap_at(cell, width)))
      continue
    }

    if to.x < from.x or to.y < from.y { more.reverse() }
    gaps.append(more)
  }

  gaps
}

// Returns as much of the path as goes a cell at a time in one direction.
fn straight_start(path: [Cell]) -> [Cell] {
  if path.size < 2 { return path }

  way = path[0].direction_to(path[1]) else return path[..1]
  var size = 2
  while size < path.size and path[size] == path[size - 1].toward(way) { size += 1 }
  path[..size]
}
