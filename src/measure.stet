// Measures the gaps along trails, from the level's own heights.
//
// Each row of a footprint takes a call to read it, and that's most of the cost. Trails often run
// close together, so their straight stretches are grouped, and each group is read at once.
import cores
import ./grid { Cell, Extent, Side }
import ./level { overhang }
import ./movement { Gap }
import ./terrain { Terrain }
import ./wave { Stride, Trail }

// A trail, and the width of the body that follows it.
pub data Walk { trail: read Trail, width: Side }

// No stretch crosses a multiple of these, so a group is small enough to stay in the cache.
const sector = Extent { columns: 2048, rows: 256 }

// A call takes about as long as reading this many more cells would.
const call_cost = 256

const jobs_wanted = 32

// A rectangle, which doesn't include its east and south edges.
data Frame { west: Int, north: Int, east: Int, south: Int }

fn Frame.corner(self) -> Cell { Cell { x: @west, y: @north } }

fn Frame.extent(self) -> Extent { Extent { columns: @east - @west, rows: @south - @north } }

fn Frame.cost(self) -> Int { (@south - @north) * (@east - @west + call_cost) }

fn Frame.hull(self, other: Frame) -> Frame {
  Frame {
    west: min(@west, other.west),
    north: min(@north, other.north),
    east: max(@east, other.east),
    south: max(@south, other.south),
  }
}

// Some cells of a walk, which begin at its cell number `first`. `frame` has all their footprints.
data Stretch { walk: Size, first: Size, from: Cell, to: Cell, frame: Frame }

fn Stretch.new(walk: Size, first: Size, from: Cell, to: Cell, width: Side) -> Stretch {
  (west, north) = (min(from.x, to.x) - overhang(width), min(from.y, to.y) - overhang(width))
  (east, south) = (west + (to.x - from.x).abs() + width, north + (to.y - from.y).abs() + width)
  Stretch { walk, first, from, to, frame: Frame { west, north, east, south } }
}

// Stretches that may share a group are next to each other in this order.
fn Stretch.family(self) -> (Int, Int, Bool) {
  (@from.y / sector.rows, @from.x / sector.columns, @from.x != @to.x)
}

data Group { frame: Frame, stretches: List<Stretch> }

// Returns the gap at each cell of each walk. Where the body overhangs the level's edge, that whole
// stretch is called solid.
pub fn gaps_along(site: Terrain, walks: [Walk]) -> List<List<Gap>> {
  var gaps = walks.map(walk => List.filled(walk.trail.cell_count(), movement.solid))
  var stretches = List<Stretch>()
  for number, walk in walks { cut(number, walk, edit stretches) }
  stretches.retain(each => site.has(each.frame.corner(), each.frame.extent()))

  groups = grouped(stretches)
  jobs = groups.chunks(max(groups.size.ceil_div(jobs_wanted), 1)).list()
  measured = cores.map(jobs, job => {
    if site.reopened() is some(own) { measure(own, job) } else { measure(site, job) }
  })

  for found in measured {
    for (stretch, more) in found {
      gaps[stretch.walk][stretch.first..][..more.size].copy_from(more)
    }
  }

  gaps
}

fn cut(number: Size, walk: Walk, edit stretches: List<Stretch>) {
  var cell = walk.trail.start, first = 1
  stretches.push(Stretch(number, 0, cell, cell, walk.width))
  for Stride { way, cells } in walk.trail.strides {
    var left = cells
    while left > 0 {
      from = cell.toward(way)
      count = min(left, match way {
        :north => from.y.floor_mod(sector.rows) + 1
        :east => sector.columns - from.x.floor_mod(sector.columns)
        :south => sector.rows - from.y.floor_mod(sector.rows)
        :west => from.x.floor_mod(sector.columns) + 1
      })

      cell = Cell { x: cell.x + count * way.dx, y: cell.y + count * way.dy }
      stretches.push(Stretch(number, first, from, cell, walk.width))
      (first, left) = (first + count, left - count)
    }
  }
}

fn grouped(take stretches: List<Stretch>) -> List<Group> {
  stretches.sort_by(
    each => (each.family(), if each.from.x != each.to.x { each.from.y } else { each.from.x })
  )

  var groups = List<Group>()
  for each in stretches {
    if edit groups.last() is some(last)
        and last.stretches[0].family() == each.family()
        and last.frame.hull(each.frame).cost() <= last.frame.cost() + each.frame.cost() {
      last.frame = last.frame.hull(each.frame)
      last.stretches.push(each)
    } else {
      groups.push(Group { frame: each.frame, stretches: [each] })
    }
  }

  groups
}

fn measure(site: Terrain, groups: [Group]) -> List<(Stretch, List<Gap>)> {
  var found = List<(Stretch, List<Gap>)>()
  for group in groups {
    place = site.window(group.frame.corner(), group.frame.extent())
    for each in group.stretches {
      corner = Cell {
        x: each.frame.west - group.frame.west,
        y: each.frame.north - group.frame.north,
      }

      var gaps = place.gaps_in_line(corner, each.frame.extent())
      if each.to.x < each.from.x or each.to.y < each.from.y { gaps.reverse() }
      found.push((each, gaps))
    }
  }

  found
}
