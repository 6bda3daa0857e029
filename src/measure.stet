// Measures the gaps along trails, from the level's own heights.
//
// Each row of a footprint takes a call to read it, and that's most of the cost. Trails often run
// close together, so their straight stretches are grouped, and each group is read at once.
import cores
import ./grid { Cell, Direction, Extent, Side }
import ./level { Level, footprint, gap_in_part }
import ./movement { Gap }
import ./rectangle { Rectangle }
import ./terrain { Terrain }
import ./trail { Stride, Trail, begins_at_its_start, goes_straight, length }

// A trail, and the width of the body that follows it.
pub data Walk { trail: read Trail, width: Side }

// No stretch crosses a multiple of these, so a group is small enough to stay in the cache.
const sector = Extent { columns: 2048, rows: 256 }

// A call takes about as long as reading this many more cells would.
const call_cost = 256

const jobs_wanted = 32

fn cost_to_read(frame: Rectangle) -> Int { frame.rows() * (frame.columns() + call_cost) }

// Some cells of a walk, which begin at its cell number `first`. `frame` has all their footprints.
type Stretch { walk: Size, first: Size, from: Cell, to: Cell, width: Side, frame: Rectangle }
  claim @from.x == @to.x or @from.y == @to.y
  claim @frame.northwest.x == min(@from.x, @to.x) - (@width - 1) / 2
  claim @frame.northwest.y == min(@from.y, @to.y) - (@width - 1) / 2
  claim @frame.southeast.x == max(@from.x, @to.x) + @width / 2
  claim @frame.southeast.y == max(@from.y, @to.y) + @width / 2

fn Stretch.new(walk: Size, first: Size, from: Cell, to: Cell, width: Side) -> Stretch {
  require from.x == to.x or from.y == to.y

  Stretch { walk, first, from, to, width, frame: footprint(from, width).hull(footprint(to, width)) }
}

spec fn Stretch.size(self) -> Int { (@to.x - @from.x).abs() + (@to.y - @from.y).abs() + 1 }

spec fn Stretch.position(self, i: Int) -> (Int, Int) {
  (approach(@from.x, @to.x, i), approach(@from.y, @to.y, i))
}

spec fn approach(from: Int, to: Int, steps: Int) -> Int {
  if from < to { from + steps } else if from > to { from - steps } else { from }
}

spec fn Stretch.is_part_of(self, walks: [Walk]) -> Bool {
  opaque

  @walk < walks.size and @width == walks[@walk].width and every n in @first..@first + @size() {
    walks[@walk].trail.position(n) == @position(n - @first)
  }
}

spec fn Stretch.has_gaps(self, place: Level, gaps: [Gap]) -> Bool {
  opaque

  gaps.size == @size()
    and every i, gap in gaps { gap == place.gap(@position(i).0, @position(i).1, @width) }
}

// Stretches that may share a group are next to each other in this order.
fn Stretch.family(self) -> (Int, Int, Bool) {
  (@from.y / sector.rows, @from.x / sector.columns, @from.x != @to.x)
}

data Group { frame: Rectangle, stretches: List<Stretch> }

spec fn Group.is_part_of(self, walks: [Walk]) -> Bool {
  every each in @stretches { each.is_part_of(walks) }
}

// Each gap is the level's own at that cell of the trail, or else solid, which allows no move.
pub spec fn are_gaps_of(place: Level, trail: Trail, width: Side, gaps: [Gap]) -> Bool {
  every i, gap in gaps {
    gap == movement.solid or gap == place.gap(trail.position(i).0, trail.position(i).1, width)
  }
}

spec fn are_all_gaps_of(place: Level, walks: [Walk], gaps: [List<Gap>]) -> Bool {
  gaps.size == walks.size
    and every n, walk in walks { are_gaps_of(place, walk.trail, walk.width, gaps[n]) }
}

// Each cell of a walk takes memory, so walks that are measured together have no more than this
// many.
pub const most_cells = 1 << 23

// Returns the gap at each cell of each walk. Where the body overhangs the level's edge, that whole
// stretch is called solid.
pub fn gaps_along(site: Terrain, walks: [Walk]) -> List<List<Gap>> {
  require walks.size == 1 or walks.sum(walk => walk.trail.cell_count()) <= most_cells
  claim every place: Level {
    if succeeds and site.holds(place) { are_all_gaps_of(place, walks, result) }
  }

  var stretches = List<Stretch>()
  for number in 0..walks.size { cut(walks, number, edit stretches) }
  extent = site.extent()
  stretches.retain(each => each.frame.is_in(extent))

  groups = grouped(stretches)
  jobs = groups.chunks(max(groups.size.ceil_div(jobs_wanted), 1)).list()
  measured = cores.map(jobs, job => measure_apart(site, job))
  prove every group in groups { group.is_part_of(walks) }
  prove every job in jobs {
    every group in job { group.is_part_of(walks) }
  }

  prove every place: Level {
    if site.holds(place) { are_right(place, walks, measured) }
  } by {
    jobs_add_up(place, walks, jobs, measured)
  }

  joined(walks, measured)
}

// A stretch, and the gap at each of its cells.
data Measured { stretch: Stretch, gaps: List<Gap> }

fn joined(walks: [Walk], jobs: [List<Measured>]) -> List<List<Gap>> {
  claim every place: Level {
    if are_right(place, walks, jobs) { are_all_gaps_of(place, walks, result) }
  }

  var gaps = walks.map(walk => List.filled(walk.trail.cell_count(), movement.solid))
  for job in jobs {
    invariant every place: Level {
      if are_right(place, walks, jobs) { are_all_gaps_of(place, walks, gaps) }
    }

    for each in job {
      invariant every place: Level {
        if are_right(place, walks, jobs) { are_all_gaps_of(place, walks, gaps) }
      }

      gaps[each.stretch.walk][each.stretch.first..][..each.gaps.size].copy_from(each.gaps)
    }
  }

  gaps
}

spec fn are_right(place: Level, walks: [Walk], jobs: [List<Measured>]) -> Bool {
  every job in jobs {
    every each in job {
      each.stretch.is_part_of(walks) and each.stretch.has_gaps(place, each.gaps)
    }
  }
}

fn cut(walks: [Walk], number: Size, edit stretches: List<Stretch>) {
  proved require every each in stretches { each.is_part_of(walks) }
  claim every each in stretches { each.is_part_of(walks) }

  walk = walks[number]
  var cell = walk.trail.start, first = 1
  proof begins_at_its_start(walk.trail)
  stretches.push(Stretch(number, 0, cell, cell, walk.width))
  for i, Stride { direction, cells, is_leap: _ } in walk.trail.strides {
    invariant every each in stretches { each.is_part_of(walks) }
    invariant first == 1 + length(walk.trail.strides[..i])
    invariant (cell.x, cell.y) == walk.trail.position(first - 1)

    proof goes_straight(walk.trail, i)
    var left = cells
    while left > 0 {
      invariant every each in stretches { each.is_part_of(walks) }
      invariant left <= cells and first == 1 + length(walk.trail.strides[..i]) + cells - left
      invariant (cell.x, cell.y) == walk.trail.position(first - 1)

      from = cell.toward(direction)
      count = min(left, match direction {
        :north => from.y.floor_mod(sector.rows) + 1
        :east => sector.columns - from.x.floor_mod(sector.columns)
        :south => sector.rows - from.y.floor_mod(sector.rows)
        :west => from.x.floor_mod(sector.columns) + 1
      })

      cell = cell.toward(direction, count)
      stretches.push(Stretch(number, first, from, cell, walk.width))
      (first, left) = (first + count, left - count)
    }
  }
}

fn grouped(take stretches: List<Stretch>) -> List<Group> {
  claim every group in result {
    every each in group.stretches { (old stretches).has(each) }
  }

  stretches.sort_by(
    each => (each.family(), if each.from.x != each.to.x { each.from.y } else { each.from.x })
  )

  var groups = List<Group>()
  for each in stretches {
    if edit groups.last() is some(last)
        and last.stretches[0].family() == each.family()
        and cost_to_read(last.frame.hull(each.frame))
          <= cost_to_read(last.frame) + cost_to_read(each.frame) {
      last.frame = last.frame.hull(each.frame)
      last.stretches.push(each)
    } else {
      groups.push(Group { frame: each.frame, stretches: [each] })
    }
  }

  groups
}

// Measures through handles of its own, if it can get them.
fn measure_apart(site: Terrain, groups: [Group]) -> List<Measured> {
  claim every place: Level {
    if succeeds and site.holds(place) { are_from(place, groups, result) }
  }

  if site.reopened() is some(own) { measure(own, groups) } else { measure(site, groups) }
}

spec fn are_from(place: Level, groups: [Group], found: [Measured]) -> Bool {
  every each in found {
    groups.any(group => group.stretches.has(each.stretch))
      and each.stretch.has_gaps(place, each.gaps)
  }
}

fn measure(site: Terrain, groups: [Group]) -> List<Measured> {
  claim every place: Level {
    if succeeds and site.holds(place) { are_from(place, groups, result) }
  }

  var found = List<Measured>()
  for group in groups {
    invariant every place: Level {
      if site.holds(place) { are_from(place, groups, found) }
    }

    part = site.window(group.frame)
    for stretch in group.stretches {
      invariant every place: Level {
        if site.holds(place) { are_from(place, groups, found) }
      }

      found.push(Measured { stretch, gaps: stretch.gaps_in(part, group.frame.northwest) })
    }
  }

  found
}

// `part` is a rectangle of the level, which begins at `origin`.
fn Stretch.gaps_in(self, part: Level, origin: Cell) -> List<Gap> {
  claim every place: Level {
    if place.has_part(origin, part) { @has_gaps(place, result) }
  }

  corner = Cell { x: @frame.northwest.x - origin.x, y: @frame.northwest.y - origin.y }
  var gaps = part.gaps_in_line(Rectangle.at(corner, @frame.extent()))
  spec direction = if @from.y != @to.y { Direction.south } else { Direction.east }
  prove every i in 0..gaps.size {
    every place: Level {
      if place.has_part(origin, part) {
        (west, north) = direction.ahead((@frame.northwest.x, @frame.northwest.y), i)
        gaps[i] == place.gap_from(west, north, @width)
      }
    }
  } by {
    (x, y) = direction.ahead((corner.x, corner.y), i)
    gap_in_part(place, origin, part, x, y, @width)
  }

  if @to.x < @from.x or @to.y < @from.y { gaps.reverse() }
  gaps
}

proof fn jobs_add_up(place: Level, walks: [Walk], jobs: [[Group]], measured: [List<Measured>]) {
  require measured.size == jobs.size
  require every job in jobs {
    every group in job { group.is_part_of(walks) }
  }

  require every i, job in jobs { are_from(place, job, measured[i]) }
  claim are_right(place, walks, measured)
}
