import random
import ./grid { Direction }
import ./model { Model, World, search, touching }
import ./reach { Reach }
import ./worlds { leaping_world, maze_world, random_world, survey_of, transposed, with_leap }

// The plain search, a cell at a time. It has the move by which each cell was first entered.
type Search {
  arrivals: Map<Cell, Direction?>,
  queue: Deque<(Int, Int)>,
  fresh: Map<(Int, Int), List<Cell>>,
}

fn word_of(cell: Cell) -> (Int, Int) { (cell.x / 64, cell.y) }

fn Search.pour(edit self, cell: Cell, direction: Direction?) {
  if @arrivals.has(cell) { return }

  @arrivals[cell] = direction
  if not @fresh.has(word_of(cell)) { @queue.push_back(word_of(cell)) }
  @fresh.get_or_insert(word_of(cell), []).push(cell)
}

fn plain_search(can_move: fn(Cell, Direction) -> Bool, starts: [Cell]) -> Search {
  var found = Search { arrivals: Map(), queue: Deque(), fresh: Map() }
  for start in starts { found.pour(start, none) }
  while found.queue.pop_front() is some(word) {
    seeds = found.fresh.swap_remove(word) else panic("a queued word has fresh cells")
    var wet = copy seeds
    for direction in [Direction.east, Direction.west] {
      for seed in seeds {
        var cell = seed
        while can_move(cell, direction)
            and word_of(cell.toward(direction)) == word
            and not found.arrivals.has(cell.toward(direction)) {
          cell = cell.toward(direction)
          found.arrivals[cell] = direction
          wet.push(cell)
        }
      }
    }

    for direction in [Direction.north, Direction.south, Direction.east, Direction.west] {
      for cell in wet {
        if can_move(cell, direction) and word_of(cell.toward(direction)) != word {
          found.pour(cell.toward(direction), direction)
        }
      }
    }
  }

  found
}

fn Search.path_to(self, goal: Cell) -> List<Cell> {
  var path: List<Cell> = [goal]
  while (@arrivals.get(path[path.size - 1]) else panic("it was reached")) is some(direction) {
    path.push(path[path.size - 1].toward(direction.opposite()))
  }

  path.reversed()
}

test "every cell that's reached has a legal path from a start, which is the plain search's" (
  seed: Int,
) {
  world = random_world(seed)
  plain = Model(world)
  starts = world.starts.filter(start => plain.fits(start))
  goals = plain.reached_from(starts).keys()
  expected = plain_search((cell, direction) => plain.can_move(cell, cell.toward(direction)), starts)

  for i, trail in find(survey_of(world).moves, starts, goals) {
    path = trail.cells()
    expect world.starts.has(path[0]) and path.last() == goals[i]
    for j in 1..path.size { expect plain.can_move(path[j - 1], path[j]) }
    expect path == expected.path_to(goals[i])
  }
}

// Returns the fewest leaps that it takes to get to each cell.
fn fewest_leaps(
  starts: [Cell],
  can_move: fn(Cell, Cell) -> Bool,
  landings: fn(Cell) -> List<Cell>,
) -> Map<Cell, Int> {
  var counts = Map<Cell, Int>(), seeds = copy starts, leaps = 0
  while not seeds.is_empty() {
    walked =
      search(seeds, from => touching(from).filter(to => can_move(from, to) and not counts.has(to)))
    for cell in walked { counts[cell] = leaps }
    seeds = walked.keys().flat_map(landings).filter(to => not counts.has(to))
    leaps += 1
  }

  counts
}

test "a path has as few leaps as it can" (seed: Int) {
  world = leaping_world(seed)
  plain = Model(world)
  starts = world.starts.filter(start => plain.fits(start))
  counts =
    fewest_leaps(starts, (from, to) => plain.can_move(from, to), from => plain.landings(from))
  found = find(survey_of(world).moves, starts, counts.keys())
  expect found.map(trail => trail.strides.count(stride => stride.is_leap)) == counts.values()
}

test "every cell with a way back has a legal path to a start, with as few leaps as it can" (
  seed: Int,
) {
  world = leaping_world(seed)
  plain = Model(world)
  starts = world.starts.filter(start => plain.fits(start))
  counts = fewest_leaps(starts, (to, from) => plain.can_move(from, to), to => plain.takeoffs(to))
  cells = counts.keys()

  for i, trail in find_out(survey_of(world).moves, starts, cells) {
    (path, aloft) = (trail.cells(), trail.aloft())
    stops = List.filled_by(path.size, k => k).filter(k => not aloft[k]).map(k => path[k])
    expect stops[0] == cells[i] and stops.find_where(cell => starts.has(cell)) == stops.size - 1
    for k in 1..stops.size { expect plain.after(stops[k - 1]).has(stops[k]) }
    expect counts.get(cells[i]) == trail.strides.count(stride => stride.is_leap)
  }
}

// Returns the fewest leaps that it takes to get to each cell, and the fewest cells with that many.
fn least_costs(starts: [Cell], links: fn(Cell) -> List<Cell>) -> Map<Cell, (Int, Int)> {
  var costs = Map.of(starts, start => (start, (0, 0))), changed = Set.of(starts)
  while not changed.is_empty() {
    for from in replace(edit changed, Set()) {
      (leaps, cells) = costs.get(from) else panic("it was reached")
      for to in links(from) {
        length = (to.x - from.x).abs() + (to.y - from.y).abs()
        cost = (leaps + Int(length > 1), cells + length)
        if costs.get(to) is some(known) and known <= cost { continue }
        costs[to] = cost
        changed.add(to)
      }
    }
  }

  costs
}

// Checks the ways to and from all the cells that need a leap, and returns how many there are.
fn expect_direct_leaps(world: World) -> Int {
  (plain, legal) = (Model(world), survey_of(world).moves)
  starts = world.starts.filter(start => plain.fits(start))
  [Course.forward, Course.backward].sum(course => {
    costs = least_costs(starts, cell => plain.links(cell, course))
    goals = costs.filter_map((cell, cost) => if cost.0 > 0 { cell } else { none })
    for i, trail in find_along(legal, course, starts, goals) {
      expect costs.get(goals[i])
        == (trail.strides.count(stride => stride.is_leap), trail.cell_count() - 1)
      expect starts.has(trail.start) and trail.reversed().start == goals[i]
    }

    goals.size
  })
}

fn Model.links(self, cell: Cell, course: Course) -> List<Cell> {
  if course is :forward { @after(cell) } else { @before(cell) }
}

test "a path with leaps is as short as any with that many, whichever way the level faces" (
  seed: Int,
) {
  _ = expect_direct_leaps(leaping_world(seed))
  _ = expect_direct_leaps(transposed(leaping_world(seed)))
}

test "a path with leaps is as short as any with that many, in a level of many tiles" {
  set_time_limit(120s)
  expect expect_direct_leaps(with_leap(maze_world(each(0..4)), 9)) > 100
}

// Many starts, and ground that's broken enough for waves to split and meet again.
fn expect_the_whole_levels_trails(seed: Int) {
  world = maze_world(seed)
  found = survey_of(world)
  starts = world.starts.filter(start => found.fits.has(start))
  reached = found.moves.mask_of(Reach.of(found.moves, starts).reached)

  var rng = random.new(seed)
  extent = reached.extent
  cells = List.filled_by(40, _ => Cell { x: rng.below(extent.columns), y: rng.below(extent.rows) })
  goals = cells.filter(cell => reached.has(cell))
  expected = find_within(0, found.moves, :forward, starts, goals)
  expect find(found.moves, starts, goals) == expected
  for i, goal in goals {
    expect find_within(1 << 40, found.moves, :forward, starts, [goal]) == [expected[i]]
  }
}

test "a wave in a zone gives the trail that one in the whole level does" (seed: Int) {
  expect_the_whole_levels_trails(seed)
}

test "a zone gives the whole level's trail where waves from starts of different colors meet" {
  // This level gets another trail if the rows that they contest are left out of the zone.
  expect_the_whole_levels_trails(60)
}
