// The plain cell-by-cell check, written from the rules in README.md. It shares only types with the
// code that it's compared with.
import ./areas { Area }
import ./character { Character }
import ./grid { Cell }
import ./hazard { Hazard }
import ./rectangle { Rectangle }

// A level as its designer gives it. Each grid is a list of rows.
pub data World {
  floor: List<List<Int>>,
  ceiling: List<List<Int>>,
  forbidden: List<List<Int>>,
  who: Character,
  starts: List<Cell>,
  within: Rectangle? = none,
}

// Whether a cell is in the part that's checked.
pub fn World.checks(self, cell: Cell) -> Bool {
  part = @within else return true
  (first, last) = (part.northwest, part.southeast)
  first.x <= cell.x <= last.x and first.y <= cell.y <= last.y
}

// North, east, south and west.
pub const offsets = [(0, -1), (1, 0), (0, 1), (-1, 0)]

pub fn moved(cell: Cell, offset: (Int, Int), times: Int = 1) -> Cell {
  Cell { x: cell.x + times * offset.0, y: cell.y + times * offset.1 }
}

// Returns none if part of the footprint is outside the level.
fn World.footprint(self, center: Cell) -> List<Cell>? {
  var cells = List<Cell>()
  for y in center.y - (@who.width - 1) / 2..=center.y + @who.width / 2 {
    for x in center.x - (@who.width - 1) / 2..=center.x + @who.width / 2 {
      if not (0 <= y < @floor.size and 0 <= x < @floor[0].size) { return none }
      cells.push(Cell { x, y })
    }
  }

  cells
}

data Body { feet: Int, roof: Int, trespasses: Bool = false }

// `spaces` has each cell whose footprint is in the level, and `bodies` those where the character
// fits. The other two have the far end of each leap from a cell, and of each one to it.
pub type Model {
  who: Character,
  floor: List<List<Int>>,
  ceiling: List<List<Int>>,
  spaces: Map<Cell, Body>,
  bodies: Map<Cell, Body>,
  leaps_from: Map<Cell, List<Cell>> = Map(),
  leaps_to: Map<Cell, List<Cell>> = Map(),
}

pub fn Model.new(world: World) -> Model {
  var spaces = Map<Cell, Body>(), bodies = Map<Cell, Body>()
  for y in 0..world.floor.size {
    for x in 0..world.floor[0].size {
      under = world.footprint(Cell { x, y }) else continue
      var body = Body { feet: Int.min_value(), roof: Int.max_value() }
      for cell in under {
        body.feet = max(body.feet, world.floor[cell.y][cell.x])
        body.roof = min(body.roof, world.ceiling[cell.y][cell.x])
      }

      body.trespasses = under.any(cell => {
        world.forbidden[cell.y][cell.x] != 0 and world.floor[cell.y][cell.x] == body.feet
      })

      spaces[Cell { x, y }] = body
      if body.feet + world.who.crouch <= body.roof { bodies[Cell { x, y }] = body }
    }
  }

  var model = Model { who: world.who, floor: world.floor, ceiling: world.ceiling, spaces, bodies }
  for from in model.bodies.keys() {
    for ahead in offsets {
      for to in model.leaps_toward(from, ahead) {
        model.leaps_from.get_or_insert(from, []).push(to)
        model.leaps_to.get_or_insert(to, []).push(from)
      }
    }
  }

  model
}

fn Model.leaps_toward(self, from: Cell, ahead: (Int, Int)) -> List<Cell> {
  var found = List<Cell>()
  if not @stands(from) or not @falls_away(from, moved(from, ahead)) { return found }

  for distance in 2..=Int(@who.leap) {
    to = moved(from, ahead, distance)
    after = @spaces.get(to) else break
    if not @falls_away(to, moved(to, ahead, -1)) { continue }
    if after.feet > @body(from).feet + @who.jump { continue }

    feet = max(@body(from).feet, after.feet)
    is_clear = List.filled_by(distance + 1, i => moved(from, ahead, i)).all(cell => {
      @spaces.get(cell) is some(under) and under.feet <= feet and under.roof >= feet + @who.crouch
    })

    if is_clear { found.push(to) }
  }

  found
}

fn Model.falls_away(self, edge: Cell, beside: Cell) -> Bool {
  @spaces.get(edge) is some(high)
    and @spaces.get(beside) is some(low)
    and low.feet < high.feet - @who.step
}

pub fn Model.landings(self, from: Cell) -> List<Cell> { @leaps_from.get(from) else [] }

pub fn Model.takeoffs(self, to: Cell) -> List<Cell> { @leaps_to.get(to) else [] }

pub fn Model.fits(self, cell: Cell) -> Bool { @bodies.has(cell) }

pub fn Model.stands(self, cell: Cell) -> Bool {
  @bodies.get(cell) is some(body) and body.feet + @who.height <= body.roof
}

pub fn Model.trespasses(self, cell: Cell) -> Bool { @body(cell).trespasses }

pub fn Model.can_move(self, from: Cell, to: Cell) -> Bool {
  if (from.x - to.x).abs() + (from.y - to.y).abs() != 1 { return false }
  before = @bodies.get(from) else return false
  after = @bodies.get(to) else return false
  head = max(before.feet, after.feet) + @who.crouch
  if head > before.roof or head > after.roof { return false }
  after.feet - before.feet <= if @stands(from) { max(@who.step, @who.jump) } else { @who.step }
}

// Returns the cells that one move or leap leads to from this one.
pub fn Model.after(self, from: Cell) -> List<Cell> {
  touching(from).filter(to => @can_move(from, to)) + @landings(from)
}

// Returns those that one leads here from.
pub fn Model.before(self, to: Cell) -> List<Cell> {
  touching(to).filter(from => @can_move(from, to)) + @takeoffs(to)
}

pub fn touching(cell: Cell) -> List<Cell> {
  List.filled_by(9, i => moved(cell, (i % 3 - 1, i / 3 - 1)))
}

// Returns the seeds, and all that can be got to by following links.
pub fn search(seeds: [Cell], links: fn(Cell) -> List<Cell>) -> Set<Cell> {
  var found = Set.of(seeds), waiting = copy seeds
  while waiting.pop() is some(from) {
    for to in links(from) {
      if found.add(to) { waiting.push(to) }
    }
  }

  found
}

// Splits cells into the groups that links join, in the order of each group's first cell.
pub fn groups(cells: [Cell], links: fn(Cell) -> List<Cell>) -> List<Set<Cell>> {
  members = Set.of(cells)
  var found = List<Set<Cell>>()
  for cell in cells {
    if found.any(group => group.has(cell)) { continue }
    found.push(search([cell], from => links(from).filter(to => members.has(to))))
  }

  found
}

pub fn Model.reached_from(self, starts: [Cell]) -> Set<Cell> {
  search(starts.filter(start => @fits(start)), from => @after(from))
}

pub fn Model.leading_to(self, starts: [Cell]) -> Set<Cell> {
  search(starts.filter(start => @fits(start)), to => @before(to))
}

// What a player does to make a legal move.
pub fn Model.verb(self, from: Cell, to: Cell) -> Text {
  (before, after) = (@body(from), @body(to))
  if after.feet > before.feet + @who.step { return "jump" }
  if after.feet < before.feet - @who.step { return "drop" }
  head = max(before.feet, after.feet) + @who.height
  if head > before.roof or head > after.roof { "crawl" } else { "walk" }
}

fn Model.body(self, cell: Cell) -> Body { @bodies.get(cell) else panic("the character fits here") }

pub fn Model.is_one_way(self, from: Cell, to: Cell) -> Bool {
  @can_move(from, to) and not @can_move(to, from)
}

pub fn Model.stubs_toe(self, from: Cell, to: Cell) -> Bool {
  before = @body(from)
  after = @bodies.get(to) else return false
  1 <= after.feet - before.feet - @who.step <= @who.snag and after.feet + @who.crouch <= before.roof
}

pub fn Model.bumps_head(self, from: Cell, to: Cell) -> Bool {
  before = @body(from)
  after = @spaces.get(to) else return false
  if not @stands(from) or after.feet > before.feet + @who.step { return false }
  head = max(before.feet, after.feet) + @who.height
  1 <= head - min(before.roof, after.roof) <= @who.snag
}

fn Model.can_go(self, from: Cell, offset: (Int, Int)) -> Bool {
  @can_move(from, moved(from, offset))
}

// Whether a jut stops a player who is going ahead with a wall on one side.
pub fn Model.catches(self, cell: Cell, ahead: (Int, Int), wall: (Int, Int)) -> Bool {
  if ahead.0 * wall.0 + ahead.1 * wall.1 != 0 { return false }
  if @can_go(cell, ahead) or @can_go(cell, wall) { return false }
  @meets_bump(cell, ahead, wall) or @can_sidestep(cell, ahead, wall)
}

// Whether a single cell is wall to a body that's at `from`.
fn Model.is_wall(self, from: Cell, cell: Cell) -> Bool {
  if not (0 <= cell.y < @floor.size and 0 <= cell.x < @floor[0].size) { return true }
  (feet, floor) = (@body(from).feet, @floor[cell.y][cell.x])
  climb = if @stands(from) { max(@who.step, @who.jump) } else { @who.step }
  floor > feet + climb or max(feet, floor) + @who.crouch > @ceiling[cell.y][cell.x]
}

// Compares the cells with a drawing of each bump, where # is wall, . isn't, and ? may be either.
// The body comes from the left, and its front corner is at the @.
fn Model.meets_bump(self, cell: Cell, ahead: (Int, Int), wall: (Int, Int)) -> Bool {
  var corner = cell
  for offset in [ahead, wall] {
    corner = moved(
      corner,
      offset,
      if offset.0 + offset.1 > 0 { @who.width / 2 } else { (@who.width - 1) / 2 },
    )
  }

  for n in 1..=@who.width {
    for (before, after) in [("##", "#?"), ("?#", "##")] {
      drawing = ["{before}{"?".repeat(n)}{after}", "?@{"#".repeat(n)}.?", "?.{".".repeat(n)}.?"]

      var matches = true
      for y, row in drawing {
        for x, symbol in row.bytes {
          if not matches or symbol is '?' | '@' { continue }
          matches =
            @is_wall(cell, moved(moved(corner, ahead, x - 1), wall, 1 - y)) == (symbol == '#')
        }
      }

      if matches { return true }
    }
  }

  false
}

fn Model.can_sidestep(self, cell: Cell, ahead: (Int, Int), wall: (Int, Int)) -> Bool {
  aside = moved(cell, wall, -1)
  if not @can_move(cell, aside) { return false }

  for distance in 2..=2 * @who.width {
    detour = List.filled_by(distance, i => moved(aside, ahead, i))
    beyond = moved(cell, ahead, distance)
    gets_past =
      detour.all(at => @can_go(at, ahead)) and detour[1..].all(at => not @can_go(at, wall))
    if gets_past
        and @can_move(moved(aside, ahead, distance), beyond)
        and not @can_go(beyond, wall) {
      return true
    }
  }

  false
}

// Returns how far the feet rise in a move, and the headroom on the way.
pub fn Model.measure(self, from: Cell, to: Cell) -> (Int, Int) {
  before = @body(from)
  after = @spaces.get(to) else Body { feet: 65_535, roof: 0 }
  (after.feet - before.feet, max(min(before.roof, after.roof) - max(before.feet, after.feet), 0))
}

// Where players can get to from their starts, where they can't get back from, and where they can
// without leaping.
pub data Ground { reached: Set<Cell>, trapped: Set<Cell>, walks_back: Set<Cell> }

pub fn Model.ground(self, starts: [Cell]) -> Ground {
  reached = @reached_from(starts)
  walks_back = search(
    starts.filter(start => @fits(start)),
    to => touching(to).filter(from => @can_move(from, to)),
  )
  Ground { trapped: reached.difference(@leading_to(starts)), reached, walks_back }
}

// Whether trying a move shows a kind of warning.
pub fn Model.shows(self, ground: Ground, kind: Hazard, from: Cell, ahead: (Int, Int)) -> Bool {
  to = moved(from, ahead)
  match kind {
    :trap | :perch | :leap_out => false
    :trap_drop => @is_one_way(from, to) and ground.trapped.has(to)
    :safe_drop => @is_one_way(from, to) and not ground.trapped.has(to)
    :lip => @stubs_toe(from, to)
    :low_ceiling => @bumps_head(from, to)
    :jut => offsets.any(wall => @catches(from, ahead, wall))
  }
}

pub fn Model.has_hazard(self, ground: Ground, kind: Hazard, cell: Cell) -> Bool {
  ground.reached.has(cell) and match kind {
    :trap => ground.trapped.has(cell)
    :perch => @trespasses(cell)
    :leap_out => not ground.trapped.has(cell) and not ground.walks_back.has(cell)
    else => offsets.any(ahead => @shows(ground, kind, cell, ahead))
  }
}

// Returns the cells of each hazard of a kind in the part that's checked, largest first, and ties in
// reading order.
pub fn Model.hazards(self, world: World, ground: Ground, kind: Hazard) -> List<Set<Cell>> {
  cells = @bodies.keys().filter(cell => world.checks(cell) and @has_hazard(ground, kind, cell))
  groups(cells, cell => if kind is :trap { @after(cell) + @before(cell) } else { touching(cell) })
    .sorted_by(group => -group.size)
}

pub fn plain_area(group: Set<Cell>) -> Area {
  by_row = group.keys().sorted_by(cell => (cell.y, cell.x))
  by_column = group.keys().sorted_by(cell => cell.x)
  last = group.size - 1
  Area {
    first: by_row[0],
    cells: group.size,
    northwest: Cell { x: by_column[0].x, y: by_row[0].y },
    southeast: Cell { x: by_column[last].x, y: by_row[last].y },
  }
}
