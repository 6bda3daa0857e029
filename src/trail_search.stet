// Finds a way from a start to each of some cells: the one that a wave over the whole level would.
//
// Such a wave is slow, but little of it has any bearing on one goal. A change in one word takes a
// round to affect the next. So if the goal is taken within n rounds, all that matters is the words
// that are on some way of at most n steps from a start to the goal. We guess n, run a wave in a
// zone that has all of those, and guess again if it took longer.
//
// There's one exception. Color the words as on a chessboard. The wave from a start changes color
// each round, so no two of a round's words are neighbors, unless they come from starts of different
// colors. Where two such waves meet, a change can pass along any number of words in a single round.
// If that can happen at the goal, then all the rows around it where it can happen count as the
// goal.
//
// All of that is on foot. A goal that needs leaps is left to another search.
import parallel
import ./flood { Course, Flood }
import ./grid { Cell }
import ./leap_search { LeapSearch }
import ./moves { Moves }
import ./trail { Trail }
import ./wave { Wave, Zone }

// The first guess allows this many more rounds than open ground would take.
const first_slack = 10

// `number` is the goal's place in the caller's list, and `rounds` is the guess.
data Goal { number: Size, cell: Cell, rounds: Int = 0 }

// One wave, and the goals that it's for, in order of their rounds.
data Job { zone: Zone, goals: List<Goal> }

// The body has to fit at each start, and each goal has to be reachable.
pub fn find(legal: Moves, starts: [Cell], cells: [Cell]) -> List<Trail> {
  find_along(legal, :forward, starts, cells)
}

// Finds a way from each cell to a start, by going against the moves. Each has to have one.
pub fn find_out(legal: Moves, starts: [Cell], cells: [Cell]) -> List<Trail> {
  find_along(legal, :backward, starts, cells).map(trail => trail.reversed())
}

fn find_along(legal: Moves, course: Course, starts: [Cell], cells: [Cell]) -> List<Trail> {
  leaps = legal.leaps else return find_on_foot(legal, course, starts, cells)
  var walked = Flood.on_foot(legal, course)
  walked.spread_from(starts)
  var on_foot = find_on_foot(legal, course, starts, cells.filter(cell => walked.has(cell)))
  if on_foot.size == cells.size { return on_foot }

  var search = LeapSearch(legal, leaps, course, starts)
  on_foot.reverse()
  cells.map(cell => {
    if not walked.has(cell) { return search.trail_to(cell) }
    on_foot.pop() else panic("each goal has a trail")
  })
}

fn find_on_foot(legal: Moves, course: Course, starts: [Cell], cells: [Cell]) -> List<Trail> {
  // Guesses may cost as much in all as a wave over the whole level, and then that's used instead.
  find_within(Zone.whole_level(legal).words(), legal, course, starts, cells)
}

fn find_within(
  most_words: Int,
  legal: Moves,
  course: Course,
  starts: [Cell],
  cells: [Cell],
) -> List<Trail> {
  whole = Zone.whole_level(legal)
  var trails = List<Trail?>.filled(cells.size, none), budget = most_words, slack = first_slack
  var goals = List.filled_by(cells.size, number => Goal { number, cell: cells[number] })
  while not goals.is_empty() {
    budget -= goals.size * starts.size
    var jobs = if budget > 0 { plan(whole, starts, goals, slack) } else { [] }
    budget -= jobs.sum(job => job.zone.words())
    if budget <= 0 { jobs = [Job { zone: whole, goals }] }

    for i, found in take parallel.map(
      jobs,
      job => job.run(legal, course, starts, job.zone == whole),
    ) {
      for k, trail in take found { trails[jobs[i].goals[k].number] = trail }
    }

    goals.retain(goal => trails[goal.number] is none)
    if budget <= 0 and not goals.is_empty() { panic("every goal can be reached") }
    slack *= 4
  }

  trails.filter_map(trail => trail)
}

// Goals share a wave if that makes for no more words. The longest jobs come first.
fn plan(whole: Zone, starts: [Cell], goals: [Goal], slack: Int) -> List<Job> {
  var jobs = List<Job>()
  for each in goals {
    nearest = starts.map(start => Zone.around(each.cell).distance_from(start)).min()
    goal = Goal { ..each, rounds: slack + (nearest else panic("a goal is reached from a start")) }

    var job = Job { zone: goal.zone(whole, starts), goals: [goal] }
    while jobs.find_where(other => goes_well(other.zone, job.zone)) is some(i) {
      var other = jobs.swap_remove(i)
      other.goals.append(job.goals.take())
      job = Job { zone: other.zone.hull(job.zone), goals: other.goals.take() }
    }

    jobs.push(job)
  }

  for edit job in jobs { job.goals.sort_by_int(goal => goal.rounds) }
  jobs.sort_by_int(job => -job.zone.words())
  jobs
}

fn goes_well(one: Zone, other: Zone) -> Bool {
  one.hull(other).words() <= one.words() + other.words()
}

// Returns a zone that has every word that can bear on the goal within its rounds.
fn Goal.zone(self, whole: Zone, starts: [Cell]) -> Zone {
  var target = Zone.around(@cell)
  near = starts.filter(start => target.distance_from(start) <= @rounds + 1)
  if near.any(start => color(start) != color(near[0])) {
    (north, south) = contested_rows(starts, @cell.y, @rounds + 1)
    target = Zone { ..whole, north, south }
  }

  var zone = target
  for start in starts {
    spare = @rounds - target.distance_from(start)
    if spare >= 0 {
      zone = zone.hull(target.hull(Zone.around(start)).grown(spare / 2))
    }
  }

  zone.overlap(whole)
}

fn color(start: Cell) -> Int { (Zone.around(start).west + start.y) % 2 }

// Returns the first and last of the rows around `y` that have starts of both colors within `reach`.
fn contested_rows(starts: [Cell], y: Int, reach: Int) -> (Int, Int) {
  var north = Int.min_value(), south = Int.max_value()
  for shade in 0..2 {
    rows = starts.filter(start => color(start) == shade).map(start => start.y).sorted()
    var first = y, last = y
    for row in rows {
      if row - reach <= last + 1 { last = max(last, row + reach) }
    }

    for row in reverse rows {
      if row + reach >= first - 1 { first = min(first, row - reach) }
    }

    (north, south) = (max(north, first), min(south, last))
  }

  (north, south)
}

// Returns none for each goal that took longer than its guess. No guess matters in the whole level.
fn Job.run(self, legal: Moves, course: Course, starts: [Cell], is_whole: Bool) -> List<Trail?> {
  var water = Wave(legal, course, @zone, starts)
  start_set = Set.of(starts)
  @goals.map(goal => {
    while not water.has(goal.cell) {
      if water.is_over() or (water.rounds >= goal.rounds and not is_whole) { return none }
      water.advance()
    }

    water.trail_to(goal.cell, cell => start_set.has(cell))
  })
}
