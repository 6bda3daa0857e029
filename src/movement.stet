// The rules of the game: where a body fits, and which moves are legal.
//
// The `inline` rules run in 16-bit vector lanes, so they have no branches and no wider numbers.
// Each one's claim gives the same rule in plain arithmetic.
must not panic

import ./character { Character }

// The free space over a footprint, from its highest floor up to its lowest ceiling.
pub data Gap { ground: u16, roof: u16 }

// Everything outside the level is solid.
pub const solid = Gap { ground: u16.max_value(), roof: 0 }

pub inline fn Gap.headroom(self) -> u16 { @roof.saturating_sub(@ground) }

// The space that a body has to pass through to get from one gap to its neighbor.
pub inline fn opening(from: Gap, to: Gap) -> Gap {
  Gap { ground: max(from.ground, to.ground), roof: min(from.roof, to.roof) }
}

// This is 0 for a move that's level or downhill.
inline fn rise(from: Gap, to: Gap) -> u16 { to.ground.saturating_sub(from.ground) }

pub inline fn fits(who: Character, gap: Gap) -> Bool {
  claim result == (gap.roof - gap.ground >= who.crouch)

  gap.headroom() >= who.crouch
}

pub inline fn can_stand(who: Character, gap: Gap) -> Bool {
  claim result == (gap.roof - gap.ground >= who.height)

  gap.headroom() >= who.height
}

pub inline fn must_crouch(who: Character, gap: Gap) -> Bool {
  claim result == (who.crouch <= gap.roof - gap.ground < who.height)

  fits(who, gap) & (not can_stand(who, gap))
}

// A character has to be standing to jump, but may crouch in the air. Any fall is safe.
pub inline fn can_move(who: Character, from: Gap, to: Gap) -> Bool {
  claim result
    == (min(from.roof, to.roof) - max(from.ground, to.ground) >= who.crouch
      and (to.ground - from.ground <= who.step
        or (to.ground - from.ground <= who.jump and from.roof - from.ground >= who.height)))

  // Nobody moves into a wall or out of one.
  claim if result { fits(who, from) and fits(who, to) }

  // Feet have to be below all of these. Only the last depends on the neighbor.
  climb = if can_stand(who, from) { max(who.step, who.jump) } else { who.step }
  out_of_reach = from.ground.saturating_add(climb).saturating_add(1)
  max(from.ground, to.ground) < min(min(out_of_reach, too_high(who, from)), too_high(who, to))
}

// The lowest that feet can be, and leave no room to crouch under this roof.
inline fn too_high(who: Character, gap: Gap) -> u16 { gap.roof.saturating_sub(who.crouch - 1) }

// Whether a single cell is wall to a body, by being too high to climb or too low to crouch under.
pub inline fn is_wall(who: Character, body: Gap, cell: Gap) -> Bool {
  claim result
    == (cell.roof - max(body.ground, cell.ground) < who.crouch
      or (cell.ground - body.ground > who.step
        and (cell.ground - body.ground > who.jump or body.roof - body.ground < who.height)))

  // It really does stop the body, whatever else is in the footprint with it.
  claim every to: Gap {
    if result and to.ground >= cell.ground and to.roof <= cell.roof { not can_move(who, body, to) }
  }

  climb = if can_stand(who, body) { max(who.step, who.jump) } else { who.step }
  (rise(body, cell) > climb) | (max(body.ground, cell.ground) >= too_high(who, cell))
}

// A rise that a player would expect to walk over, but that's just too high.
pub inline fn is_lip(who: Character, from: Gap, to: Gap) -> Bool {
  claim result
    == (who.step < to.ground - from.ground <= who.step + who.snag
      and min(from.roof, to.roof) - to.ground >= who.crouch)

  excess = rise(from, to).saturating_sub(who.step)
  (excess > 0) & (excess <= who.snag) & fits(who, opening(from, to))
}

// A ceiling that a standing player would expect to walk under, but that's just too low.
pub inline fn is_low_ceiling(who: Character, from: Gap, to: Gap) -> Bool {
  claim result
    == (from.roof - from.ground >= who.height
      and to.ground - from.ground <= who.step
      and who.height - who.snag
        <= min(from.roof, to.roof) - max(from.ground, to.ground)
        < who.height)

  shortfall = who.height.saturating_sub(opening(from, to).headroom())
  (shortfall > 0) & (shortfall <= who.snag) & can_stand(who, from) & (rise(from, to) <= who.step)
}

// Whether it may be anything but a walk to one of a cell's neighbors.
pub inline fn is_tight(who: Character, from: Gap, neighbors: [Gap; 4]) -> Bool {
  claim result or every to in neighbors { is_plain_walk(who, from, to) }

  [a, b, c, d] = neighbors
  all = opening(opening(opening(a, b), opening(c, d)), from)
  (rise(from, all).saturating_sub(who.step) | who.height.saturating_sub(all.headroom())) != 0
}

spec fn is_plain_walk(who: Character, from: Gap, to: Gap) -> Bool {
  can_stand(who, from) and can_move(who, from, to) and not is_snag(who, from, to)
}

spec fn is_snag(who: Character, from: Gap, to: Gap) -> Bool {
  is_lip(who, from, to) or is_low_ceiling(who, from, to)
}

// Whether there may be a lip or a low ceiling on the way to one of a cell's neighbors.
pub inline fn may_snag(who: Character, from: Gap, neighbors: [Gap; 4]) -> Bool {
  claim result or every to in neighbors { not is_snag(who, from, to) }

  [a, b, c, d] = neighbors
  min(min(miss(who, from, a), miss(who, from, b)), min(miss(who, from, c), miss(who, from, d)))
    < who.snag
}

inline fn miss(who: Character, from: Gap, to: Gap) -> u16 {
  min(
    overshoot(to.ground, from.ground.saturating_add(who.step)),
    overshoot(who.height, opening(from, to).headroom()),
  )
}

// One less than how far a height is above a limit. If it isn't above it, this wraps around to the
// largest number, so a single comparison finds a near miss.
inline fn overshoot(height: u16, limit: u16) -> u16 { height.saturating_sub(limit) -% 1 }

// The rules for where there's room to stand in every opening, so that only the ground matters.
pub data Climber { step: u16, reach: u16, snag: u16 }

pub inline fn Climber.of(who: Character) -> Climber {
  Climber { step: who.step, reach: max(who.step, who.jump), snag: who.snag }
}

pub inline fn Climber.can_move(self, from: u16, to: u16) -> Bool {
  to <= from.saturating_add(@reach)
}

pub inline fn Climber.is_steep(self, from: u16, neighbors: [u16; 4]) -> Bool {
  [a, b, c, d] = neighbors
  max(max(a, b), max(c, d)) > from.saturating_add(@step)
}

pub inline fn Climber.has_lip(self, from: u16, neighbors: [u16; 4]) -> Bool {
  [a, b, c, d] = neighbors
  top = from.saturating_add(@step)
  min(min(overshoot(a, top), overshoot(b, top)), min(overshoot(c, top), overshoot(d, top))) < @snag
}

pub proof fn climbers_keep_the_rules(who: Character, from: Gap, neighbors: [Gap; 4]) {
  require every to in neighbors { can_stand(who, opening(from, to)) }

  spec climber = Climber.of(who)
  spec grounds = [
    neighbors[0].ground,
    neighbors[1].ground,
    neighbors[2].ground,
    neighbors[3].ground,
  ]
  claim every to in neighbors {
    climber.can_move(from.ground, to.ground) == can_move(who, from, to)
      and not is_low_ceiling(who, from, to)
  }

  claim climber.has_lip(from.ground, grounds) == any to in neighbors { is_lip(who, from, to) }
  claim climber.is_steep(from.ground, grounds)
    or every to in neighbors { is_plain_walk(who, from, to) }
}

// Whether a leap is legal, in plain arithmetic. `line` has the gap at each cell, with both ends.
pub spec fn is_leap(who: Character, line: [Gap]) -> Bool {
  if not (2 <= line.size - 1 <= who.leap) { return false }

  (from, to) = (line[0], line[line.size - 1])
  feet = max(from.ground, to.ground)
  from.roof - from.ground >= who.height
    and from.ground - line[1].ground > who.step
    and to.ground - line[line.size - 2].ground > who.step
    and to.ground - from.ground <= who.jump
    and every gap in line { gap.ground <= feet and gap.roof - feet >= who.crouch }
}

// Whether the ground falls away so far that a leap can begin or end above it.
pub inline fn is_edge(who: Character, ground: u16, beside: u16) -> Bool {
  claim result == (ground - beside > who.step)

  ground.saturating_sub(beside) > who.step
}

// Whether a leap joins two edges that face each other, and are near enough. `flight` is the opening
// that all of its cells have in common.
pub inline fn can_fly(who: Character, from: Gap, to: Gap, flight: Gap) -> Bool {
  claim result
    == (from.roof - from.ground >= who.height
      and to.ground - from.ground <= who.jump
      and flight.ground == max(from.ground, to.ground)
      and flight.roof - flight.ground >= who.crouch)

  is_clear = (flight.ground == max(from.ground, to.ground)) & fits(who, flight)
  is_clear & can_stand(who, from) & (rise(from, to) <= who.jump)
}

pub fn can_leap(who: Character, line: [Gap]) -> Bool {
  claim result == is_leap(who, line)

  if not (2 <= line.size - 1 <= who.leap) { return false }

  (from, to) = (line[0], line[line.size - 1])
  var flight = from
  for i, gap in line {
    invariant every each in line[..i] { each.ground <= flight.ground and flight.roof <= each.roof }
    invariant line.any(each => each.ground == flight.ground)
    invariant line.any(each => each.roof == flight.roof)

    flight = opening(flight, gap)
  }

  is_edge(who, from.ground, line[1].ground)
    and is_edge(who, to.ground, line[line.size - 2].ground)
    and can_fly(who, from, to, flight)
}

pub type Action = walk | crawl | jump | drop | leap

// Returns what a player does to move one cell, or none if it's illegal.
pub fn action(who: Character, from: Gap, to: Gap) -> Action? {
  claim (result is not none) == can_move(who, from, to)

  // Only a drop can strand a player, since every other move can be taken straight back.
  claim if result is some(taken) and taken != :drop { can_move(who, to, from) }

  if not can_move(who, from, to) { return none }
  if rise(from, to) > who.step { return :jump }
  if rise(to, from) > who.step { return :drop }
  if can_stand(who, opening(from, to)) { :walk } else { :crawl }
}
