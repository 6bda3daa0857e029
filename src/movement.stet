// The rules of the game: where a body fits, and which moves are legal.
//
// The `inline` rules run in 16-bit vector lanes, so they have no branches and no wider numbers.
// Each one's claim gives the same rule in plain arithmetic.
must not panic

import ./character { Character }

// The free space over a footprint, from its highest floor up to its lowest ceiling.
pub data Gap { ground: u16, roof: u16 }

// Everything outside the level is solid.
pub const solid = Gap { ground: u16.max_value(), roof: 0 }

pub inline fn Gap.headroom(self) -> u16 { @roof.saturating_sub(@ground) }

// The space that a body has to pass through to get from one gap to its neighbor.
pub inline fn opening(from: Gap, to: Gap) -> Gap {
  Gap { ground: max(from.ground, to.ground), roof: min(from.roof, to.roof) }
}

// This is 0 for a move that's level or downhill.
inline fn rise(from: Gap, to: Gap) -> u16 { to.ground.saturating_sub(from.ground) }

pub inline fn fits(who: Character, gap: Gap) -> Bool {
  claim result == (gap.roof - gap.ground >= who.crouch)

  gap.headroom() >= who.crouch
}

pub inline fn can_stand(who: Character, gap: Gap) -> Bool {
  claim result == (gap.roof - gap.ground >= who.height)

  gap.headroom() >= who.height
}

// A character has to be standing to jump, but may crouch in the air. Any fall is safe.
pub inline fn can_move(who: Character, from: Gap, to: Gap) -> Bool {
  claim result
    == (min(from.roof, to.roof) - max(from.ground, to.ground) >= who.crouch
      and (to.ground - from.ground <= who.step
        or (to.ground - from.ground <= who.jump and from.roof - from.ground >= who.height)))

  // Nobody moves into a wall or out of one.
  claim if result { fits(who, from) and fits(who, to) }

  climb = rise(from, to)
  fits(who, opening(from, to))
    & ((climb <= who.step) | ((climb <= who.jump) & can_stand(who, from)))
}

// A rise that a player would expect to walk over, but that's just too high.
pub inline fn is_lip(who: Character, from: Gap, to: Gap) -> Bool {
  claim result
    == (who.step < to.ground - from.ground <= who.step + who.snag
      and min(from.roof, to.roof) - to.ground >= who.crouch)

  excess = rise(from, to).saturating_sub(who.step)
  (excess > 0) & (excess <= who.snag) & fits(who, opening(from, to))
}

// A ceiling that a standing player would expect to walk under, but that's just too low.
pub inline fn is_low_ceiling(who: Character, from: Gap, to: Gap) -> Bool {
  claim result
    == (from.roof - from.ground >= who.height
      and to.ground - from.ground <= who.step
      and who.height - who.snag
        <= min(from.roof, to.roof) - max(from.ground, to.ground)
        < who.height)

  shortfall = who.height.saturating_sub(opening(from, to).headroom())
  (shortfall > 0) & (shortfall <= who.snag) & can_stand(who, from) & (rise(from, to) <= who.step)
}

pub type Action = walk | crawl | jump | drop

// Returns what a player does to make a move, or none if it's illegal.
pub fn action(who: Character, from: Gap, to: Gap) -> Action? {
  claim (result is not none) == can_move(who, from, to)

  // Only a drop can strand a player, since every other move can be taken straight back.
  claim if result is some(taken) and taken != :drop { can_move(who, to, from) }

  if not can_move(who, from, to) { return none }
  if rise(from, to) > who.step { return :jump }
  if rise(to, from) > who.step { return :drop }
  if can_stand(who, opening(from, to)) { :walk } else { :crawl }
}
