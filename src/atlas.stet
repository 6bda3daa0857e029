// All the masks of the part of a level that's checked, for one character.
import parallel
import ./character { Character }
import ./drops
import ./grid { Cell, Direction, Side }
import ./hazard { Hazard }
import ./juts { JutFinder }
import ./mask { Mask }
import ./moves { Moves, bit_of }
import ./reach { Reach }
import ./rectangle { Rectangle }
import ./starts { Starts }
import ./survey { Survey }

// The juts' shapes, the moves and the reach are the whole level's, since a player doesn't stop at
// the rectangle's edge. The other masks only have cells in it.
pub data Atlas {
  within: Rectangle,
  fits: Mask,
  crouches: Mask,
  jut_shapes: List<Mask>,
  moves: Moves,
  reach: Reach,
  traps: Mask,
  perches: Mask,
  trap_drops: Mask,
  safe_drops: Mask,
  lips: Mask,
  low_ceilings: Mask,
  juts: Mask,
  leap_outs: Mask,
}

pub fn Atlas.of(take found: Survey, who: Character, starts: Starts, within: Rectangle) -> Atlas {
  Survey { fits, crouches, trespasses, lips, low_ceilings, jut_shapes, moves } = take found
  reach = Reach.of(moves, starts.usable)
  (falls, caught) = parallel.both_complete(
    () => drops.find(moves, reach),
    () => JutFinder { legal: moves, shapes: jut_shapes, width: who.width }.find(reach.reached),
  )

  Atlas {
    within,
    traps: moves.mask_of(reach.trapped).cut_to(within),
    perches: moves.overlap(trespasses, reach.reached).cut_to(within),
    trap_drops: (take falls.into_traps).cut_to(within),
    safe_drops: (take falls.safe).cut_to(within),
    lips: moves.overlap(lips, reach.reached).cut_to(within),
    low_ceilings: moves.overlap(low_ceilings, reach.reached).cut_to(within),
    juts: caught.cut_to(within),
    leap_outs: reach.leap_outs(moves, starts.usable).cut_to(within),
    fits: fits.cut_to(within),
    crouches: crouches.cut_to(within),
    jut_shapes,
    moves,
    reach,
  }
}

// The cell can be anywhere in the level.
pub fn Atlas.is_trapped(self, cell: Cell) -> Bool {
  (@reach.trapped[@moves.slab_at(@moves.word_of(cell))] & bit_of(cell)) != 0
}

pub fn Atlas.has_jut(self, width: Side, cell: Cell, ahead: Direction) -> Bool {
  JutFinder { legal: @moves, shapes: @jut_shapes, width }.stops(cell, ahead)
}

// What's saved of an atlas. It takes much less room, since it has no moves. The masks have the
// rectangle's size.
pub data Maps {
  fits: Mask,
  crouches: Mask,
  reachable: Mask,
  unreached: Mask,  // The body fits, but can't get there.
  reached_crouching: Mask,
  hazards: List<Mask>,  // There's one for each kind.
}

pub fn Atlas.maps(self) -> Maps {
  Maps {
    fits: @fits.cropped(@within),
    crouches: @crouches.cropped(@within),
    reachable: @moves.mask_of(@reach.reached).cropped(@within),
    unreached: @moves.overlap(@fits, @reach.reached.map(word => ~word)).cropped(@within),
    reached_crouching: @moves.overlap(@crouches, @reach.reached).cropped(@within),
    hazards: Hazard.all.map(kind => @cells_with(kind).cropped(@within)),
  }
}

// Only cells that the character can reach have hazards. A drop or a snag is about a move, and marks
// the cell where that begins.
pub fn Atlas.cells_with(self, hazard: Hazard) -> read Mask {
  match hazard {
    :trap => @traps
    :perch => @perches
    :trap_drop => @trap_drops
    :safe_drop => @safe_drops
    :lip => @lips
    :low_ceiling => @low_ceilings
    :jut => @juts
    :leap_out => @leap_outs
  }
}
