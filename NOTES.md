# Notes

## Open questions
- **Does a jump cross gaps?** The spec gives one number for it, which is taken as a height. A body bridges a gap narrower than itself, but there are no running leaps. If the game has them, a perch that needs one is missed, and a trap that one escapes is still reported.
- **What is a snag?** The spec doesn't say. Here it's something small that stops a walking player: a lip just above the step, a ceiling just below the head, or a bit of wall that juts out by one cell.
- **Back to where?** Ground is a trap if no starting point at all can be reached from it. So a pit with a start in it isn't a trap, and starts that can't reach each other get a warning instead.
- **How low is a crouch?** The spec doesn't list it among a character's numbers. It's half the height, rounded up, unless the character gives its own.

## Rules that must always hold
1. A cell is only called standable if the character's whole footprint has headroom there.
2. Every trap and perch that's listed comes with a route into it, from a starting point, that the character can really follow.
3. The masks are exactly what a plain cell-by-cell check gives.
4. No place where a player can get stuck is missed, and no place with a way back is called a trap.
5. No forbidden ledge that a player can get a foot on is missed.
6. A damaged or mismatched input is refused with a reason. It never crashes the checker or passes as a clean level.
