// The kinds of hazard, in the order that the report gives them.

// What a listed hazard comes with, so that a designer can see it in the game.
pub type Evidence =
  | route_in           // It leads from a start into the area.
  | route_out          // It leads from the area's first cell to a start.
  | example(Obstacle)  // It's one move from the area's first cell.

// What an example's move runs into.
pub type Obstacle = drop | lip | low_ceiling | jut

// An error fails the check, and the others are warnings.
pub table Hazard | is_error: Bool | evidence: Evidence     | singular: Str                        | plural: Str {
  trap           | true           | :route_in              | "trap"                               | "traps"
  perch          | true           | :route_in              | "forbidden perch"                    | "forbidden perches"
  trap_drop      | false          | :example(:drop)        | "drop into a trap"                   | "drops into traps"
  safe_drop      | false          | :example(:drop)        | "one-way drop with a way back"       | "one-way drops with a way back"
  lip            | false          | :example(:lip)         | "snag on a lip"                      | "snags on lips"
  low_ceiling    | false          | :example(:low_ceiling) | "snag on a low ceiling"              | "snags on low ceilings"
  jut            | false          | :example(:jut)         | "snag on a jutting wall"             | "snags on jutting walls"
  leap_out       | false          | :route_out             | "place that needs a leap to get out" | "places that need a leap to get out"
}
