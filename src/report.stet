// Findings as text for people.
import ./areas { Area }
import ./findings { Example, Findings, Listing }
import ./hazard { Obstacle }
import ./route { Leg, Route }

const legs_per_line = 4

pub fn text(found: Findings) -> Text {
  var out = "{found.character}: can stand on {found.standing_cells.with_noun("cell")}, "
  out.add("only crouch on {found.crouching_cells.with_commas()}, ")
  out.add("and reach {found.reachable_cells.with_commas()}\n")
  for start in found.blocked_starts { out.add("  error: doesn't fit at the start {start}\n") }
  for way in found.missing_ways {
    out.add("  warning: no way from the start {way.from} to the start {way.to}\n")
  }

  for listing in found.hazards {
    if listing.total > 0 { add_listing(edit out, listing) }
  }

  out
}

fn add_listing(edit out: Text, listing: Listing) {
  severity = if listing.kind.is_error { "error" } else { "warning" }
  out.add("  {severity}: {listing.total.with_noun(listing.kind.singular, listing.kind.plural)}\n")
  for finding in listing.largest {
    out.add("    {area_text(finding.area)}")
    if listing.kind.evidence is :example(obstacle) and finding.example is some(example) {
      out.add(": {example_text(obstacle, example)}")
    }

    out.add("\n")
    if finding.route is some(route) { add_route(edit out, route) }
  }

  left_out = listing.total - listing.largest.size
  if left_out > 0 {
    out.add("    {left_out.with_commas()} not listed (see --limit)\n")
  }
}

fn area_text(area: Area) -> Text {
  if area.cells == 1 { return "1 cell at {area.first}" }
  "{area.cells.with_commas()} cells from {area.northwest} to {area.southeast}"
}

fn example_text(obstacle: Obstacle, example: Example) -> Text {
  outcome = match obstacle {
    :drop => "the floor falls {-example.rise}"
    :lip => "the floor rises {example.rise}"
    :low_ceiling => "the headroom is {example.headroom}"
    :jut => "the wall juts out by a cell"
  }

  "going {example.direction.name} from {example.from}, {outcome}"
}

fn add_route(edit out: Text, route: Route) {
  out.add("      route from {route.start} to {route.end}:\n")
  for line in route.legs.chunks(legs_per_line) {
    out.add("        at {line[0].from}: {line.map(leg_text).join(", ")}\n")
  }
}

fn leg_text(leg: Leg) -> Text { "{leg.action.name} {leg.direction.name} {leg.cells}" }
