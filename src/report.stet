// An outcome in words, for the operator.

import ./network { Edge, Path }
import ./outcome { Adjustment, Conflict, Limit, Outcome }
import ./rivals { Rival }

// The edges and routes have to be those that were solved. The text has no final newline.
pub fn report(outcome: Outcome, edges: [Edge], routes: [Path]) -> Text {
  lines = match outcome {
    :adjusted(adjustment) => adjustment_lines(adjustment, edges, routes)
    :impossible(conflict) => conflict_lines(conflict, edges, routes)
  }

  lines.join("\n")
}

fn adjustment_lines(adjustment: Adjustment, edges: [Edge], routes: [Path]) -> List<Text> {
  if adjustment.changes.is_empty() { return ["Every route is already a shortest one."] }
  count = adjustment.changes.size.with_noun("cost", "costs")
  var lines: List<Text> = ["Change {count}, by {adjustment.total_change} in all."]
  for change in adjustment.changes {
    lines.push(
      "Set {edge_name(edges, change.edge)} from {change.old_cost} to {change.new_cost}, or else:"
    )
    for rival in change.rivals { lines.push("  {defeat(rival, routes)}") }
  }

  lines
}

fn conflict_lines(conflict: Conflict, edges: [Edge], routes: [Path]) -> List<Text> {
  var lines: List<Text> = ["No allowed costs favor every route. One of these always happens:"]
  for reason in conflict.reasons { lines.push("  {defeat(reason.rival, routes)}") }
  lines.push("That's because:")
  for limit in conflict.limits {
    lines.push("  {edge_name(edges, limit.edge)} {obstacle(limit, edges)}")
  }

  lines
}

fn defeat(rival: Rival, routes: [Path]) -> Text {
  route = routes[rival.route]

  // A rival that takes a parallel edge would otherwise look just like its route.
  way = if rival.path.nodes == route.nodes { " by edges {rival.path.edges}" } else { "" }
  "{rival.path}{way} beats route {rival.route} ({route})"
}

fn obstacle(limit: Limit, edges: [Edge]) -> Text {
  edge = edges[limit.edge]
  match limit.obstacle {
    :locked => "is locked at {edge.cost}"
    :cannot_fall => "can't cost less than {edge.lowest()}"
    :cannot_rise => "can't cost more than {edge.highest()}"
  }
}

// The number tells parallel edges apart.
fn edge_name(edges: [Edge], index: Size) -> Text {
  edge = edges[index]
  "edge {index} ({edge.from} {if edge.is_two_way { "<>" } else { ">" }} {edge.to})"
}
